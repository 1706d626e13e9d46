# Notes

## Open questions
None.

## Rules that must always hold
1. I wake as many centuries away as the shoulder is soft, forward on an outbound tram and back on an inbound one, and my pillow comes too.
2. A nap never changes a century before both the one I left and the one I woke in.
3. A nap is forbidden exactly when it would erase someone I've already moved. So nobody I've moved is ever erased.
4. I've won only when I'm home and the street is exactly the one that was asked for.
5. Every puzzle that the game has, accepts, invents or prints as a dare can be finished back home in its par, under the rules that judge me, and no fewer naps would do.
6. The solver's naps really finish the puzzle, and no fewer would.
7. The picture shows every century's signs as the rules have them, each at its own number.
8. The shop that's forecast for a nap is the one that the nap then gives.
9. A book puzzle that's written out as a file has the same trams, streets, refusals and advice.
10. No file, however odd, crashes the game or spoils the picture.
11. A draft is never won.
12. An invented puzzle has exactly the par that I asked for, and can't be finished in par without a nap on an heir. The same seed and par give the same file.
13. A dare wants exactly the street that my naps made, with each shop at its own number.
14. My friend begins a dare with the same trams and streets that I began with.
15. Every picture opens large enough to read, and all of it can be reached by scrolling.
16. I'm never told to take back a nap that I haven't taken.

## Other rules
- Home is the 21st century. Each puzzle's line covers some of the 11th to the 23rd, and "every century" means those.
- A nap that would overshoot the line ends at the terminus. No tram leaves a terminus in that direction.
- A change begins in the nap's earlier century: the pillow is missed at once where you boarded, and opens shop at once where you wake.
- A founder never rides the tram again. Only first members who are still aboard, and heirs, can be slept on.
- Some puzzles begin with a shopkeeper, whose heirs ride the tram like any pillow's.
- A newcomer takes the lowest number that's to let in that century. A shopkeeper chooses first, and then pillows in the order of your naps. So an early arrival can move later shops along the street.
- A shop whose keeper is carried off is closed, but holds its lot until that century ends. Their descendants are born wherever they settle instead.
- A win needs each shop at its own number, and no other shop open. A closed shop counts as an empty lot.
- You may go on napping after a win. Only the position after your last nap is judged.
- A refused nap ends the command, and the picture isn't written.
- The solver takes back as few naps as it can to bring a finish within its limit. A longer finish may exist from where you are.
- The solver gives up only if no position that you've been in has a finish within its limit.
- A sign that the puzzle began with, and that your naps have changed, is drawn crossed out under the window.
- In a window under 1280 pixels wide, a street of up to seven lots shrinks to fit. A longer one keeps its centuries 300 pixels tall, and scrolls sideways.
- When a street scrolls sideways, its title slides left of the street's middle, so that it's in sight as the picture opens.
- `-o /dev/stdout` prints the picture and then the position.
- An integer always means the book, however large or negative. A file named 7 is `./7`.
- A puzzle is judged before any nap is read: first its file's rules, then whether it's a draft, already won or has no finish.
- A puzzle file is UTF-8, and may have a byte-order mark and CR LF line ends. Other bytes break the rules (exit code 2), except in a comment. A `#` later in a line is just text.
- A file of over 64 MiB can't be read (exit code 3).
- Characters are Unicode code points, so an accent that's typed separately counts as one more. Control characters (tabs too), line separators, marks that change the direction of text, unassigned code points and the private-use characters U+10FE80 to U+10FEFF aren't printable.
- Only one fault in a file is reported. Someone who is named twice, even once as a passenger and once as a shopkeeper, is reported at the later place. Someone whose century is off the line is reported where they're named.
- `wanted` may ask for a shop of someone who isn't in the puzzle. That breaks no rule of the file, but there's no way to finish.
- A draft with no first nap can still be played and drawn. `play` says to change its passengers or its line, and exits with 0.
- A title is drawn in neon capitals if the neon alphabet has all of its characters, and otherwise in plain lettering.
- `play` won't save the picture over the puzzle's own file, and exits with 2.
- At each par, seeds 1 to 100 invent at least 80 different wanted streets.
- You needn't be home to dare a friend, and may have taken any number of naps, so long as some 12 or fewer make the same street and end at home.
- `--title` loses the white space at its ends, as a file's title does, and can't be blank. It's judged before the puzzle and the naps. One that isn't UTF-8 is refused for that (exit code 2), whatever else is wrong with it.
