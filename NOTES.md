# Notes

## Open questions
None.

## Rules that must always hold
1. I wake as many centuries away as the shoulder is soft, or at the terminus, forward on an outbound tram and back on an inbound one, and my pillow comes too.
2. A nap changes history from the earlier of its two centuries, and never before: the pillow is missed at once where I boarded, and opens shop at once where I wake.
3. A nap is forbidden exactly when it would erase someone I've already moved. So nobody I've moved is ever erased.
4. The shop that's forecast for a nap is the one that the nap then gives.
5. I've won only when I'm home and the street is exactly the one that was asked for. A draft is never won.
6. Every puzzle that the game has, accepts, invents or prints as a dare can be finished back home in its par, under the rules that judge me, and no fewer naps would do.
7. The solver's naps really finish the puzzle, and no fewer would.
8. I'm never told to take back a nap that I haven't taken.
9. The picture shows every century's signs as the rules have them, each at its own number. It opens large enough to read, and all of it can be reached by scrolling.
10. A book puzzle that's written out as a file has the same trams, streets, refusals and advice.
11. No file, however odd, crashes the game or spoils the picture.
12. An invented puzzle has exactly the par that I asked for, and can't be finished in par without a nap on an heir. The same seed and par give the same file.
13. A dare wants exactly the street that my naps made, with each shop at its own number, and my friend begins it with the same trams and streets that I began with.

## Other rules
### Playing
- You may go on napping after a win. Only the position after your last nap is judged.
- An integer always means the book, however large or negative. A file named 7 is `./7`.
- A `--title` is judged first, then a file's rules, then whether its puzzle is a draft, already won or has no finish, and the naps last.
- A draft with no first nap can still be played and drawn. `play` says to change its passengers or its line, and exits with 0.
- You needn't be home to dare a friend, and may have taken any number of naps.

### Files and titles
- A puzzle file is UTF-8, and may have a byte-order mark and CR LF line ends. Other bytes break the rules (exit code 2), except in a comment. A `#` later in a line is just text.
- A file of over 64 MiB can't be read (exit code 3).
- Characters are Unicode code points, so an accent that's typed separately counts as one more. Control characters (tabs too), line separators, marks that change the direction of text, unassigned code points and the private-use characters U+10FE80 to U+10FEFF aren't printable.
- Only one fault in a file is reported. Someone who is named twice, even once as a passenger and once as a shopkeeper, is reported at the later place. Someone whose century is off the line is reported where they're named.
- `wanted` may ask for a shop of someone who isn't in the puzzle. That breaks no rule of the file, but there's no way to finish.
- `--title` follows the rules of a file's title, so it loses the white space at its ends and can't be blank. One that isn't UTF-8 is refused for that (exit code 2), whatever else is wrong with it.

### Pictures
- A sign that the puzzle began with, and that your naps have changed, is drawn crossed out under the window.
- A title is drawn in neon capitals if the neon alphabet has all of its characters, and otherwise in plain lettering.
- In a window under 1280 pixels wide, a street of up to seven lots shrinks to fit. A longer one keeps its centuries 300 pixels tall, and scrolls sideways. Whenever a street scrolls sideways, its title slides left of the street's middle, so that it's in sight as the picture opens.
- `-o /dev/stdout` prints the picture and then the position.
- `play` won't save the picture over the puzzle's own file, and exits with 2.
