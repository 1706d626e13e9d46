# Notes

## Open questions
- **What does a nap do at the end of the line?** SPEC.md forbids a nap only when it erases someone, so a nap that would overshoot is allowed, and ends at the terminus. No tram leaves a terminus in that direction, so there is no such nap to take.
- **Does "only later centuries" include the century of the change?** We take it that the pillow is missed at once where you boarded, and opens shop at once where you wake. Nothing before the earlier of those two centuries changes.
- **Should `-o /dev/stdout` print the picture alone?** It prints the picture and then the position, which together aren't a valid SVG. The position could go to standard error, or be left out.

## Rules that must always hold
1. I wake as many centuries away as the shoulder is soft, forward on an outbound tram and back on an inbound one, and my pillow comes too.
2. A nap never changes a century before both the one I left and the one I woke in.
3. A nap is forbidden exactly when it would erase someone I've already moved. So nobody I've moved is ever erased.
4. I've won only when I'm home and the street is exactly the one that was asked for.
5. Every puzzle can be finished, under the rules that judge me.
6. The solver's naps really finish the puzzle, and no fewer would.
7. The picture shows every century's signs as the rules have them, each at its own number.
8. The shop that's forecast for a nap is the one that the nap then gives.

## Other rules
- Home is the 21st century. Each puzzle's line covers some of the 11th to the 23rd, and "every century" means those.
- A founder never rides the tram again. Only first members who are still aboard, and heirs, can be slept on.
- Some puzzles begin with a shopkeeper, whose heirs ride the tram like any pillow's.
- A newcomer takes the lowest number that's to let in that century. A shopkeeper chooses first, and then pillows in the order of your naps. So an early arrival can move later shops along the street.
- A shop whose keeper is carried off is closed, but holds its lot until that century ends. Their descendants are born wherever they settle instead.
- A win needs each shop at its own number, and no other shop open. A closed shop counts as an empty lot.
- You may go on napping after a win. Only the position after your last nap is judged.
- A refused nap ends the command, and the picture isn't written.
- The solver takes back as few naps as it can to bring a finish within its limit. A longer finish may exist from where you are.
- The solver gives up only if no position that you've been in has a finish within its limit.
- A sign that the puzzle began with, and that your naps have changed, is drawn crossed out under the window.
