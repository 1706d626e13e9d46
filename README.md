# Too Polite to Move

A puzzle game about dozing on tram passengers' shoulders and stranding them in other centuries.
Your pillow opens a shop and founds a dynasty, whose heirs are new shoulders. Each of the nine
puzzles asks for a particular present-day street, with you back home. The last one wants a Viking
launderette beside an astronaut's pie shop.

## Playing
Build it with `stet build -o tmp/polite`, and then:

    tmp/polite rules                      # how to play
    tmp/polite list                       # the puzzles
    tmp/polite trades                     # how family businesses change
    tmp/polite play 1                     # see the position, and the naps on offer
    tmp/polite play 1 in:dot              # sleep back in time, on Dot
    tmp/polite play 1 in:dot out:beau     # and home again, on Beau
    tmp/polite hint 2 in:colin            # the next nap
    tmp/polite solve 9                    # the fewest naps

Nothing is saved between runs, so give all of your naps each time. `play` draws the rainy street in
every century of the puzzle's line, in street.svg or the file after `-o`. Open it in a browser.

`hint` and `solve` look 12 naps ahead, or as many as `--within N` says, up to 255. If they find no
finish, they say which naps to take back. That takes a couple of seconds from the most tangled
positions we've tried, and each extra nap of `--within` can multiply it.

The exit code is 1 for a nap that's refused or a search that finds nothing, 2 for a mistyped
command, and 3 if output can't be written.

## What's sure
**Proved,** for any puzzle and any naps:
- A nap goes as far as the shoulder is soft, in the tram's direction, or ends at the terminus. The
  pillow is left in the century where you wake.
- A nap on a fellow passenger, on a tram that runs, is forbidden exactly when someone you've moved
  would then never be born. Nobody you've moved is ever erased.
- A nap changes no tram and no street before the earlier of its two centuries.
- The open shops are kept by the founders, and by the heirs who haven't been carried off, and by
  nobody else.
- You've won exactly when you're home and each lot has the sign that's wanted there.
- The solver's naps win under the rules that judge you, no fewer would from that position, and it
  misses no win within its limit.

**Only tested:**
- Every puzzle can be finished, in its par. The solver's naps for all nine are played through.
- Who is on each tram, which lot a shop gets, what its sign says, and what heirs wear. These are
  compared with a slow model that lives through history.
- Which naps the solver says to take back.
- Reading naps, the printed text and the pictures.

## The code
src/rules.stet and src/street.stet are the rules library, with the passengers and trades in
src/cast.stet. src/solver.stet searches by asking them, and src/book.stet has the puzzles.
src/main.stet is the driver, src/words.stet what it prints, and src/picture/ what it draws.
