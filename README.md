# Too Polite to Move

A puzzle game about dozing on tram passengers' shoulders and stranding them in other centuries.
Your pillow opens a shop and founds a dynasty, whose heirs are new shoulders. Each of the nine
puzzles asks for a particular present-day street, with you back home. The last one wants a Viking
launderette beside an astronaut's pie shop.

## Playing
Build it with `stet build -o tmp/polite`, and then:

    tmp/polite rules                      # how to play
    tmp/polite list                       # the puzzles
    tmp/polite trades                     # how family businesses change
    tmp/polite play 1                     # see the position, and the naps on offer
    tmp/polite play 1 in:dot              # sleep back in time, on Dot
    tmp/polite play 1 in:dot out:beau     # and home again, on Beau
    tmp/polite hint 2 in:colin            # the next nap
    tmp/polite solve 9                    # the fewest naps

Nothing is saved between runs, so give all of your naps each time. `play` draws the rainy street in
every century of the puzzle's line, in street.svg or the file after `-o`. Open it in a browser.

`hint` and `solve` look 12 naps ahead, or as many as `--within N` says, up to 255. If they find no
finish, they say which naps to take back. That takes under a second, or a few seconds at most
with a high `--within`.

The exit code is 1 for a nap that's refused or a search that finds nothing, 2 for a mistyped
command, and 3 if output can't be written.

## What's sure
**Proved,** for any puzzle and any naps:
- A game begins at home, with only the puzzle's shopkeepers settled.
- On each tram are the puzzle's passengers and the heirs who are born in that century, except those
  who have been carried off. Nobody is listed twice.
- A nap goes as far as the shoulder is soft, in the tram's direction, or ends at the terminus. The
  pillow is left in the century where you wake.
- A nap on a fellow passenger, on a tram that runs, is forbidden exactly when someone you've moved
  would then never be born. Nobody you've moved is ever erased.
- A nap changes no tram and no street before the earlier of its two centuries.
- The open shops are kept by the founders, and by the heirs who haven't been carried off, and by
  nobody else. Nobody keeps two.
- An heir has the parent's lot, which is closed if they've been carried off, and free a century
  later. Newcomers take the lowest numbers that are to let: a shopkeeper first, and then pillows in
  the order of your naps.
- You've won exactly when you're home and each lot has the sign that's wanted there. A closed shop
  counts as an empty lot.
- The sign that's forecast for a nap is the one that the pillow, or their heir, then has today. No
  sign is forecast exactly when the nap ends after today, and then they have no shop today.
- The solver's naps win under the rules that judge you, and no fewer would from the position where
  they start.
- The solver takes back as few naps as it can to bring a finish within its limit. It gives up only
  if there's none from any position that you've been in.
- `play` saves no picture until all of its naps have been accepted.

**Where the proofs stop:**
- They cover calls that return. That the program never panics, and how long a search takes, aren't
  proved.
- They end at the answers of the rules and the solver. Passing them what you typed, and putting
  their answers in words and pictures, are only tested.

**Only tested:**
- Every puzzle can be finished, in its par. The solver's naps for all nine are played through.
- How a trade changes with each generation, and what heirs wear, which the proofs take as given.
  These, and the trams and streets too, are compared with a slow model that lives through history.
- The solver's speed. It's timed at its highest limit, from each position on a way to win and each
  wrong turn off one.
- Reading naps, and the printed text. In generated games, each nap on offer is typed back in and
  compared with its forecast, and so are the hints and solutions for the first six puzzles.
- The pictures. In generated games and after each solution, the SVG is read back by position: each
  century's signs at their house numbers, the crossed-out signs, the goal and the trams. How the
  scenery, the emblems and the letters' shapes look isn't tested.

**Checked as it runs:** a puzzle's people all belong to its line, and the rules judge each of the
solver's naps as they do yours.

## The code
src/rules.stet and src/street.stet are the rules library, with the passengers and trades in
src/cast.stet. src/solver.stet searches by asking them, and src/book.stet has the puzzles.
src/main.stet is the driver, src/words.stet what it prints, and src/picture/ what it draws.
src/proofs/ has the lemmas that the claims rest on.
