# Too Polite to Move

A puzzle game about dozing on tram passengers' shoulders and stranding them in other centuries.
Your pillow opens a shop and founds a dynasty, whose heirs are new shoulders. Each of the nine
puzzles asks for a particular present-day street, with you back home. The last one wants a Viking
launderette beside an astronaut's pie shop. After those, write your own, have the game invent some,
or dare a friend to make your street.

## Playing
Build it with `stet build -o tmp/polite`, and then:

    tmp/polite rules                      # how to play
    tmp/polite list                       # the puzzles
    tmp/polite trades                     # how family businesses change
    tmp/polite play 1                     # see the position, and the naps on offer
    tmp/polite play 1 in:dot              # sleep back in time, on Dot
    tmp/polite play 1 in:dot out:beau     # and home again, on Beau
    tmp/polite hint 2 in:colin            # the next nap
    tmp/polite solve 9                    # the fewest naps

Nothing is saved between runs, so give all of your naps each time. `play` draws the rainy street in
every century of the puzzle's line, in street.svg or the file after `-o`. Open it in a browser,
where it fills the window's width and scrolls down. In a window that's 1280 pixels wide or more,
each century is at least 300 pixels tall, and a street that's too long for that scrolls sideways.

`hint` and `solve` look 12 naps ahead, or as many as `--within N` says, up to 255. If they find no
finish, they say which naps to take back. In the book's puzzles that takes under a second, or a
few seconds at most with a high `--within`.

The exit code is 1 for a nap, a puzzle or a dare that's refused or a search that finds nothing, 2
for a mistyped command or a fault in a puzzle file or a title, and 3 if a file can't be read or
output can't be written.

## Writing a puzzle
`play`, `hint`, `solve` and `dare` take a file's name in place of a number. Save this as gap.txt,
and run `tmp/polite play gap.txt`:

    title: Mind the Gap
    story: Two tea rooms, and no shared wall.
    line: 14 to 23
    passengers: beau mabel spike colin dot priya bolt
    shopkeepers: quill
    wanted: plague doctor tea room, empty, robot tea room

- Fields come in any order, once each, and never blank. `story`, `shopkeepers` and `wanted` may be
  left out. Blank lines, lines that begin with `#` and extra spaces are ignored. Case matters only
  in the title and the story.
- A title has up to 40 printable characters of any kind, and a story 120.
- The line lies within 11 to 23, and includes 21 and everyone's own century.
- `tmp/polite cast` lists the people. Nobody is named twice. Passengers are listed, and shopkeepers
  of one century choose lots, in the order that you give.
- `wanted` gives one to six lots from No. 1. A shop is a kind from `cast` and a trade from `trades`.
  `empty` is a lot with nothing open, and can't come last.

The game works out the par. It refuses a puzzle that has no finish within 12 naps, or is won before
any nap.

A file without `wanted` is a draft. You can `play` it, but it has no par, no win and no hints. So to
make a puzzle, nap around in a draft until you're home and like the street, and have `dare` write
the file.

Par is worked out on every run, usually at once. With most of the cast and several early
shopkeepers, it can take some seconds: the slowest file found takes about 10 to refuse. A hint may
search that much for each nap that it takes back, and with a high `--within` it can take minutes
or longer. There's no time limit, so when the puzzle is a file and `--within` is above 12, `hint`
and `solve` say this on standard error before they begin that search:

    Looking more than 12 naps ahead can take minutes or longer. Ctrl-C stops it.

## Inventing a puzzle

    tmp/polite invent 7 --par 6 > seven.txt
    tmp/polite play seven.txt

The seed is 0 to 999999999, and the par is 4 to 10, or 5 if you leave it out. The same seed and par
give the same file, so friends can race. To finish in par, you'll have to nap on an heir.

## Daring a friend

    tmp/polite dare 1 in:colin out:mabel out:colin2 --title 'Beat This' > dare.txt
    tmp/polite play dare.txt

`dare` takes a book number, a file or a draft, and naps as `play` does. It draws no picture, and
prints a puzzle that wants the 21st century's street as those naps have left it:

    title: Beat This
    line: 18 to 21
    passengers: beau mabel colin dot
    wanted: commuter bathhouse, governess oracle

Without `--title`, the title is the old one. Only a draft's story is kept, and nothing gives your
naps away.

A street is refused if nothing is open, or a shop is open beyond No. 6. So is one that your friend
couldn't play for: the street that the puzzle begins with, or one that can't be made within 12 naps
that end at home. Finding that out takes as long as working out a par.

## What's sure
**Proved,** for any puzzle and any naps:
- A game begins at home, with only the puzzle's shopkeepers settled.
- On each tram are the puzzle's passengers and the heirs who are born in that century, except those
  who have been carried off. Nobody is listed twice.
- A nap goes as far as the shoulder is soft, in the tram's direction, or ends at the terminus. The
  pillow is left in the century where you wake.
- A nap on a fellow passenger, on a tram that runs, is forbidden exactly when someone you've moved
  would then never be born. Nobody you've moved is ever erased.
- A nap changes no tram and no street before the earlier of its two centuries.
- The puzzle's shopkeepers, your pillows and the heirs who haven't been carried off each keep one
  open shop. Nobody else keeps any.
- An heir has the parent's lot. If the heir is carried off, the shop is closed, and the lot is free
  a century later.
- Newcomers take the lowest numbers that are to let: a shopkeeper first, and then pillows in the
  order of your naps.
- You've won exactly when you're home and each lot has the sign that's wanted there. A closed shop
  counts as an empty lot. A draft is never won.
- The sign that's forecast for a nap is the one that the pillow, or their heir, then has today. No
  sign is forecast exactly when the nap ends after today, and then they have no shop today.
- The solver's naps win under the rules that judge you, and no fewer would from the position where
  they start.
- The solver takes back as few naps as it can to bring a finish within its limit. It gives up only
  if there's none from any position that you've been in.
- A file's puzzle can be finished in the par that's worked out for it, and no fewer naps would do.
  It's refused as already won, or as having no finish within 12 naps, only if that's so.
- An invented puzzle can be finished in the par that you asked for and no fewer, and not in par
  without a nap on an heir. That holds because `invent` tries each candidate with proved searches,
  until one passes.
- A dare wants exactly the street that your naps made, with each shop at its own number. Its line,
  passengers and shopkeepers are the old puzzle's, and it begins with the same trams and streets.
- A dare can be finished within 12 naps, and isn't won before any. That's checked on every call, by
  the proved solver.
- `dare` refuses your street only if nothing is open, a shop is open beyond No. 6, the puzzle begins
  with it, or nobody could make it and be home within 12 naps.
- `play` saves no picture until all of its naps have been accepted, and `dare` changes no file.
- `hint` and `solve` say something on standard error before they look more than 12 naps ahead in a
  file's puzzle. The warning's words, and that it comes once and at no other time, are only tested.

**Where the proofs stop:**
- They don't say that the game never crashes, or how long a search takes.
- They cover a puzzle as the game holds it, and not the text of its file. That `dare` and `invent`
  print the puzzle that they made, and that your friend's game reads the same one back, is only
  tested.
- Handing what you typed to the rules and the solver, and putting their answers in words and
  pictures, are only tested.

**Only tested:**
- The book's puzzles can be finished, in their pars. The solver's naps for all nine are played through.
- How a trade changes with each generation, and what heirs wear, which the proofs take as given.
  These, and the trams and streets too, are compared with a slow model that lives through history.
- The solver's speed in the book. It's timed at its highest limit, from each position on a way to win and each
  wrong turn off one.
- Reading and writing puzzle files, their faults, and that odd ones don't crash the game. The book's
  nine are written out, and read back as the same puzzles with the same pars.
- That `invent` finds a puzzle promptly, gives the same one each time, and gives at least 80 streets
  for seeds 1 to 100. Those seeds' files are solved and played at every par.
- A dare's title, story and printed file. Dares from generated games are written out, read back and
  solved, and the friend's start and finish are compared with yours.
- Reading naps, and the printed text. In generated games, each nap on offer is typed back in and
  compared with its forecast, and so are the hints and solutions for the first six puzzles. In
  generated drafts, you're told to take a nap back only if you've taken one.
- The pictures. In generated games and after each solution, the SVG is read back by position: each
  century's signs at their house numbers, the crossed-out signs, the goal and the trams. So are
  drafts, and titles in plain lettering. How the scenery, the emblems and the letters' shapes look
  isn't tested.
- How a picture opens: its size, its scrolling and its dark margin. The book's pictures, and streets
  of 5 to 14 lots, are measured in Chromium at six window sizes. No other browser is tried, and the
  test is skipped where there's no Chromium.

**Checked as it runs:** a puzzle's people all belong to its line, and the rules judge each of the
solver's naps as they do yours.

## The code
src/rules.stet and src/street.stet are the rules library, with the passengers and trades in
src/cast.stet. src/solver.stet searches by asking them, and src/book.stet has the puzzles.
src/puzzle_file.stet reads and writes players' puzzles, and src/inventor.stet makes up new ones.
src/main.stet is the driver, src/words.stet what it prints, and src/picture/ what it draws.
src/proofs/ has the lemmas that the claims rest on.
