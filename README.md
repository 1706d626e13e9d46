# Too Polite to Move

This is a puzzle game for the command line, about dozing on tram passengers' shoulders and
stranding them in other centuries. Each of its nine puzzles asks you to meddle with history until
today's street has the right shops, and the last wants a Viking launderette beside an astronaut's
pie shop. The game draws what you've done in neon, and has a solver for when you're stuck. You can
also write puzzles, have the game invent them, or dare a friend to make your street.

## How the game works
**Naps.** You begin at home, in the 21st century, on a tram line that has a stop in each of several
centuries. Your only move is a nap on a fellow passenger, who becomes your *pillow*. They're too
polite to move, so they come with you to whichever century you wake in. The nap `in:dot` is on Dot
and on an inbound tram, which sleeps back in time, and `out:dot` sleeps forward.

**Shoulders.** A softer shoulder is a longer nap: armour is good for one century, and a monk's wool
for three. A nap that would overshoot the line ends at the terminus, and no tram goes beyond it.

**Shops.** Your pillow gets off for good, and opens a shop at the lowest number in the street that's
to let. Some puzzles begin with *shopkeepers*, who have settled without your help. In each century,
a shopkeeper chooses a lot first, and then pillows do in the order of your naps. So an early
arrival can move later shops along the street.

**Heirs.** In each later century, an heir keeps the shop, changes its trade and rides the tram.
Dot's child is Dot II, whom you type as `dot2`. If you carry an heir off, their shop is closed and
holds its lot until that century ends, and their descendants are born wherever they settle. A nap
is forbidden if it would erase someone you've already moved.

**Winning.** You win when you're home, each wanted shop is open at its own number, and no other is
open. A closed shop counts as an empty lot. A puzzle's *par* is the fewest naps that win it.

## Playing
Build the game in this folder, and look at the first puzzle:

    $ stet build -o tmp/polite
    ...
    $ tmp/polite play 1
    1. There and Back (par 2)
    It's raining, it's been a long day, and that fleece looks very soft.

    Century   Shoulders on the tram (centuries of sleep), and the street
      18th      Beau (3)
      19th      Mabel (1)
      20th      nobody
      21st YOU  Colin (2), Dot (3)

    Wanted in the 21st century, with you back home:
      No. 1  tourist music hall         no, nothing open
      No. 2  dandy barber               no, nothing open

    You're in the 21st century.
    Colin, a commuter in an anorak:
      in:colin     to the 19th, for a commuter tea room today
      out:colin    no tram: this is the end of the line
    Dot, a tourist in fleece:
      in:dot       to the 18th, for a tourist music hall today
      out:dot      no tram: this is the end of the line
    The picture is in street.svg

A nap on Dot gives the music hall, and takes you to the 18th century. Beau is there, and his
shoulder is soft enough to bring you home. Nothing is saved between runs, so give all of your naps
each time:

    $ tmp/polite play 1 in:dot out:beau
    1. There and Back (par 2)
    It's raining, it's been a long day, and that fleece looks very soft.

    Nap 1: Dot, too polite to move, is left in the 18th century and opens a tourist oracle.
    Nap 2: Beau, too polite to move, is left in the 21st century and opens a dandy barber.

    Century   Shoulders on the tram (centuries of sleep), and the street
      18th      nobody
                [1 tourist oracle]
      19th      Mabel (1), Dot II (2)
                [1 tourist bookie]
      20th      Dot III (2)
                [1 tourist pawnshop]
      21st YOU  Colin (2), Dot IV (1)
                [1 tourist music hall] [2 dandy barber]

    Wanted in the 21st century, with you back home:
      No. 1  tourist music hall         yes
      No. 2  dandy barber               yes

    You're home, and the street is just right, in 2 naps. That's par.
    The picture is in street.svg

Open street.svg in a browser to see the rainy street in every century of the line. It fills the
window's width and scrolls down. In a window that's 1280 pixels wide or more, each century is at
least 300 pixels tall, and a street that's too long for that scrolls sideways. `-o FILE` saves the
picture elsewhere.

These commands help you with the rest:

    tmp/polite list                # lists the puzzles
    tmp/polite rules               # explains the game
    tmp/polite trades              # shows how family businesses change
    tmp/polite hint 2 in:colin     # suggests the next nap
    tmp/polite solve 9             # finishes in the fewest naps

`hint` and `solve` look 12 naps ahead, or as many as `--within N` says, up to 255. If they find no
finish, they take back as few naps as will bring one within that limit, though a longer finish may
exist from where you are. They give up only if no position that you've been in has one. In the nine
puzzles, which are called *the book*, that takes under a second, or a few seconds at most with a
high `--within`.

The exit code is 1 for a nap, a puzzle or a dare that's refused or a search that finds nothing, 2
for a mistyped command or a fault in a puzzle file or a title, and 3 if a file can't be read or
output can't be written. A refused nap ends the command, and leaves the last picture as it was.

## Writing a puzzle
`play`, `hint`, `solve` and `dare` take a file's name in place of a number. Save this as gap.txt,
and run `tmp/polite play gap.txt`:

    title: Mind the Gap
    story: Two tea rooms, and no shared wall.
    line: 14 to 23
    passengers: beau mabel spike colin dot priya bolt
    shopkeepers: quill
    wanted: plague doctor tea room, empty, robot tea room

- Fields come in any order, once each, and never blank. `story`, `shopkeepers` and `wanted` may be
  left out. Blank lines, lines that begin with `#` and extra spaces are ignored. Case matters only
  in the title and the story.
- A title has up to 40 printable characters of any kind, and a story 120.
- The line lies within 11 to 23, and includes 21 and everyone's own century.
- `tmp/polite cast` lists the people. Nobody is named twice. Passengers are listed, and shopkeepers
  of one century choose lots, in the order that you give.
- `wanted` gives one to six lots from No. 1. A shop is a kind from `cast` and a trade from `trades`.
  `empty` is a lot with nothing open, and can't come last.

The game works out the par. It refuses a puzzle that has no finish within 12 naps, or is won before
any nap.

A file without `wanted` is a draft. You can `play` it, but it has no par, no win and no hints. So to
make a puzzle, nap around in a draft until you're home and like the street, and have `dare` write
the file.

Par is worked out on every run, usually at once. With most of the cast and several early
shopkeepers, it can take some seconds: the slowest file found takes about 10 to refuse. A hint may
search that much for each nap that it takes back, and with a high `--within` it can take minutes
or longer. There's no time limit, so when the puzzle is a file and `--within` is above 12, `hint`
and `solve` say this on standard error before they begin that search:

    Looking more than 12 naps ahead can take minutes or longer. Ctrl-C stops it.

## Inventing a puzzle
`invent` prints a new puzzle file for any seed:

    tmp/polite invent 7 --par 6 > seven.txt
    tmp/polite play seven.txt

The seed is 0 to 999999999, and the par is 4 to 10, or 5 if you leave it out. The same seed and par
give the same file, so friends can race. To finish in par, you'll have to nap on an heir.

## Daring a friend
When you like a street that you've made, `dare` turns it into a puzzle:

    tmp/polite dare 1 in:colin out:mabel out:colin2 --title 'Beat This' > dare.txt
    tmp/polite play dare.txt

`dare` takes a book number, a file or a draft, and naps as `play` does. It draws no picture, and
prints a puzzle that wants the 21st century's street as those naps have left it:

    title: Beat This
    line: 18 to 21
    passengers: beau mabel colin dot
    wanted: commuter bathhouse, governess oracle

Without `--title`, the title is the old one. Only a draft's story is kept, and nothing gives your
naps away.

A street is refused if nothing is open, or a shop is open beyond No. 6. So is one that your friend
couldn't play for: the street that the puzzle begins with, or one that can't be made within 12 naps
that end at home. Finding that out takes as long as working out a par.

## What's proved, and what's only tested
`stet prove` checks the proofs, and `stet test --scripts` runs the tests.

### Proved, for any puzzle and any naps
- **Naps** go as far as the shoulder is soft, or to the terminus, and leave the pillow where you
  wake. A nap on a fellow passenger, on a tram that runs, is forbidden exactly when it would erase
  someone you've moved. No nap changes a tram or a street before the earlier of its two centuries.
- **Trams and streets** follow the rules above for who rides, who keeps a shop and at which number.
  The sign that's forecast for a nap is the one that it then gives today.
- **Winning** means exactly that you're home and each lot is as wanted. A draft is never won.
- **The solver's naps** win under the rules that judge you, and no fewer would from where they start.
  It takes naps back, or gives up, only when there's otherwise no finish within its limit.
- **A file's par** is the fewest naps that finish it. A puzzle is refused as already won, or as
  having no finish within 12 naps, only if that's so.
- **A dare** wants exactly the street that your naps made, and begins with the same trams and streets
  as your game did. Your street is refused only for the reasons above.
- **The commands** keep three promises. `play` saves no picture until every nap is accepted, and
  `dare` changes no file. `hint` and `solve` write to standard error before they look more than 12
  naps ahead in a file.

### Checked on every call, by proved searches
- An invented puzzle has the par that you asked for, and needs a nap on an heir to finish in par.
- A dare can be finished within 12 naps, and isn't won before any.

### Only tested
- **Trades and clothes.** The proofs take as given how a trade changes and what an heir wears. These,
  and the trams and streets too, are compared with a slow model that lives through history.
- **The book.** Each of the nine puzzles is solved, and played through in its par.
- **Text.** The proofs cover puzzles and naps as the game holds them. Reading what you type, reading
  and writing puzzle files, and all that's printed, the warning included, are only tested.
- **Inventing.** At each par, seeds 1 to 100 promptly give the same files each time, with at least 80
  different streets.
- **Pictures.** The signs, the goal and the trams are read back and compared with the rules. How a
  picture opens is measured in Chromium, if it's installed, and in no other browser. Nothing tests
  how the scenery or the letters look.
- **Speed and crashes.** Nothing proves that a search is quick, or that the game never crashes. The
  tests time the solver in the book, and try odd and very large files.

## The code
The code is written in Stet, and is in src/.

| Where | What it does |
|-|-|
| main.stet | It reads the command line, prints and saves, and chooses the exit code. |
| cast.stet, rules.stet, street.stet | They are the rules library: the people and trades, the naps, and the shops and the win. |
| solver.stet, pars.stet | They find the fewest naps by asking the rules, and work out a puzzle's par. |
| pages.stet, book.stet | They define a puzzle with its title and story, and hold the book's nine. |
| puzzle_file.stet, prose.stet | They read and write puzzle files, and judge titles and stories. |
| inventor.stet, dare.stet | They make new puzzles, from a seed or from a player's street. |
| session.stet, notation.stet | They hold a puzzle with the naps taken so far, and read and write naps such as `in:dot`. |
| words.stet, names.stet | They word what the game prints, and name its people, shops and centuries. |
| picture/ | It draws the SVG, beginning in picture.stet. window.stet fits it to a browser. |
| proofs/ | It has the lemmas that the claims in street.stet and solver.stet rest on. |

A module's tests are beside it, as rules.tests is beside rules.stet, and share the games in
helpers.tests. The slow model is model.tests. The tests in src/commands/ run whole commands on a
simulated machine, with the helpers in main.tests, and the scripts in test/ try the built program.

[SPEC.md](SPEC.md) is the owner's brief, and [NOTES.md](NOTES.md) has the rules that must always
hold, and the finer ones that this page leaves out.
