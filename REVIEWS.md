# Reviews

## 2027-01-06, at a602134 (after `dare`)
**No bug found.**

### Tried, on the built program
- The 15 given cases.
- 6,000 random games in random drafts, against a separately written model: every century's street,
  the naps on offer, and the dare or its refusal. The 519 dares that were printed were solved,
  replayed in the model and dared again.
- Odd titles (options, `#`, colons, markup, emoji, Hebrew, line breaks), odd naps and huge numbers.
- Files cut at every byte, doubled, damaged in 4,000 ways, and at and just over 64 MiB. Links, odd
  names, slow pipes, `dare` and `invent` piped into the game, full output, and nine `play`s at once.
- 11,000 invented puzzles, each at its par and made in under 0.1 s.
- Hints in 7,400 random games of the book: at most 0.5 s, or 2.6 s with `--within 255`. A search for
  the file whose par is slowest reached 10 s. Both are as README.md says.
- The pictures of the random games and accepted files parse as XML. Two with long or odd titles
  were looked at in a browser.

### For the owner to decide
README.md or NOTES.md already names both of these, so they aren't counted as bugs.

1. **Should a long search have a time limit, or say that it's still working?** Outside the book, one
   wrong nap and a high `--within` can mean minutes of silence. After
   `invent 689 --par 10 > p.txt`, `hint p.txt in:spike2 --within 255` took 83 s to say "Take back
   in:spike2". With the file below, `hint FILE in:dot` took 0.2 s, and 64 s to give the same advice
   with `--within 20`. With `--within 255` it was stopped after 400 s.

       title: T
       line: 11 to 23
       passengers: astrid odo pip bess beau mabel spike colin dot priya vega bolt
       shopkeepers: grace giles quill
       wanted: knight music hall, knight ironmonger, pirate pie shop, knight dentist, pirate ironmonger, robot tea room

2. **Should `dare` refuse more streets than the ticket lists?** This is NOTES.md's open question.
   `dare 1 in:dot` (no finish) and `dare 4` (already won) exit with 1, and say why. Players will meet
   it: 3,340 of the 6,000 random games, which needn't end at home, were refused as having no finish.
   None of those ended at home within 12 naps. Refusing seems right, since the friend's game would
   refuse the file.

## 2027-01-07, at e3b5291 (a second look, where the first didn't)
**One small bug, in wording.** No wrong street, par or hint, no crash and no lost data was found.

### The bug
**A draft with no first nap tells the player to take one back.** Run `play FILE`, with no naps, on:

    title: T
    line: 18 to 21
    passengers: beau mabel

- It ends with "There's no shoulder left to sleep on. Take back a nap." So does a draft with
  `line: 21 to 21` and `passengers: dot`.
- It shouldn't ask for that, since no nap has been taken. It's the draft that has to change, and
  leaving out the 21st century's passengers is an easy slip when trying out a cast.

### Tried, on the built program
- Pictures in Chromium at ordinary window sizes, and seven titles that are wide, accented or in
  other scripts. This machine has no Chinese font, so only that title's width was seen.
- 600 long games with the whole cast, of up to 60 naps, 27 lots and 11 riders on a tram. Each
  picture's signs, numbers, crossed-out signs and riders match the text, and no lot or tram is cut off.
- 2,000 games in puzzles 7 to 9 and invented ones, finished by obeying each printed hint. The naps
  to take back and the count to go were right, and each forecast was the same as `play`'s.
- Hints at the usual limit outside the book: at most 0.7 s in 6,000 invented puzzles, and 7 s in
  3,800 dares with the whole cast. A search for the slowest hint in puzzles 8 and 9 reached 0.7 s,
  or 2.9 s with `--within 255`. All are as README.md says.
- Every character of Unicode 14 in a title, through the picture and the heading, and through `dare`
  as a title and a story. Only those that NOTES.md names are refused, and 128 for private use
  (U+10FE80 to U+10FEFF).
- Fifty mistyped or oddly saved files, such as wrapped, quoted or UTF-16 ones. Each fault names a fair
  line and word. Files with one line of 64 MiB take under a second, though up to 1.2 GB of memory.
- Options in odd places and spellings, and odd seeds. A puzzle typed at a terminal. `-o` aimed at
  the puzzle by a link, `..` or a redirection, which is refused. Closed streams, a deleted folder,
  and a save that's cut short, which leaves the old picture whole.

### For the owner to decide
The last review's two questions are still open.

1. **Should the picture open large enough to read?** README.md says to open it in a browser, and that
   its looks aren't tested. Chromium shrinks all of history to the window's height, with nothing to
   scroll. At 1920 by 1080, the picture of `play 9` after the solver's naps is a strip about 300
   pixels wide. The signs' letters are 2 to 4 pixels high, and the riders' names and the wanted
   street can't be read. Zooming works, but at 500% the window first shows only blank margin. It
   isn't counted as a bug, since an overview may be what's wanted, but every player of the longer
   puzzles will meet it. Filling the window's width and scrolling down seems better.
