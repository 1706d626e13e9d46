# Reviews

## 2027-01-06, at a602134 (after `dare`)
**No bug found.**

### Tried, on the built program
- The 15 given cases.
- 6,000 random games in random drafts, against a separately written model: every century's street,
  the naps on offer, and the dare or its refusal. The 519 dares that were printed were solved,
  replayed in the model and dared again.
- Odd titles (options, `#`, colons, markup, emoji, Hebrew, line breaks), odd naps and huge numbers.
- Files cut at every byte, doubled, damaged in 4,000 ways, and at and just over 64 MiB. Links, odd
  names, slow pipes, `dare` and `invent` piped into the game, full output, and nine `play`s at once.
- 11,000 invented puzzles, each at its par and made in under 0.1 s.
- Hints in 7,400 random games of the book: at most 0.5 s, or 2.6 s with `--within 255`. A search for
  the file whose par is slowest reached 10 s. Both are as README.md says.
- The pictures of the random games and accepted files parse as XML. Two with long or odd titles
  were looked at in a browser.

### For the owner to decide
README.md or NOTES.md already names both of these, so they aren't counted as bugs.

1. **Should a long search have a time limit, or say that it's still working?** Outside the book, one
   wrong nap and a high `--within` can mean minutes of silence. After
   `invent 689 --par 10 > p.txt`, `hint p.txt in:spike2 --within 255` took 83 s to say "Take back
   in:spike2". With the file below, `hint FILE in:dot` took 0.2 s, and 64 s to give the same advice
   with `--within 20`. With `--within 255` it was stopped after 400 s.

       title: T
       line: 11 to 23
       passengers: astrid odo pip bess beau mabel spike colin dot priya vega bolt
       shopkeepers: grace giles quill
       wanted: knight music hall, knight ironmonger, pirate pie shop, knight dentist, pirate ironmonger, robot tea room

2. **Should `dare` refuse more streets than the ticket lists?** This is NOTES.md's open question.
   `dare 1 in:dot` (no finish) and `dare 4` (already won) exit with 1, and say why. Players will meet
   it: 3,340 of the 6,000 random games, which needn't end at home, were refused as having no finish.
   None of those ended at home within 12 naps. Refusing seems right, since the friend's game would
   refuse the file.
