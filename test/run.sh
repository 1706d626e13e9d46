#!/bin/sh
# Plays the built program, $PROGRAM, in an empty folder.
set -eu

"$PROGRAM" trades | grep -q 'becomes pie shop'

# The solver's naps, typed back in, finish each puzzle in par and make a well-formed picture.
for puzzle in $("$PROGRAM" list | cut -d. -f1); do
  naps=$("$PROGRAM" solve "$puzzle" | tail -n 1)
  "$PROGRAM" play "$puzzle" $naps -o "$puzzle.svg" > told
  grep -q "That's par" told
  python3 -c 'import sys, xml.dom.minidom as xml; xml.parse(sys.argv[1])' "$puzzle.svg"
done
grep -q '<title>Viking launderette</title>' 9.svg

# The picture can go down a pipe, to a viewer or a converter.
mkfifo pipe
timeout 10 cat pipe > piped.svg &
"$PROGRAM" play 9 $naps -o pipe > told
wait $!
cmp piped.svg 9.svg

# With every family scattered through history, this hint once took over two minutes.
tangle='in:colin out:quill6 in:dot in:beau in:pip in:giles out:odo out:pip3 out:beau4 in:dot2
  in:grace out:giles4 out:grace4 in:giles5 out:odo3'
timeout 40 "$PROGRAM" hint 8 $tangle > told
grep -q '^Try in:dot,' told

# Hints come promptly when many families could still be moved, and when asked to look further.
timeout 10 "$PROGRAM" hint 8 in:dot in:beau out:quill2 in:bess in:giles out:odo out:pip > told
grep -q 'Take back in:beau out:quill2 ' told
timeout 10 "$PROGRAM" hint 8 in:dot in:beau --within 20 > told
grep -q 'Take back in:beau[.]' told

# A very long game, which ends with nobody left to sleep on.
"$PROGRAM" play 8 $tangle out:giles7 out:colin3 in:grace7 in:odo5 out:pip5 in:beau6 in:dot3 \
  out:bess out:beau7 in:giles8 out:bess2 out:odo6 in:quill7 out:dot6 in:grace8 out:quill8 \
  in:bess3 out:giles9 in:bess4 > told
grep -q 'no shoulder left' told
test -s street.svg
