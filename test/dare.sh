#!/bin/sh
# Dares through the built program, whose files the game then plays.
set -eu

# Daring a friend with the solver's naps gives an invented puzzle back, without its story.
for seed in $(seq 20); do
  "$PROGRAM" invent "$seed" --par 10 > old.txt
  naps=$("$PROGRAM" solve old.txt | tail -n 1)
  "$PROGRAM" dare old.txt $naps > new.txt
  grep -v '^story:' old.txt | cmp - new.txt
done

"$PROGRAM" dare --title ' #1: Café 🚋 ' old.txt $naps > new.txt
test ! -e street.svg
"$PROGRAM" play new.txt > told 2> log
test "$(head -n 1 told)" = '#1: Café 🚋 (par 10)'

# A title that isn't UTF-8 couldn't be read back.
code=0
"$PROGRAM" dare old.txt $naps --title "$(printf 'caf\351')" > told 2> log || code=$?
test "$code" = 2
test ! -s told
test "$(cat log)" = 'polite: --title: a title has to be UTF-8'
