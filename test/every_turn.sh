#!/bin/sh
# The solver answers in seconds however far it's asked to look, in every puzzle. This asks it about
# each position on a way to win, and each wrong turn off one. Any other unfinished position follows
# a wrong turn, so the search from there has had to deal with it.
set -eu

# Prints each way to win that begins with this puzzle and these naps.
ways_to_win() {
  advice=$(timeout 20 "$PROGRAM" solve "$@" --within 255) || {
    echo "no answer to: solve $* --within 255" >&2
    exit 1
  }

  case $advice in
    *'Take back'*) return ;;
    *'just right'*) echo "$*" ;;
  esac

  for nap in $("$PROGRAM" play "$@" 2> log | sed -n 's/^  \([a-z]*:[a-z0-9]*\)  *to the .*/\1/p'); do
    ways_to_win "$@" "$nap"
  done
}

for puzzle in $("$PROGRAM" list | cut -d. -f1); do ways_to_win "$puzzle"; done > ways

# A separate program found one way for each puzzle, and three for the last.
test "$(cut -d' ' -f1 ways | tr -d '\n')" = 12345678999
