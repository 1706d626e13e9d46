#!/bin/sh
# At each par, seeds 1 to 100 promptly give varied puzzles, which the solver's naps finish in that par.
set -eu

for par in 4 5 6 7 8 9 10; do
  for seed in $(seq 100); do
    timeout 5 "$PROGRAM" invent "$seed" --par "$par" > puzzle.txt
    naps=$("$PROGRAM" solve puzzle.txt | tail -n 1)
    "$PROGRAM" play puzzle.txt $naps -o /dev/stdout 2> log | tail -n 1 | grep -q "in $par naps. That's par"
    cat puzzle.txt
  done > "par$par.txt"

  test "$(grep '^wanted:' "par$par.txt" | sort -u | wc -l)" -ge 80
done

# Friends race on a seed, so its puzzle mustn't change from one build to the next.
test "$(cat par4.txt par5.txt par6.txt par7.txt par8.txt par9.txt par10.txt | cksum)" = '3809674113 208981'
