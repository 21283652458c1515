#!/bin/sh
# Watches 200 rounds with the built program, $PROGRAM, and prints the figures that README.md gives.
# There have to be two rescues a round, the most per child by the loyal, and a seeker who wins one
# round in ten.
set -e

for seed in $(seq 200); do printf 'watch\nskip\n' | "$PROGRAM" --seed "$seed"; done > out
if grep -E '.{81}' out; then echo "too wide"; exit 1; fi

awk '
  /^  [A-Z][a-z]+ \([a-z]+\) / { temper[$1] = substr($2, 2, length($2) - 2) }
  /^Final scores/ { rounds++; for (child in temper) children[temper[child]]++ }
  /The seeker wins!$/ { wins++ }
  sub(/.* FREED by /, "") {
    freed++
    gsub(/,| and/, "")
    for (at = 1; at <= NF; at++) rescues[temper[$at]]++
  }
  END {
    printf "%d rounds, %.2f children freed a round, %d won by the seeker\n", rounds, freed / rounds, wins
    is_balanced = rounds == 200 && freed >= 2 * rounds && 10 * wins >= rounds
    for (kind in children) {
      each = rescues[kind] / children[kind]
      printf "%s: %.2f rescues per child\n", kind, each
      if (kind != "loyal" && each >= rescues["loyal"] / children["loyal"]) is_balanced = 0
    }
    exit !is_balanced
  }
' out
