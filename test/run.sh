#!/bin/sh
# Plays whole rounds with the built program, $PROGRAM, in every role.
set -e

repeat() { for _ in $(seq "$1"); do printf '%b' "$2"; done; }

# Plays the round $1 as $2, typing $3 over and over. It has to reach its end, in 80 columns.
play() {
  { echo "$2"; repeat 60 "$3"; } > in
  "$PROGRAM" --seed "$1" < in > out
  tail -n 1 out | grep -Eq '(wins|share the win)!$' || { echo "seed $1, $2: no ending"; exit 1; }
  if grep -E '.{81}' out; then echo "seed $1, $2: too wide"; exit 1; fi
}

for seed in 1 2 3 4 5 6 7 8; do
  play "$seed" watch '\n'
  play "$seed" seeker 's left\nleft\nne right\n'
  for child in ada dev gus; do play "$seed" "$child" 'n\nstay\nsw\n'; done
done

# With no seed, it makes one up, and that seed repeats the round.
printf 'watch\nskip\n' | "$PROGRAM" > out
grep -q 'Final scores' out
seed=$(sed -n '1s/.*(seed \([0-9]*\))$/\1/p' out)
printf 'watch\nskip\n' | "$PROGRAM" --seed "$seed" | cmp - out

# A huge line and bytes that aren't text are only mistakes.
{ head -c 10000000 /dev/zero | tr '\0' x; printf '\n\377\376\n'; } | "$PROGRAM" > out
[ "$(grep -c "That's nobody here." out)" = 2 ]
