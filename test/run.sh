#!/bin/sh
# Plays whole rounds with the built program, $PROGRAM.
set -e

printf 'watch\nskip\n' | "$PROGRAM" --seed 4 > out
grep -q 'hidden by' out
tail -n 1 out | grep -q 'Dev wins!'
