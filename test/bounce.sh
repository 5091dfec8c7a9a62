#!/bin/sh
# Runs the built program, $PROGRAM, on long inputs from a key that bounces.
set -eu

# 200,000 letters, with bounce in every key-down and a click in every silence: E is ..., T is ..-
dot="+3 -2 +90 -4 +1"
gap="-40 +2 -3 +2 -53"
noisy="$dot $gap $dot $gap $dot -200 $gap $dot $gap $dot $gap +195 -5 $dot $gap -600"
yes "100 100 100 100 100 300 100 100 100 100 300 700" | head -n 100000 | "$PROGRAM" > expected
yes -- "$noisy" | head -n 100000 | "$PROGRAM" | cmp - expected

# A million pieces are one key-down, and a million clicks are silence.
echo "+1999999" | "$PROGRAM" > expected
yes "+1 -1" | head -n 1000000 | "$PROGRAM" | cmp - expected
yes "+10 -11" | head -n 1000000 | "$PROGRAM" > out
[ ! -s out ]
