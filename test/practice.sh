#!/bin/sh
# Runs the built program, $PROGRAM, on the longest practice text and on long inputs.
set -eu

# E is ..., and T is ..-
awk 'BEGIN { for (i = 0; i < 1000; i++) print "et" }' > drill
word="100 100 100 100 100 300 100 100 100 100 300 700"

yes "$word" | head -n 1000 | "$PROGRAM" --practice drill > out
[ "$(tail -n 1 out)" = "Practice: 2000 of 2000 letters right" ]

# Exactly 4,000 letters are all graded. Of a million, the same ones are, and the rest is as ever.
awk 'BEGIN { print ""; print "Practice: 2000 of 2000 letters right"
  printf "1x"; for (i = 0; i < 1000; i++) printf " ET"; print " extra" }' > grades
for words in 2000 500000; do
  yes "$word" | head -n "$words" > long
  "$PROGRAM" long | cat - grades > expected
  [ "$words" = 2000 ] || echo "Only the first 4000 were marked." >> expected
  "$PROGRAM" -p drill long | cmp - expected
done

# One pattern of a million dashes is shown whole in its slip.
yes "+300 -100" | head -n 1000000 | "$PROGRAM" -p drill > out
awk 'BEGIN { printf "1x E read as ["; for (i = 0; i < 1000000; i++) printf "-"
  print "] (wrong taps)" }' > expected
tail -n 1 out | cmp - expected
