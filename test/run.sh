#!/bin/sh
# Runs the built program, $PROGRAM, on a long input and through real pipes.
set -eu

# A million perfect letters on one line of input: E is ..., and T is ..-
awk 'BEGIN { for (i = 0; i < 500000; i++) printf "100 100 100 100 100 300 100 100 100 100 300 700 " }' > long
"$PROGRAM" long > out
awk 'BEGIN { for (i = 1; i < 500000; i++) printf "ET "; print "ET" }' > expected
head -n 1 out | cmp - expected
grep -qx 'No letter was mistimed.' out

# The same with short gaps, after a row of long dashes. Only the first 32 words may be wrong.
{ yes "+1000 -100" | head -n 20; sed 's/300 100 100 100 100 300 700/230 100 100 100 100 300 390/g' long; } \
  | "$PROGRAM" > out
tail -c +96 expected > ending
grep ' ET$' out | tail -c "$(wc -c < ending)" | cmp - ending
grep -q 'letter gap 2.3, word gap 3.9$' out

# One pattern of a million dashes is shown whole.
awk 'BEGIN { for (i = 0; i < 1000000; i++) print "+300 -100" }' | "$PROGRAM" > out
awk 'BEGIN { printf "["; for (i = 0; i < 1000000; i++) printf "-"; print "]" }' > expected
head -n 1 out | cmp - expected

# A long pause prints the line while the input is still open.
mkfifo key text
"$PROGRAM" < key > text &
exec 3> key 4< text
echo "100 100 100 100 100 3000" >&3
line=$(timeout 30 head -n 1 <&4)
[ "$line" = E ]
exec 3>&-
cat <&4 > out
wait $!
grep -q '^Speed: 100 ms' out

# Output that can't be written is reported.
if [ -w /dev/full ]; then
  code=0
  "$PROGRAM" long > /dev/full 2> err || code=$?
  [ "$code" = 3 ]
  grep -q 'output was lost' err
fi
