#!/bin/sh
# Sends Ctrl-C's signal to the built program, $PROGRAM, as it waits to read and to write.
set -eu
mkfifo key text

# Without env, a job that a script starts in the background would ignore the signal.
start() {
  env --default-signal=INT "$PROGRAM" "$1" < "$2" > text &
  pid=$!
  exec 4< text
}

# Interrupts it once it has printed something, and reads the rest after this many seconds.
interrupt() {
  timeout 30 dd bs=1 count=1 status=none <&4 > out
  kill -INT "$pid"
  sleep "$1"
  timeout 30 cat <&4 >> out || kill -KILL "$pid"
  code=0
  wait "$pid" || code=$?
  [ "$code" = 130 ]
}

# The input is open and idle, and its last number may have been cut short.
e="100 100 100 100 100 300"
yes "$e" | head -n 6 | "$PROGRAM" > expected
exec 3<> key
for name in - key; do
  start "$name" key
  printf %s "$e $e $e $e $e $e +3" >&3
  interrupt 0
  cmp out expected
done

# It stops partway through a long file, and a slow reader gets each letter once. Every E has a long
# dot, so that the report counts them.
yes "100 100 100 100 130 300" | head -n 1000000 > long
for name in - long; do
  start "$name" long
  interrupt 6
  printed=$(head -n 1 out | tr -cd E | wc -c)
  [ "$printed" -lt 1000000 ]
  [ "$(grep -c "^E  *\.\.\.  *$printed " out)" = 1 ]
done
