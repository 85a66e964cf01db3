#!/bin/sh
# Tries the built program, $PROGRAM, on small recordings. It runs in an empty folder.
set -eu

expect_same() {
  [ "$1" = "$2" ] || { echo "expected '$2', but got '$1'"; exit 1; }
}

# At eight samples a bit, each bit is one byte: idle, start, 10000010, stop, idle.
samples=$(printf A | "$PROGRAM" make -t 8 --margin 1 | od -An -tx1 | tr -d ' \n')
expect_same "$samples" ff00ff0000000000ff00ffff

seq 1 20000 > sent
"$PROGRAM" make sent -t 2.3 -s 7O1 --idle low --random-gap 3 > wire
"$PROGRAM" decode wire -t 2.3 -s 7O1 --idle low --raw > received
cmp sent received
