#!/bin/sh
# Tries the built program, $PROGRAM, on small recordings. It runs in an empty folder.
set -eu

expect_same() {
  [ "$1" = "$2" ] || { echo "expected '$2', but got '$1'"; exit 1; }
}

# At eight samples a bit, each bit is one byte: idle, start, 10000010, stop, idle.
samples=$(printf A | "$PROGRAM" make -t 8 --margin 1 | od -An -tx1 | tr -d ' \n')
expect_same "$samples" ff00ff0000000000ff00ffff

seq 1 20000 > sent
"$PROGRAM" make sent -t 2.3 -s 7O1 --idle low --random-gap 3 > wire
"$PROGRAM" decode wire -t 2.3 -s 7O1 --idle low --raw > received
cmp sent received

"$PROGRAM" make sent -t 8.681 -s 8O1 --idle low --random-gap 3 --jitter 5 |
  "$PROGRAM" find --raw --rate 1000000 > received 2> report
cmp sent received
expect_same "$(sed 's/8\.6[0-9]*/8.6/; s/11[45][0-9]00/115k/; s/sample [0-9]*/sample N/' report)" \
  "From sample N: 8O1, idle low, 8.6 samples per bit (about 115k baud)
To sample N: 108,894 words, 0 mistakes"

# A capture that's triggered by its first start bit. On the slow wire, that word's first edge comes
# long after the file could have been shared among the cores.
"$PROGRAM" make sent -t 8 | tail -c +17 > triggered
printf 'Hello' | "$PROGRAM" make -t 2000000 | tail -c +4000001 > slow
for command in 'find triggered' 'decode triggered -t 8' 'find slow' 'decode slow -t 2000000'; do
  code=0
  "$PROGRAM" $command --raw > received 2> report || code=$?
  expect_same "$code" 1
  case "$command" in
    *slow*) expect_same "$(cat received) $(grep '!' report)" 'Hello            0  48  ! no start edge' ;;
    *) cmp sent received; expect_same "$(grep '!' report)" '           0  31  ! no start edge' ;;
  esac
done

# A burst of bad stop bits, in a log that's long enough to be shared among the cores.
printf 'kernel loading root ready root 0x80000000\r\n%.0s' $(seq 6000) > log
"$PROGRAM" make log -t 10 --gap 20 $(seq -f '--bad-stop %g' 634 640) > burst
code=0
"$PROGRAM" find burst --raw > received 2> report || code=$?
cmp log received
expect_same "$code $(grep -c '^From' report) $(grep -c '! bad stop bit' report)" '1 1 7'

if [ -w /dev/full ]; then
  code=0
  "$PROGRAM" find wire > /dev/full 2> report || code=$?
  expect_same "$code" 3

  # With --raw, the settings and the flags are output too.
  code=0
  "$PROGRAM" find wire --raw > received 2> /dev/full || code=$?
  expect_same "$code" 3

  code=0
  echo hello | "$PROGRAM" make -t 8 --bad-stop 1 |
    "$PROGRAM" decode -t 8 --raw > received 2> /dev/full || code=$?
  expect_same "$code" 3
fi
