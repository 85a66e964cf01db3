#!/bin/sh
# Sends long recordings through the built program, $PROGRAM, by pipes, and checks its peak memory.
set -eu

if [ ! -x /usr/bin/time ]; then
  echo "it needs /usr/bin/time to measure memory" > "$SKIP_FILE"
  exit 0
fi

# Runs the program, and leaves its peak memory in kilobytes on the last line of the file peak.
measured() { /usr/bin/time -f %M -o peak "$PROGRAM" "$@"; }

expect_small() {
  [ "$(tail -1 peak)" -lt 16000 ] || { echo "$1 took $(tail -1 peak) KB"; exit 1; }
}

# About 800 million samples and 7 million words, at three speeds.
seq 1 1000000 > sent
measured make sent -t 8.681 -s 8E1 --change 3000000=4.34 --change 5000000=17.361 > wire
expect_small make
measured find wire --raw > received 2> report
expect_small find
cmp sent received
[ "$(grep -c '^From sample .*: 8E1, idle high' report)" = 3 ]

# Eight billion idle samples put the positions well past 32 bits.
late_message() {
  head -c 1000000000 /dev/zero
  echo 'The quick brown fox jumps over the lazy dog' |
    "$PROGRAM" make -t 10 -s 8O1 --idle low --bad-parity 4
}

for command in find 'decode -t 10 -s 8O1 --idle low'; do
  code=0
  late_message | measured $command > listing || code=$?
  expect_small "$command"
  [ "$code" = 1 ]
  [ "$(grep '!' listing)" = '  8000000600  71  ! bad parity' ]
done

# After a signal, noise makes as many edges and flagged lines as anything can.
code=0
{ head -c 1000 sent | "$PROGRAM" make -t 20; gzip -c sent | head -c 2000000; } |
  measured find > /dev/null || code=$?
expect_small noise
[ "$code" = 1 ]
