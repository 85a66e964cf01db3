#!/bin/sh
# Gives the built program, $PROGRAM, a file whose positions pass 2^32 and 2^33 while it's shared
# among the cores. The long pauses are holes in the file, so it takes little of the disk.
set -eu

expect_same() {
  [ "$1" = "$2" ] || { echo "expected '$2', but got '$1'"; exit 1; }
}

# Adds a recording that begins at a given byte. The wire idles low, as a hole does.
add_at() {
  truncate -s "$1" wire
  shift
  "$PROGRAM" make text -s 8O1 --idle low "$@" >> wire
}

seq 1 100000 > text

# A busy console, which a cruise reads. At 8 samples a bit, word n starts 16 + 11 n bytes in. So
# word 400,000 starts 24 samples before 2^32, and the next one 64 after.
add_at $(((1 << 29) - 16 - 11 * 400000 - 3)) -t 8 \
  --bad-parity 399000 --bad-parity 400000 --bad-parity 400001 --bad-parity 500000

# A board that keeps rebooting, which scouts read. It passes 2^33 some 300,000 words in.
board=$(((1 << 30) - 10000000))
add_at $board -t 32 --bad-parity 3000 --bad-parity 403000 $(for i in $(seq 1 70); do
  echo "--change $((8000 * i - 4000))=16 --change $((8000 * i))=32"
done)

# Each position is worked out here, from the plan.
console_flags="$(((1 << 32) - 24 - 88 * 1000)) $(((1 << 32) - 24)) $(((1 << 32) + 64))"
console_flags="$console_flags $(((1 << 32) - 24 + 88 * 100000))"
early=$((8 * board + 32 * (16 + 11 * 3000)))
late=$((early + 11 * 200000 * (32 + 16)))
[ "$early" -lt $((1 << 33)) ] && [ "$late" -gt $((1 << 33)) ] || exit 1

flagged() { grep '  ! ' "$1" | awk '{ print $1 }' | paste -s -d " " -; }

# Leaves the output in file.out and file.err, once a pipe and other numbers of cores agree with it.
run_every_way() {
  code=0
  cat wire | "$PROGRAM" "$@" > pipe.out 2> pipe.err || code=$?
  expect_same "$code" 1
  for cores in 1 3 8; do
    code=0
    STET_CORES=$cores "$PROGRAM" "$@" wire > file.out 2> file.err || code=$?
    expect_same "$code" 1
    cmp file.out pipe.out
    cmp file.err pipe.err
  done
}

run_once() {
  code=0
  "$PROGRAM" "$@" wire > file.out 2> file.err || code=$?
  expect_same "$code" 1
}

run_every_way find
expect_same "$(flagged file.out)" "$console_flags $early $late"

# The second row after a flag is laid out with many others, from the low bits of its position.
grep -q "^ *$(((1 << 32) + 64 + 88 * 17))  " file.out

run_every_way find --raw
expect_same "$(flagged file.err)" "$console_flags $early $late"
cat text text | cmp - file.out

# At a million samples a second, each time has the digits of its sample, and all else is the same.
run_once find -r 1000000
mv file.out samples.out
run_once find -r 1000000 --seconds
sed -E 's/^(From|To) ([0-9.]+) s:/\1 sample \2:/
  s/^([A-Za-z ]*[0-9]+)\.([0-9]{6})/\1\2/; s/^ +//' file.out > digits
sed -E 's/^ +//' samples.out | cmp - digits

# At a higher rate, a bad word has its sample as well as its time.
run_once find -r 1000000000 --seconds --raw
grep -q '^    4.294967  ..  ! bad parity (sample 4294967272)$' file.err
expect_same "$(sed -n 's/.*(sample \(.*\))$/\1/p' file.err | paste -s -d " " -)" \
  "$console_flags $early $late"
cat text text | cmp - file.out

# The board is noise at the console's speed, so it's cut off.
truncate -s $board wire
run_every_way decode -t 8 -s 8O1 --idle low
expect_same "$(flagged file.out)" "$console_flags"
