#!/bin/sh
# Gives the built program, $PROGRAM, long captures in each format. They have to give what the same
# samples do as packed bits, in a few MB, and in a time that doesn't depend on their pauses.
set -eu

if [ ! -x /usr/bin/time ]; then
  echo "it needs /usr/bin/time to measure memory" > "$SKIP_FILE"
  exit 0
fi

# Runs the program with the arguments after the exit code to expect, into the files out and err.
expect_code() {
  wanted=$1 code=0
  shift
  /usr/bin/time -f %M -o peak timeout 60 "$PROGRAM" "$@" > out 2> err || code=$?
  [ "$code" = "$wanted" ] || { echo "$* exited with $code"; cat err; exit 1; }
  [ "$(tail -1 peak)" -lt 16000 ] || { echo "$* took $(tail -1 peak) KB"; exit 1; }
}

# Three million edges, at two speeds, with a bad word and some noise.
seq 1 100000 > sent
{
  "$PROGRAM" make sent -t 5.3 -s 8E1 --bad-parity 1000 --change 300000=4.34
  gzip -c sent | head -c 20000
  head -c 1000 sent | "$PROGRAM" make -t 8.681
} > wire.bits

# The wire is bit 1 of each byte, the column RX, and the variable rx. Each sample is a microsecond.
od -An -v -tu1 wire.bits | awk '
  function entry() {
    printf "%d.%06d,%d,%d\n", at / 1000000, at % 1000000, at % 2, level > "wire.csv"
    printf "#%d %d! %d?\n", at, level, at % 2 > "wire.vcd"
  }
  BEGIN {
    print "Time,TX,RX" > "wire.csv"
    print "$timescale 1us $end $var wire 1 ! rx $end $var wire 1 ? tx $end" > "wire.vcd"
    print "$enddefinitions $end" > "wire.vcd"
    level = at = -1
  }
  {
    samples = ""
    for (i = 1; i <= NF; i++) for (bit = 1; bit < 256; bit *= 2) {
      at++
      if (int($i / bit) % 2 != level) { level = int($i / bit) % 2; entry() }
      samples = samples (2 * level + at % 2)
    }
    printf "%s", samples > "wire.bytes"
  }
  END { entry() }'

for command in find 'find --raw' 'find --seconds' 'decode --baud 188679.2 -s 8E1'; do
  expect_code 1 $command -r 1000000 < wire.bits
  mv out bits.out
  mv err bits.err
  for format in 'bytes --channel 1' 'csv --channel RX' 'vcd --channel rx'; do
    file=wire.${format%% *}
    expect_code 1 $command -r 1000000 --format $format "$file"
    cmp out bits.out
    cmp err bits.err
    cat "$file" | expect_code 1 $command -r 1000000 --format $format
    cmp out bits.out
    cmp err bits.err
  done
done

# The letter A every five seconds, for all of the 10^15 nanoseconds that a capture may span.
awk 'BEGIN {
  print "Time,RX\n0,1"
  count = split("1000 1001 1002 1007 1008 1009", edges)
  for (second = 0; second < 1000000; second += 5) {
    for (i = 1; i <= count; i++) print second "." edges[i] "," (i + 1) % 2
  }
  print "1000000,1"
}' > sparse.csv
for command in 'decode --baud 10000' find; do
  expect_code 0 $command --format csv --raw sparse.csv
  [ "$(wc -c < out) $(tr -d A < out)" = '200000 ' ]
done
grep -q '^To sample 1000000000000001: 200,000 words, 0 mistakes$' err
expect_code 0 find --format csv --seconds sparse.csv
grep -q '^999920.100000  41 ' out
grep -q '^To 1000000.000000 s: 200,000 words, 0 mistakes$' out

# Nor does memory grow with a line, a header's variables and scopes, a comment or one sample's values.
expect_code 2 find --format csv < /dev/zero
grep -q 'line 1:' err
{
  echo '$timescale 1ns $end'
  yes '$scope module inner $end $var wire 1 ? other $end' | head -n 2000000
  echo '$var wire 1 ! rx $end $enddefinitions $end $comment'
  yes 'and so on' | head -n 2000000
  echo '$end #0 1! #5'
  yes '0! 1!' | head -n 2000000
} | expect_code 1 find --format vcd --channel rx
grep -q '^No signal' out
