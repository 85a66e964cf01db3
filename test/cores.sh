#!/bin/sh
# A file is shared among the cores, and a pipe is read in order by one. The built program, $PROGRAM,
# has to print the same for both.
set -eu

expect_same_by_pipe() {
  from_file=0 from_pipe=0
  "$PROGRAM" "$@" wire > file.out 2> file.err || from_file=$?
  cat wire | "$PROGRAM" "$@" > pipe.out 2> pipe.err || from_pipe=$?
  [ "$from_file $from_pipe" = '1 1' ]
  cmp file.out pipe.out
  cmp file.err pipe.err
}

seq 1 100000 > text
gzip -c text > varied
{
  # A busy console, and then a burst of noise.
  "$PROGRAM" make text -t 8.681 --bad-stop 400000
  head -c 100000 varied
  "$PROGRAM" make text -t 8.681

  # A board that keeps rebooting.
  "$PROGRAM" make text -t 26.709 $(for i in $(seq 1 70); do
    echo "--change $((8000 * i - 4000))=17.361 --change $((8000 * i))=26.709"
  done)

  # A mostly idle bus, which then falls almost silent.
  head -c 40000 varied | "$PROGRAM" make -t 208.333 -s 8E1 --random-gap 60 --jitter 5 \
    $(seq -f '--bad-parity %g' 500 1000 39500)
  head -c 1200 varied | "$PROGRAM" make -t 208.333 -s 8E1 --gap 1000

  # One repeated word, in which no core can guess where the words begin.
  head -c 300000 /dev/zero | tr '\0' U | "$PROGRAM" make -t 6
} > wire

expect_same_by_pipe find
[ "$(grep -c ': 4,000 words, 0 mistakes$' file.out)" -ge 140 ]
expect_same_by_pipe find --raw
expect_same_by_pipe find --seconds -r 24000000
expect_same_by_pipe decode -t 8.681
expect_same_by_pipe decode -t 208.333 -s 8E1 --raw

if [ -x /usr/bin/time ]; then
  STET_CORES=4 /usr/bin/time -f %M -o peak "$PROGRAM" find wire > /dev/null || [ $? = 1 ]
  [ "$(tail -1 peak)" -lt 32000 ] || { echo "find took $(tail -1 peak) KB"; exit 1; }
fi

# A reader that goes away stops all the cores.
{ "$PROGRAM" find wire || echo $? > code; } | head -c 1000000 > /dev/null
[ "$(cat code)" = 141 ]
