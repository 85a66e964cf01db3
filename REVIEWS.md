# Reviews
The numbered bugs below are fixed, and so is the VCD that another variable's value stopped. The other
findings remain, and README.md gives them as limits.

## 2027-01-07, of commit 7b119cf
Three bugs, all in `find`, on clean recordings with a pause first and one change of speed. The commands are
for bash.

### 1. UTF-8 loses its top bits before a change of speed, with exit code 0
    (printf '温度传感器初始化完成%.0s' $(seq 13)
     printf '温度Now running at a lower speed, and all is well.\r\n') |
      serial-finder make -t 8.681 --change 396=17.361 | serial-finder find

**Right:** a first section of 8N1, with `e6 b8 a9 e5 …`. Rule 8 says that clean UTF-8, sent as 8N1 after a
pause, is never stripped of its top bits.

**Seen:** `7N1, idle high`, with `66 38 29 65 …`. All 396 bytes are wrong, nothing is flagged, and the exit
code is 0. 8N1 is only listed as fitting as well.

It's right with 390 or 420 bytes before the change, and wrong with 393 or 396. Random Chinese text failed
at 399 bytes, with and without gaps or a pause at the change, and in later sections too.

### 2. A 4% change of speed turns a whole recording into 5N1
    (printf 'Booting the board, please wait.\r\n'
     printf 'Now running at a lower speed, and all is well.\r\n%.0s' 1 2 3 4) |
      serial-finder make -t 100 --gap 5 --change 33=104 | serial-finder find

**Right:** the 225 bytes that were sent, as 8N1. Rule 4 promises the bytes from both sides of a change, and
rule 3 that the true shape is listed. `decode -t 102` reads all of this recording with no mistake.

**Seen:** one section of `5N1, idle high, 103.415 samples per bit`, with 440 words and 15 mistakes:
`02 1f 0f 1f 0f 1f 14 …`. None of the text comes out, and there's no "Fits as well" line. The exit code is 1.

It also happens from 104 to 100, with `--gap 20`, and with other text. Of 3,000 recordings with two nearby
speeds and 30 to 200 words before the change, 46 came out wrong. One with no gaps, going from 111,111 to
115,200 baud, came out upside down.

### 3. A section that begins with a pause is read upside down
    (printf '%d\r\n' $(seq 88); printf 'Now running at a higher speed, and all is well.\r\n') |
      serial-finder make -t 8.681 --change 343=4.34 | serial-finder find

**Right:** `8N1, idle high`, with `31 0d 0a 32 …`, and a second section at sample 29915. There are 16 bits of
pause first, so README.md's warning about unbroken text doesn't apply.

**Seen:** `8N1, idle low`, with `67 79 bd …`, so the first section's 343 bytes are lost. It counts 3 mistakes,
and lists idle high as fitting "as well" with 0. The second section begins early, at 29733, and has 53 words
for 49. The exit code is 1.

It's right with `seq 87` or `seq 89`. It's rare, but I also saw it with hex dumps, and with a change to a
lower speed. Each time, the first section had just under 2,048 edges.

### For the owner to decide
README.md or NOTES.md allows each of these, but they could hurt a user.
- **A banner just after a slowdown is misread, with exit code 0.** With 64 `*` just after a change from 8.681
  to 17.361 samples a bit, half of them come out as `98 86` at the old speed. With 400 of one character,
  nearly all can be lost. README.md only warns of "a word beside a change".
- **A long run of one byte at the start gets a speed of its own, with exit code 0.** 1,100 zero bytes and
  then text, all by `make -t 10 --gap 5`, give 550 words of `8c` at 30 samples a bit, and then a change of
  speed that never happened. The true settings are listed, among dozens.
- **Breaks can turn unbroken text upside down, despite a pause first.** Take twenty lines like `temp=21.5,0`,
  each followed by 13 low bits and one high bit. They're read as idle low, and idle high isn't listed.
  `--idle high` reads them.
- **Some text loses its top bits.** A run of lowercase letters sent as 7N1 is printed as 5N1, with exit code
  0. Cyrillic letters in Windows-1251, sent as 8N1, also came out as 5N1. Once, a kilobyte of Chinese in
  UTF-8 whose second word had a bad stop bit came out as 7N1, with no flag and exit code 0.
- **Another variable's value can stop a VCD.** A string's value (`sIDLE %`) or VHDL's `U` is a bad line, even
  if it isn't the chosen channel's, and though the header may declare a string. Rule 11 says "whatever the
  other channels do".
- **Noise takes more than "a few MB".** `decode -t 2` on a file of random bytes peaked at 11 to 14 MB on four
  cores, and at 17 MB with `STET_CORES=8`.

### What else I tried, and found right
- About 100,000 made-up recordings for `find`, apart from the cases above: logs, NMEA, numbers, Modbus, MIDI,
  UTF-8 and random bytes, with gaps, short or missing pauses, a bad word, uneven highs and lows, repeated
  messages, and changes of speed and shape. One wrong sample opened no section in 28,000 of them. A message
  of a few words can get the wrong speed, as README.md warns.
- 1,000 recordings, most of them damaged, against a decoder of my own. Each was also given as bytes, CSV and
  VCD with other channels, and its `--seconds` output was checked in exact arithmetic at six rates.
- 700 mixtures of text, noise and idle time, from a pipe and from a file on two and four cores.
- Captures at 1.5 to 3,000,000 baud in nanoseconds, with long pauses, and the limits of `--rate` and `--baud`.
- A link, a folder, an empty file, standard input that's partly read, a full or closed output, and output
  that's appended to the input.

## 2027-01-07, second review, of commit 4a28cd9
Four more bugs, all in `find`. The first review's were on clean recordings, and these each need a few bad
words. Every recording has a pause first. The commands are for bash.

### 1. Bad parity before a change of speed isn't flagged, and the exit code is 0
    printf 'kernel init done\r\n%.0s' $(seq 10) |
      serial-finder make -t 10 -s 7E1 --gap 5 --bad-parity 85 --change 100=20 | serial-finder find

**Right:** two sections of 7E1, the line `12910  6f  ! bad parity`, and the exit code 1, by rule 2. That word
is flagged if `--change` is left out. NOTES.md says that a change of shape alone has to save 24 mistakes.

**Seen:** a section of 8N1 opens at the bad word, at the same speed, and saves one mistake. Its 15 words keep
their parity bits, as in `ef ee 65 8d`, and 7E1 isn't listed for it. Nothing is flagged, and the exit code is 0.

It depends on the text. I saw it with the bad word up to 15 words before the change, and with 8O1, where the
extra section was 5N1.

### 2. A burst of bad stop bits passes for a change of speed, and the exit code is 0
    printf '0x80000000 OK 2.4.1 quick fox\r\n%.0s' $(seq 10) |
      serial-finder make -t 10 --gap 20 $(printf -- '--bad-stop %d ' $(seq 221 224)) | serial-finder find

**Right:** one section, with `30  ! bad stop bit` at 66460, 66770, 67080 and 67390, as `decode -t 10` gives.
That's rule 2, and NOTES.md says that "a short burst of bad words stays flagged".

**Seen:** the seven zeros, three of them undamaged, get a section at 23.714 samples a bit, and come out as
`fa fa fa fa fa fa fa`. The true settings aren't listed for it. Nothing is flagged, and the exit code is 0.

Longer bursts can hide as a change of shape at the same speed, with under 24 mistakes saved. Ten or twelve bad
stop bits in a row amid 7E1 text became a section of 8E1, also with the exit code 0.

### 3. After a burst of bad stop bits, the rest of the recording is read as 5N1
    printf 'kernel loading root ready root 0x80000000\r\n%.0s' $(seq 6000) |
      serial-finder make -t 10 --gap 20 $(printf -- '--bad-stop %d ' $(seq 634 640)) | serial-finder find

**Right:** one section of 8N1, with the 258,000 bytes that were sent and seven flags. Nothing changed on the
wire, and seven mistakes are too few for a change of shape.

**Seen:** from the burst at sample 190360 to the end, it's `5N1`, with 502,760 words and 11,972 mistakes:
`18 1e 18 1c 10 1c …`. So 257,366 bytes are lost, and good words are flagged. 8N1 is listed as fitting
"as well", with 7 mistakes, but `find` never goes back to it. The exit code is 1.

Near the start, four bad words are enough: send 60 lines of `error 0x80000000 mount DRAM:` in the same way,
with words 10 to 13 bad. Of 40,000 logs with gaps and one burst of 3 to 12 bad stop bits, 191 lost over 100
bytes to 5N1, and 103 gave the exit code 0, as in bug 2.

### 4. One bad stop bit before a change of speed turns the next section upside down
    printf 'sensor ready, link up\r\n%.0s' $(seq 60) |
      serial-finder make -t 10 --bad-stop 88 --change 100=5 | serial-finder find

**Right:** `8N1, idle high` on both sides, with the change at sample 10170 and one flag, by rule 4. It gives
that with `--idle high`, and reads both sides without the bad word.

**Seen:** the second section opens seven words early, at 9470, as `8N1, idle low`. It has 1,292 words and 6
mistakes, and none of its text comes out. Idle high isn't listed. The exit code is 1.

NOTES.md does warn that unbroken text can come out upside down. But README.md ties that to a missing pause,
and here 88 clean words have already shown the polarity.

### For the owner to decide
README.md or NOTES.md warns of something like each of these, but they could hurt a user.
- **A board that loses power can have its text read upside down, with exit code 0.** The previous review saw
  this with twenty breaks. One drop to low is enough, with unbroken text that begins in certain ways, such as
  with a zero byte. It's rare otherwise. Here idle high isn't listed, and nothing is flagged:

      (printf '\0Booting the board\r\n' | serial-finder make -t 8 | head -c -16; head -c 1000 /dev/zero) |
        serial-finder find

- **A recording that begins inside a word can be wrong to its end.** README.md only says "at first". This 7E1
  text is all read as 8N1, 7E1 isn't listed, and the bad parity at sample 71272 isn't flagged. Short 8N1
  recordings with gaps sometimes came out wholly as 5N1, a few with exit code 0.

      printf 'kernel init done\r\n%.0s' $(seq 40) |
        serial-finder make -t 8 -s 7E1 --gap 5 --bad-parity 600 | tail -c +108 | serial-finder find

- **A burst of noise can cost the clean text before it.** In 6 of 600 tries, text, noise and more text were
  read as one section, upside down or as 5N1. Upside down, the true settings weren't always listed.
- **A change from 7E1 to 7O1 within the first 2,048 edges is read as 8N1, with exit code 0.** Every byte keeps
  its parity bit, and neither true shape is listed.
- **Bytes that all have their top bit set lose it, with exit code 0.** A sensor's 8N1 readings around 160 are
  printed as 7N1, and those around 235 as 5N1. 8N1 is listed.
- **Heavy jitter is slower than README.md's "one to three seconds a megabyte".** With `make -t 8.681 --jitter 20`,
  2.2 MB took 7 s from a file, and 20 s from a pipe.

### What else I tried, and found right
- Several changes of speed in one recording, changes of speed and shape together, changes at the ends of
  `find`'s windows, sections of 15 to 35 words, clocks that drift by up to 10%, and power cycles between pauses.
- Traffic like LIN and SBUS, random bytes in all twelve shapes, 10% jitter across a change, triggered captures
  with `--idle`, and captures in nanoseconds from an analyzer with four to eight samples a bit. Data with very
  few different values, such as a nearly dark DMX frame, can get the wrong speed, as the previous review found.
- 860 long recordings with bad words, spikes, breaks and changes. `find` and `decode` gave the same from a pipe
  as from a file on one, two, three or eight cores.
- About 30,000 captures with runs from one sample to 10^13, with no crash or delay.
- Huge exponents in a CSV's times, `make --margin 0`, `make` appending to its own input, files in /proc,
  and a closed standard input or standard error.
