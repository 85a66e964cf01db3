# Reviews

## 2027-01-07, of commit 7b119cf
Three bugs, all in `find`, on clean recordings with a pause first and one change of speed. The commands are
for bash.

### 1. UTF-8 loses its top bits before a change of speed, with exit code 0
    (printf '温度传感器初始化完成%.0s' $(seq 13)
     printf '温度Now running at a lower speed, and all is well.\r\n') |
      serial-finder make -t 8.681 --change 396=17.361 | serial-finder find

**Right:** a first section of 8N1, with `e6 b8 a9 e5 …`. Rule 8 says that clean UTF-8, sent as 8N1 after a
pause, is never stripped of its top bits.

**Seen:** `7N1, idle high`, with `66 38 29 65 …`. All 396 bytes are wrong, nothing is flagged, and the exit
code is 0. 8N1 is only listed as fitting as well.

It's right with 390 or 420 bytes before the change, and wrong with 393 or 396. Random Chinese text failed
at 399 bytes, with and without gaps or a pause at the change, and in later sections too.

### 2. A 4% change of speed turns a whole recording into 5N1
    (printf 'Booting the board, please wait.\r\n'
     printf 'Now running at a lower speed, and all is well.\r\n%.0s' 1 2 3 4) |
      serial-finder make -t 100 --gap 5 --change 33=104 | serial-finder find

**Right:** the 225 bytes that were sent, as 8N1. Rule 4 promises the bytes from both sides of a change, and
rule 3 that the true shape is listed. `decode -t 102` reads all of this recording with no mistake.

**Seen:** one section of `5N1, idle high, 103.415 samples per bit`, with 440 words and 15 mistakes:
`02 1f 0f 1f 0f 1f 14 …`. None of the text comes out, and there's no "Fits as well" line. The exit code is 1.

It also happens from 104 to 100, with `--gap 20`, and with other text. Of 3,000 recordings with two nearby
speeds and 30 to 200 words before the change, 46 came out wrong. One with no gaps, going from 111,111 to
115,200 baud, came out upside down.

### 3. A section that begins with a pause is read upside down
    (printf '%d\r\n' $(seq 88); printf 'Now running at a higher speed, and all is well.\r\n') |
      serial-finder make -t 8.681 --change 343=4.34 | serial-finder find

**Right:** `8N1, idle high`, with `31 0d 0a 32 …`, and a second section at sample 29915. There are 16 bits of
pause first, so README.md's warning about unbroken text doesn't apply.

**Seen:** `8N1, idle low`, with `67 79 bd …`, so the first section's 343 bytes are lost. It counts 3 mistakes,
and lists idle high as fitting "as well" with 0. The second section begins early, at 29733, and has 53 words
for 49. The exit code is 1.

It's right with `seq 87` or `seq 89`. It's rare, but I also saw it with hex dumps, and with a change to a
lower speed. Each time, the first section had just under 2,048 edges.

### For the owner to decide
README.md or NOTES.md allows each of these, but they could hurt a user.
- **A banner just after a slowdown is misread, with exit code 0.** With 64 `*` just after a change from 8.681
  to 17.361 samples a bit, half of them come out as `98 86` at the old speed. With 400 of one character,
  nearly all can be lost. README.md only warns of "a word beside a change".
- **A long run of one byte at the start gets a speed of its own, with exit code 0.** 1,100 zero bytes and
  then text, all by `make -t 10 --gap 5`, give 550 words of `8c` at 30 samples a bit, and then a change of
  speed that never happened. The true settings are listed, among dozens.
- **Breaks can turn unbroken text upside down, despite a pause first.** Take twenty lines like `temp=21.5,0`,
  each followed by 13 low bits and one high bit. They're read as idle low, and idle high isn't listed.
  `--idle high` reads them.
- **Some text loses its top bits.** A run of lowercase letters sent as 7N1 is printed as 5N1, with exit code
  0. Cyrillic letters in Windows-1251, sent as 8N1, also came out as 5N1. Once, a kilobyte of Chinese in
  UTF-8 whose second word had a bad stop bit came out as 7N1, with no flag and exit code 0.
- **Another variable's value can stop a VCD.** A string's value (`sIDLE %`) or VHDL's `U` is a bad line, even
  if it isn't the chosen channel's, and though the header may declare a string. Rule 11 says "whatever the
  other channels do".
- **Noise takes more than "a few MB".** `decode -t 2` on a file of random bytes peaked at 11 to 14 MB on four
  cores, and at 17 MB with `STET_CORES=8`.

### What else I tried, and found right
- About 100,000 made-up recordings for `find`, apart from the cases above: logs, NMEA, numbers, Modbus, MIDI,
  UTF-8 and random bytes, with gaps, short or missing pauses, a bad word, uneven highs and lows, repeated
  messages, and changes of speed and shape. One wrong sample opened no section in 28,000 of them. A message
  of a few words can get the wrong speed, as README.md warns.
- 1,000 recordings, most of them damaged, against a decoder of my own. Each was also given as bytes, CSV and
  VCD with other channels, and its `--seconds` output was checked in exact arithmetic at six rates.
- 700 mixtures of text, noise and idle time, from a pipe and from a file on two and four cores.
- Captures at 1.5 to 3,000,000 baud in nanoseconds, with long pauses, and the limits of `--rate` and `--baud`.
- A link, a folder, an empty file, standard input that's partly read, a full or closed output, and output
  that's appended to the input.
