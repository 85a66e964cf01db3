# Notes

## Open questions about the spec
None.

## Rules that must always hold
1. Given the true settings, a clean recording decodes to exactly the bytes that I sent.
2. A word with a bad stop bit or parity is always flagged, with its exact sample position.
3. Settings that explain my signal equally well are all listed, and a clean recording's true shape and
   polarity are always among them.
4. When the device changes speed, I get the bytes from both sides of the change. The one exception is a
   change that's brief enough to pass for a burst of bad words, as README.md says.
5. However long my recording is, it takes the same memory.
6. No recording crashes the command or hangs it, whatever is in it.
7. I get the same output from a file as from a pipe, on any number of cores.
8. Clean UTF-8 text, sent as 8N1 after a pause, is never stripped of its top bits.
9. One wrong sample amid steady text never makes `find` report a change of settings.
10. A word at sample 0 is always flagged, and a clean recording with a pause first isn't misread for
    the sake of one.
11. A capture gives exactly the output and exit code that its channel's samples would give as packed
    bits at the same rate, whatever the other channels do.
12. No capture crashes or hangs the command, or takes more memory for being longer.
13. With or without `--seconds`, I get the same bytes, the same settings and the same exit code, once it
    has a rate.
14. A time is never more than half a microsecond from its sample's, however long the recording is.
15. Once `find` has the true settings, up to twelve bad stop bits or parities amid steady text are each
    flagged, and open no section.

## Other rules
- A word's position is the first sample of its start bit, counted from 0.
- A word has five to eight data bits, with no, even or odd parity. A second stop bit looks just like
  idle time, so it isn't a setting.
- A word is flagged if it's bad under the settings that are printed. A 7E1 word with bad parity is a
  good 8N1 word, so it goes unflagged unless `find` takes the stricter shape, on the evidence below.
- "Equally well" means no more mistakes, over the whole section, than the chosen settings made. A
  mistake is a bad stop bit, bad parity, a stray edge or a glitch. A rival that falls 64 mistakes
  behind is dropped for the rest of its section.
- The speeds that are tried are those that the run lengths suggest. Every shape and polarity is also
  tried at the chosen speed, unless it finishes no word in the edges that the choice was made from, or
  does as well there at a speed within 2%. So one shape can be listed at two close speeds, and at any
  other speed, one that only just fits can be missed.
- If the first sample isn't idle, a word begins at sample 0. It's flagged "no start edge", before any
  other flag. That isn't a mistake, but the exit code is 1. If the wire stays at its first level
  through the middle of that word's stop bit, or to the end, the device was off and no word begins.
- A word is flagged "bad timing" if it has an edge that's more than a quarter of a bit and half a
  sample from a bit's beginning, or two edges at one. A start bit that ends before its middle is a
  "glitch", and a word that the recording ends in is "cut short". Neither has a value.
- `--raw` writes a flagged word's byte too.
- Settings are chosen from up to a section's first 2,048 edges, and the next 96 help to show whether it
  ends among those. The fewest mistakes win. A tie goes to the previous section's shape and polarity, or
  at first to 8N1 and the level of the opening pause.
- A shape with fewer data bits wins instead if it reads the same words, passes on ten or more
  different values, and fails on at most one more word in ten, or one in thirty if it has no parity.
  Each value that never passes raises the ten by two, and a lone failure of one that also passes raises
  it by one. The previous section's shape needs no such variety.
- If the bytes that 8N1 reads from those edges are valid UTF-8, and not all ASCII, no shape with fewer
  data bits takes its place, not even the previous section's. A character that's cut off at either
  end is ignored. Beside a change, or in a longer section, so is a word or a sixteenth of the words at
  each end, if eight bytes outside ASCII are left. 8N1 still loses if it fails on over one more word
  in ten.
- 7-bit text that happens to be valid UTF-8 is printed as 8N1, by rule 8, and its own shape is listed.
- A longer shape wins too if the one with the fewest mistakes only cuts its words in two, and it fails
  on at most one more word in ten. That doesn't unseat the previous section's shape.
- A shape that only cuts words in two is never a reason to read both sides of a change as one section.
  A change of a few percent may still be read as one, at a speed in between.
- The expected polarity wins too if it fails on at most one more word in ten, and the wire never
  pauses at its other level.
- From 60 words up, a shape with parity or the expected polarity may fail on twelve more words than the
  best, where one in ten would be fewer.
- Two sections with the expected polarity win over one that reads both upside down.
- Only mistakes lead to a new section. A change of speed has to save four, and a change of shape or
  polarity alone 24, so a short burst of bad words stays flagged. A drifting clock gives a new section
  every few percent, and may get some "bad timing" flags before each.
- If the same settings hold before and after a stretch, and read it with nothing worse than twelve bad
  stop bits or parities, it's no new section, even if the speed really changed. A word with both counts
  twice. To hold, they have to read a few words cleanly that no lower speed could have sent, within
  512 edges.
- Mistakes after a change of speed don't count toward a change of shape or polarity before it.
- The mistakes after a wrong sample don't count toward a change if the same settings would read on
  cleanly from the next word, even though the receiver itself stays out of step.
- Settings are chosen as if a wrong sample weren't there, if there's no other within 24 edges. Its
  word is still read and flagged as `decode` would.
- Noise before the first section is reported as one stretch. Later noise comes out as flagged words,
  though a word of noise that happens to be well formed isn't flagged.
- If a recording doesn't begin with a word's length of pause, `find` may pass over up to ten edges to
  get in step, and says so. If both polarities read the first words, it goes by idling high, unless a
  pause or the words in the first 8,192 edges rule that out.
- `find --idle` chooses and lists only that polarity, in every section. Without it, unbroken text can
  come out upside down, and a change of polarity alone can be missed.
- `find` takes sample 0 as a start if that makes no more mistakes than passing over edges. In a
  recording of under 96 edges, it passes over just one, and says so.
- A short pause looks like a start bit upside down. So a polarity that has the first sample idle wins
  a tie with a word at sample 0, and may fail on one word in ten if no edge is passed over.
- Sample 0 doesn't win a tie between polarities. So triggered, unbroken text with no pause can come
  out upside down, with the true settings listed. `--idle` settles it.
- `find` takes a recording with a single edge for a device that was switched on or off, and says that
  no settings fit.
- A rival in the first section begins at sample 0, and counts from there, if it's flawless that way
  and would be out of step from the section's first edge.
- From a pipe, `find` prints up to 8,192 edges behind its input.
- A file is read up to the size that it had when it was opened, and parts of it may be read twice.
  If it gets shorter meanwhile, that's bad input.
- Bit times go from 2 to a billion samples, in thousandths. `make` takes gaps of up to a million bits.
- `make --bad-stop` sends the stop bit one bit late, so that the next word still begins with an edge.
- A closed output pipe ends the command quietly, with 141.

### Seconds
- With `--seconds`, each position is shown as its sample over the rate, so sample 0 is at time 0 whatever
  a capture's first time was. It's rounded to the nearest microsecond, with halves going up, and has
  six decimals and at least one digit before the point.
- That goes for rows, flags and `find`'s own lines, on standard error too. Bit times stay in samples.
- Above 1,000,000 samples a second, several samples share a time. So by rule 2, the line of a word with
  a bad stop bit or parity has the time in its column, and also ends as in
  `! bad parity (sample 29011458)`. Up to that rate, time × rate rounds to the very sample, so nothing
  is added.
- A time that's wider than the column's 12 characters pushes the rest of its line along.
- For bits and bytes, `--seconds` without `--rate` is a bad option.

### Captures
- A time falls on sample (time − first time) × rate, exactly, and rounded to the nearest with halves
  going up. A level holds from its sample on, and of several at one sample the last wins. The recording
  ends with the sample of the last time, and is empty if there's none.
- A line is bad if it's malformed or over 65,536 bytes long, or if its time goes backward, is beyond
  ±10^10 seconds, or falls past sample 10^15. None of that line counts, and nothing after it is read.
  A line's ending and a byte order mark don't count toward its length.
- A capture's run time follows its size, and not the time that it spans.
- A CSV time's digits below a femtosecond are dropped before it's compared with anything. A tab counts
  as a space. If the first column's name is a time, the header is missing.
- A comma inside double quotes doesn't end a field of a CSV's header. Nor does it in a row, unless that
  gives the row the header's number of fields, since other columns may hold stray quotes.
- A VCD's time scale is 1, 10 or 100 of s, ms, us, ns, ps or fs, and is given once. Its values are the
  standard's: 0, 1, x and z, vectors of those, and reals. A code that wasn't declared is ignored.
- Another variable of a VCD may also hold a string, even an empty one, or u, w, l, h and `-`, alone or in
  a vector, and in either case. If the chosen channel does, the line with its code is bad.
- Only a value of the chosen channel before any time, even `x` or `z`, makes 0 a VCD's first time.
  Another variable's doesn't, by rule 11.
- Two VCD variables with one identifier code are one wire under two names, and count as one channel.
- A VCD channel's value may be written as a vector, as in `b1 !`. A real or a string is never a channel.
  One bit of a bus, declared as `data [3]`, is named `data[3]`, and also answers to `data`.
- A VCD declaration, other than a comment or the like, is malformed if its words pass 65,536 bytes. The
  list of channels leaves out the inner scopes of a path that's over 1,000 bytes. Both are for rule 12.
- If a VCD stops inside a comment, or between a value and its code, the line where that began is bad.
- `--baud` is digits, with any number of decimals. Half a thousandth of a sample rounds up.
