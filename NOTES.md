# Notes

## Rules that must always hold
1. Given the true settings, a clean recording decodes to exactly the bytes that I sent.
2. A word with a bad stop bit or parity is always flagged, with its exact sample position.
3. Settings that explain my signal equally well are all listed, and a clean recording's true shape and
   polarity are always among them.
4. When the device changes speed, I get the bytes from both sides of the change. The one exception is a
   change that's brief enough to pass for a burst of bad words, as README.md says.
5. However long my recording is, it takes the same memory.
6. No recording crashes the command or hangs it, whatever is in it.
7. I get the same output from a file as from a pipe, on any number of cores.
8. Clean UTF-8 text, sent as 8N1 after a pause, is never stripped of its top bits.
9. One wrong sample amid steady text never makes `find` report a change of settings.
10. A word at sample 0 is always flagged, and a clean recording with a pause first isn't misread for
    the sake of one.
11. A capture gives exactly the output and exit code that its channel's samples would give as packed
    bits at the same rate, whatever the other channels do.
12. No capture crashes or hangs the command, or takes more memory for being longer.
13. With or without `--seconds`, I get the same bytes, the same settings and the same exit code, once it
    has a rate.
14. A time is never more than half a microsecond from its sample's, however long the recording is.
15. Once `find` has the true settings, up to twelve bad stop bits or parities amid steady text are each
    flagged, and open no section.

## Other rules
SPEC.md and README.md give the rest.

### Words and flags
- A second stop bit looks just like idle time, so it isn't a setting.
- A word is flagged if it's bad under the settings that are printed. A 7E1 word with bad parity is a
  good 8N1 word, so it goes unflagged unless `find` takes the stricter shape, on the evidence below.
- A word is flagged "bad timing" if it has an edge that's more than a quarter of a bit and half a
  sample from a bit's beginning, or two edges at one. A start bit that ends before its middle is a
  "glitch", and a word that the recording ends in is "cut short". Neither has a value.
- A mistake is a bad stop bit, bad parity, a stray edge or a glitch.
- `--raw` writes a flagged word's byte too.

### The beginning
- If the first sample isn't idle, a word begins at sample 0, and "no start edge" is its first flag. That
  isn't a mistake, but the exit code is 1. If the wire stays at its first level through the middle of that
  word's stop bit, or to the end, the device was off and no word begins. `find` takes a recording with a
  single edge for a device that was switched on or off, and says that no settings fit.
- Without a word's length of pause first, `find` takes sample 0 as a start if that makes no more mistakes
  than passing over edges. Otherwise it may pass over up to ten to get in step, or just one in a recording
  of under 96 edges, and says so. A rival still begins at sample 0, and counts from there, if it's flawless
  that way and would be out of step from the first section's first edge.
- Noise before the first section is reported as one stretch. Later noise comes out as flagged words,
  though a word of noise that happens to be well formed isn't flagged.

### Choosing settings
- Settings are chosen from up to a section's first 2,048 edges, and the next 96 help to show whether it
  ends among those. The fewest mistakes win. A tie goes to the expected shape and polarity. Those are the
  previous section's, or at first 8N1 and the level of the opening pause.
- A shape with fewer data bits wins instead if it reads the same words, passes on ten or more
  different values, and fails on at most one more word in ten, or one in thirty if it has no parity.
  Each value that never passes raises the ten by two, and a lone failure of one that also passes raises
  it by one. The previous section's shape needs no such variety.
- If the bytes that 8N1 reads from those edges are valid UTF-8, and not all ASCII, no shape with fewer
  data bits takes its place, not even the previous section's. So 7-bit text that happens to be valid UTF-8
  is printed as 8N1, and its own shape is listed. A character that's cut off at either end is ignored.
  Beside a change, or in a longer section, so is a word or a sixteenth of the words at each end, if eight
  bytes outside ASCII are left. 8N1 still loses if it fails on over one more word in ten.
- If the shape with the fewest mistakes only cuts a longer one's words in two, the longer one wins, so long
  as it fails on at most one more word in ten. That doesn't unseat the previous section's shape. Nor is such
  a short shape ever a reason to read both sides of a change as one section.
- The expected polarity wins too if it fails on at most one more word in ten, and the wire never pauses at
  its other level. Two sections with that polarity win over one that reads both upside down. Without
  `--idle`, a change of polarity alone can be missed.
- If both polarities read the first words, `find` goes by idling high, unless a pause or the words in the
  first 8,192 edges rule that out. A word at sample 0 doesn't win that tie, since a short pause looks like a
  start bit upside down. The polarity that has the first sample idle wins a tie with such a word, and may
  fail on one word in ten if no edge is passed over. So triggered, unbroken text can come out upside down,
  with the true settings listed.

### "Fits as well"
- "Equally well" means no more mistakes, over the whole section, than the chosen settings made. A rival
  that falls 64 mistakes behind is dropped for the rest of its section.
- The speeds that are tried are those that the run lengths suggest. Every shape and polarity is also
  tried at the chosen speed, unless it finishes no word in the edges that the choice was made from, or
  does as well there at a speed within 2%. So one shape can be listed at two close speeds, and at any
  other speed, one that only just fits can be missed.

### Changes
- Only mistakes lead to a new section. A change of speed has to save four, and a change of shape or
  polarity alone 24, not counting the mistakes after a later change of speed.
- A change of a few percent may be read as one section, at a speed in between. A drifting clock gives a new
  section every few percent, and may get some "bad timing" flags before each.
- In a burst of up to twelve, a word with both a bad stop bit and bad parity counts twice. To hold before and
  after it, settings have to read a few words cleanly that no lower speed could have sent, within 512 edges.
  From 60 words up, a shape with parity or the expected polarity may fail on twelve more words than the
  best, where one in ten would be fewer.
- Settings are chosen as if a wrong sample weren't there, if there's no other within 24 edges. Its word is
  still read and flagged as `decode` would. The mistakes after a wrong sample don't count toward a change if
  the same settings would read on cleanly from the next word, though the receiver itself stays out of step.

### Input, output and options
- From a pipe, `find` prints up to 8,192 edges behind its input.
- Parts of a file may be read twice.
- A closed output pipe ends the command quietly, with 141.
- Bit times go from 2 to a billion samples, in thousandths. `--baud` is digits, with any number of decimals,
  and half a thousandth of a sample rounds up.
- `make` takes gaps of up to a million bits. Its `--bad-stop` sends the stop bit one bit late, so that the
  next word still begins with an edge.
- A time has six decimals, and at least one digit before the point. One that's wider than the column's 12
  characters pushes the rest of its line along.

### Captures
- A capture with no times is an empty recording.
- A line's ending and a byte order mark don't count toward its length. Nothing after a bad line is read.
- A CSV time's digits below a femtosecond are dropped before it's compared with anything. A tab counts
  as a space. If the first column's name is a time, the header is missing.
- A comma inside double quotes doesn't end a field of a CSV's header. Nor does it in a row, unless that
  gives the row the header's number of fields, since other columns may hold stray quotes.
- A VCD's time scale is 1, 10 or 100 of s, ms, us, ns, ps or fs, and is given once. Its values are the
  standard's: 0, 1, x and z, vectors of those, and reals. A code that wasn't declared is ignored.
- Another variable's string may be empty, and its VHDL values may be in a vector, and in either case. If the
  chosen channel has a string or such a value, the line with its code is bad.
- Before any time, even an `x` or `z` of the chosen channel makes 0 a VCD's first time. Another variable's
  value doesn't, by rule 11.
- Two VCD variables with one identifier code are one wire under two names, and count as one channel.
- A VCD channel's value may be written as a vector, as in `b1 !`. A real or a string is never a channel.
  One bit of a bus, declared as `data [3]`, is named `data[3]`, and also answers to `data`.
- A VCD declaration, other than a comment or the like, is malformed if its words pass 65,536 bytes. The
  list of channels leaves out the inner scopes of a path that's over 1,000 bytes. Both are for rule 12.
- If a VCD stops inside a comment, or between a value and its code, the line where that began is bad.
