# Notes

## Open questions about the spec
- **What does a recording look like?** The spec gives no format. It's taken to be raw samples, one
  bit each, with the earliest in the lowest bit of each byte, and no header.
- **Which word shapes are there?** Five to eight data bits, since the results are bytes, with no,
  even or odd parity. A second stop bit looks just like idle time, so it isn't a setting.
- **What is a word's position?** The first sample of its start bit, counted from 0.

## Rules that must always hold
1. Given the true settings, a clean recording decodes to exactly the bytes that I sent.
2. A word with a bad stop bit or parity is always flagged, with its exact sample position.
3. Settings that explain my signal equally well are all listed, so the true ones are never hidden.
4. When the device changes speed, I get the bytes from both sides of the change.
5. However long my recording is, it takes the same memory.
6. No recording crashes the command or hangs it, whatever is in it.
