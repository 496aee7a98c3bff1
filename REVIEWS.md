# Reviews

## 2027-01-06, at d1e4a50
One bug was found. Inputs are `printf` formats, piped into the built program.

### What I tried
- About 320,000 damaged copies of a capture of three meters and two repeats, with and without the
  reader's side: each byte changed, a byte added at each place, and each stretch lost. No one-byte
  damage gave a wrong reading, put a reading under another meter, or lost one without a report.
- Every 7-bit check character before a readout, a request, filler, a repeat and the capture's end.
  One readout inside another, empty blocks and values, and units and dates with slashes.
- Odd `--pick` names and options. Odd file names, links, a folder, a FIFO, the same file twice,
  20,000 files, closed and full streams, and the program's own output as its input.
- 1.5 million messages (68 MB), a third of them refused, took under 3 s in each layout.

### Bug: one damaged digit loses a perfect repeat, if a slash comes later in that reading

    /LGZ4ZMD\r\n\0020.3.1(5\0200*imp/KVARH)\r\n!\r\n\003\023\025\0020.3.1(500*imp/KVARH)\r\n!\r\n\003\023

One bit of the first block is flipped, so a `0` arrives as 0x10. The reader sends NAK, and the block
comes again, intact.

- **Right:** message 1 is refused, and message 2 is shown from `/LGZ4ZMD`, with `0.3.1`, `500` and
  `imp/KVARH`. That's the ticket's main case. The capture has only one meter, so README.md's
  exception for "another meter's line" doesn't apply. Nor does the limit in NOTES.md for a unit
  "that lost a parenthesis", since both are there.
- **Got:** no table. The NAK is reported as stray, and then `message 2 at byte 39: refused: no
  identification line`. The exit code is 1 either way. With `1` in place of `\020`, it's shown.
- The same happens with a NUL, which is how a serial port may deliver a parity error, and with the
  date `0.9.2(06/JAN 27)`. The common `(500*imp/kWh)` survives any one byte other than STX or ETX,
  but not two, as in `(5\0000*imp/kWh\000`.

### For the owner to decide
README.md or NOTES.md names each of these gaps. I saw each one, and they could hurt a user.

1. **A repeat can be shown under the wrong meter, in more cases than NOTES.md lists.** Here `/LGZ4`
   is cut off, and `/ISK5MT174` loses just its LF and STX. Its request and its whole name are in the
   capture, yet its 7 kWh is shown `from /LGZ4`. The exit code is 1, but nothing casts doubt on the
   table. An unprintable byte in the second name, with its STX lost, does the same. The ticket asks
   for this and rule 5 forbids it, so it belongs with the open question in NOTES.md.

       /LGZ4\r\n\0021.8.0(00/?!\r\n/ISK5MT174\r1.8.0(7*kWh)\r\n!\r\n\003S\025\0021.8.0(7*kWh)\r\n!\r\n\003S

2. **The name is never checked.** A damaged name is shown as it arrived, with exit code 0. So are
   one meter's readings under another's name, if the capture lost everything from the first one's
   line to the second one's STX.
3. **A perfect repeat is refused after some one-byte damage:** the earlier block lost its STX, ETX
   or check character, or gained an STX or ETX, or `(500*imp/KVARH)` lost a parenthesis. The
   technician has to go back to the meter, though the readings are in the capture.
4. **A slash and three letters in a name cut it short.** `/ELS5A1500/DLMS 4.2` is shown as
   `/DLMS 4.2`, with exit code 1.
5. **Some undamaged captures fail.** A 7E1 line that was captured as 8N1 gives `no readout found`,
   with no hint about parity. A reader's sign-off (`\001B0\003q`) makes the exit code 1.
6. **A good readout can be refused because of its neighbor:** one with no `!` if the next message
   lost its start, and one from `/abc5` after a cut inside parentheses. Both are reported.
7. **A value such as `=1+1` goes into the CSV as it is,** so a spreadsheet may run it as a formula.
