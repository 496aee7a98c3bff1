# Reviews

## 2027-01-06, at d1e4a50
One bug was found. Inputs are `printf` formats, piped into the built program.

### What I tried
- About 320,000 damaged copies of a capture of three meters and two repeats, with and without the
  reader's side: each byte changed, a byte added at each place, and each stretch lost. No one-byte
  damage gave a wrong reading, put a reading under another meter, or lost one without a report.
- Every 7-bit check character before a readout, a request, filler, a repeat and the capture's end.
  One readout inside another, empty blocks and values, and units and dates with slashes.
- Odd `--pick` names and options. Odd file names, links, a folder, a FIFO, the same file twice,
  20,000 files, closed and full streams, and the program's own output as its input.
- 1.5 million messages (68 MB), a third of them refused, took under 3 s in each layout.

### Bug: one damaged digit loses a perfect repeat, if a slash comes later in that reading

    /LGZ4ZMD\r\n\0020.3.1(5\0200*imp/KVARH)\r\n!\r\n\003\023\025\0020.3.1(500*imp/KVARH)\r\n!\r\n\003\023

One bit of the first block is flipped, so a `0` arrives as 0x10. The reader sends NAK, and the block
comes again, intact.

- **Right:** message 1 is refused, and message 2 is shown from `/LGZ4ZMD`, with `0.3.1`, `500` and
  `imp/KVARH`. That's the ticket's main case. The capture has only one meter, so README.md's
  exception for "another meter's line" doesn't apply. Nor does the limit in NOTES.md for a unit
  "that lost a parenthesis", since both are there.
- **Got:** no table. The NAK is reported as stray, and then `message 2 at byte 39: refused: no
  identification line`. The exit code is 1 either way. With `1` in place of `\020`, it's shown.
- The same happens with a NUL, which is how a serial port may deliver a parity error, and with the
  date `0.9.2(06/JAN 27)`. The common `(500*imp/kWh)` survives any one byte other than STX or ETX,
  but not two, as in `(5\0000*imp/kWh\000`.

### For the owner to decide
README.md or NOTES.md names each of these gaps. I saw each one, and they could hurt a user.

1. **A repeat can be shown under the wrong meter, in more cases than NOTES.md lists.** Here `/LGZ4`
   is cut off, and `/ISK5MT174` loses just its LF and STX. Its request and its whole name are in the
   capture, yet its 7 kWh is shown `from /LGZ4`. The exit code is 1, but nothing casts doubt on the
   table. An unprintable byte in the second name, with its STX lost, does the same. The ticket asks
   for this and rule 5 forbids it, so it belongs with the open question in NOTES.md.

       /LGZ4\r\n\0021.8.0(00/?!\r\n/ISK5MT174\r1.8.0(7*kWh)\r\n!\r\n\003S\025\0021.8.0(7*kWh)\r\n!\r\n\003S

2. **The name is never checked.** A damaged name is shown as it arrived, with exit code 0. So are
   one meter's readings under another's name, if the capture lost everything from the first one's
   line to the second one's STX.
3. **A perfect repeat is refused after some one-byte damage:** the earlier block lost its STX, ETX
   or check character, or gained an STX or ETX, or `(500*imp/KVARH)` lost a parenthesis. The
   technician has to go back to the meter, though the readings are in the capture.
4. **A slash and three letters in a name cut it short.** `/ELS5A1500/DLMS 4.2` is shown as
   `/DLMS 4.2`, with exit code 1.
5. **Some undamaged captures fail.** A 7E1 line that was captured as 8N1 gives `no readout found`,
   with no hint about parity. A reader's sign-off (`\001B0\003q`) makes the exit code 1.
6. **A good readout can be refused because of its neighbor:** one with no `!` if the next message
   lost its start, and one from `/abc5` after a cut inside parentheses. Both are reported.
7. **A value such as `=1+1` goes into the CSV as it is,** so a spreadsheet may run it as a formula.

## 2027-01-06, at bcd3782
No new bug was found. The one above is still there, and it's wider than that review says. Inputs are
`printf` formats, as above.

### What I tried
- 200,000 random captures, against the build from before repeats (6ed688c). The rows and reports
  differed only where a NAK lay between a check character and an STX, and no earlier row was lost.
- `--csv` and `--pick` on 20,000 readouts with look-alike addresses, against a model written from
  NOTES.md. They agreed on every cell.
- Readouts in six makers' styles: 129,000 with one byte changed before a repeat (leaving out STX and
  ETX, as gap 3 has those), 36,000 cut off before another meter's, and 150,000 with two bursts of
  damage. No cut lost the next meter's readout or its repeat. The bursts showed gaps 2, 8 and 9.
- Slow and non-blocking pipes, both streams in one file, a stop and a resume, a pseudo-terminal, a
  reset socket, `/dev/stdin`, `<(...)`, `-` twice, and `..` after a link.
- Offsets past 4 GiB, a register of a million parts, 100 MB of noise, and long runs of one pattern.
  100 MB of readouts took 1 s and 1 GB as `--csv`, and 5 s with 300 picked names.

### The bug above also loses a repeat that has no slash in it

    /ISK5MT174\r\n\002C.1.6/FDF5)\r\n!\r\n\003\026\025\002C.1.6(FDF5)\r\n!\r\n\003\026

The `(` of the first block arrives as `/`. The reader sends NAK, and the block comes again, intact.

- **Right:** message 1 is refused, and message 2 is shown from `/ISK5MT174`, with `C.1.6` and
  `FDF5`, as the ticket asks. There's only one meter, and it sent no slash in any reading.
- **Got:** no table. The NAK is reported as stray, and then `message 2 at byte 32: refused: no
  identification line`. With `.` in place of that slash, it's shown. `0.2.2(ABB12345)` is lost in
  the same way. It's rare: these were the only two of the 129,000 changes that lost a repeat.

### For the owner to decide
README.md or NOTES.md names each of these gaps, and the list above doesn't have them. I saw each.

8. **Half a readout can be shown as whole, with exit code 0.** Here one flipped bit turns the `C` of
   `C.1.0` into ETX, and the `.` after it happens to be the right check character. The capture ends
   there, as it would if the reader stopped listening. The table has only `F.F`, and nothing says
   that the closing `!` never came.

       /LGZ4ZMD\r\n\002F.F(05)\r\n\003.

9. **Two lost zeros give a wrong value, with exit code 0.** Any two equal bytes cancel in the check,
   so `1005.0` is shown here as `15.0`. Even if a repeat follows with the right value, both are
   shown, and nothing says that they differ. The ticket asks for that.

       /LGZ4ZMD\r\n\0021.8.0(15.0*kWh)\r\n!\r\n\003~

10. **One bad byte between a meter's line and STX loses a perfect readout, and all its repeats.**
    That's where the speed changes, so noise is likely there. A damaged acknowledgement does the
    same, and so does one that's echoed. It's reported as `no identification line`.

        /LGZ4ZMD\r\n\006040\r\n\177\0021.8.0(7*kWh)\r\n!\r\n\003S

11. **Reading a serial port directly gives no table.** Nothing is printed until the input ends, and
    Ctrl-C or a read error drops the good readouts that had arrived. A pseudo-terminal that hung up
    gave only `the system reported an error`, with exit code 2.
12. **Two values in one pair of parentheses make a false unit.** `9.4(090.1*C&080.1*C)` is shown as
    `090.1` with the unit `C&080.1*C`, and the exit code is 0.
