# readout

Decodes captured IEC 62056-21 data readouts into tables of registers, after verifying each
message's check character. It doesn't cover programming mode, speed negotiation or the binary mode.

Build it with `stet release -o out/readout`. Then run `out/readout FILE...`, where each FILE holds
the raw 7-bit bytes of any number of readouts. With no FILE, or with `-`, it reads standard input.

    $ printf '/LGZ4ZMD\r\n\0021.8.0(0012.50*kWh)\r\n1.6.0(02.5*kW)(2701061215)\r\n!\r\n\003\166' | out/readout
    standard input: message 1 at byte 0 from /LGZ4ZMD
    ADDRESS  VALUE       UNIT
    1.8.0    0012.50     kWh
    1.6.0    02.5        kW
             2701061215

A blank cell means that the meter sent nothing there, so a register's later values have no address.
Refused messages and stray bytes are reported on standard error, with offsets that count from 0, and
decoding goes on. Each capture is read to its end, into memory, before anything is printed.

| Exit code | Meaning |
|-|-|
| 0 | Everything was decoded. |
| 1 | A message was refused, there were stray bytes, or a capture had no readout. |
| 2 | A file couldn't be read, or the command line was wrong. |
| 3 | The output couldn't be written. |

## What's proved
For every capture, with the forms of lines, readings and requests that NOTES.md gives:
- Every STX that doesn't directly follow an ETX starts exactly one message, whatever came before it.
- A message is accepted if it has an identification line, a well-formed block, ETX and the right
  check character, and is otherwise refused. A slash that starts a request or the next block's
  identification line doesn't count as a check character. A block with no closing `!` is also
  refused if the rest of a block follows it, since its ETX may be a damaged byte.
- A message with one byte of its block changed is refused, even if that byte now looks like STX or
  ETX. The one exception is an ETX after the last reading, which costs no reading. That the bytes
  after a false STX give no table of their own is only tested, and NOTES.md has an exception.
- Nothing that comes before a good readout can lose it, if it has a line of the usual form with no
  other slash, then CR LF, then a block with its `!`. That leaves out a name with a `)` right after
  a cut inside parentheses, and a check character of `/` that's followed by a letter or `?`.
- An accepted message has one reading for each opening parenthesis, in order. The value and the
  unit are exactly the bytes in those parentheses, split at the first asterisk. With no asterisk,
  there's no unit. The address is all that precedes them since the last reading, less leading
  separators.
- There's one table for each accepted message, in order, and no other. Its heading ends with the
  whole identification line that precedes the block, and each reading has a line of its exact
  bytes, with spaces between the address, the value and the unit.
- Every byte is in an accepted message, is filler or part of a request, or is covered by a reported
  problem. No byte is in two messages, unless the first was cut off before ETX.
- Each refused message is a problem, and so is a capture with no readout. A capture of accepted
  messages, filler and requests has none.
- Unless output is lost, a capture's tables are all that's printed for it on standard output, and
  each problem is reported once on standard error. Its exit code is 1 if it has a problem, 2 if it
  can't be read, and otherwise 0. The command exits with the highest of its captures' codes.
- Decoding a capture and wording the results never crashes or loops forever, given enough memory.

## What's only tested
- That the columns line up.
- The words of each problem, the reason given for a failed check or a malformed block, and the
  numbers and offsets that are printed.
- Reading the command line, opening the files that it names, and the exit codes for a wrong option
  and for lost output.
- That the time taken and the output grow in step with the size of the capture.

## What can't be caught
An exclusive-or misses some damage, such as two digits that are swapped, and it doesn't cover the
identification line. So a name that's damaged into another name is shown as it arrived. A lost check
character goes unnoticed if the next byte happens to match, apart from the slashes above. NOTES.md
ends with the limits: the captures that can be read in two ways, and which way is taken.
