# readout

`readout` is a command for meter technicians. It takes the bytes that you captured from an
electricity meter's IEC 62056-21 data readout, and prints the meter's readings as a table or as CSV.
It verifies each message's check character first, and shows no reading from one that fails. Values
keep their digits exactly as they were sent, and a missing unit is never guessed.

## What a readout consists of
A meter sends this, where STX and ETX are the control bytes 0x02 and 0x03:

    /LGZ4ZMD CR LF                      the meter's line
    STX
    1.8.0(0012.50*kWh) CR LF            the block, which has readings
    1.6.0(02.5*kW)(2701061215) CR LF
    ! CR LF                             and ends with a closing !
    ETX
    v                                   the check character

- The **meter's line** is its identification line, which gives the meter's name.
- The **block** is the data between STX and ETX.
- The **check character** is the exclusive-or of every byte after STX, up to and including ETX.
- A **reading** is an address and then a value in parentheses, with any unit after an asterisk.
- A **register** is a reading with an address, and the readings without one that follow it. These
  are its **parts**, numbered from 1. Above, the register `1.6.0` has two parts.

A **capture** holds the raw bytes of any number of readouts. Each block in it makes one **message**,
along with its meter's line and its check character, and a message is accepted or refused as a
whole.

A capture may also hold what the **reader**, your device, sent to the meter. That's a **request**
(`/?!` or `/?ADDRESS!`) before the meter's line, and an **acknowledgement** (the byte ACK, 0x06, and
three letters or digits) after it. Both are skipped silently, and so is **filler**, which is any
NUL, CR, LF or space between messages or before STX.

## Printing tables
Build the program in this folder. That takes a few minutes, since it runs the proofs and the tests.

    $ stet release -o out/readout

Then save the readout above as a capture, and decode it:

    $ printf '/LGZ4ZMD\r\n\0021.8.0(0012.50*kWh)\r\n1.6.0(02.5*kW)(2701061215)\r\n!\r\n\003v' > a.cap
    $ out/readout a.cap
    a.cap: message 1 at byte 0 from /LGZ4ZMD
    ADDRESS  VALUE       UNIT
    1.8.0    0012.50     kWh
    1.6.0    02.5        kW
             2701061215

A blank cell means that the meter sent nothing there. You can name several files. With no file, or
with `-`, the program reads standard input.

## Printing CSV for a spreadsheet
Two options print CSV in place of the tables, with one header for the whole run. **Import the
columns as text,** so that the spreadsheet leaves the values as they are.

`--csv` prints a row for each value.

    $ out/readout --csv a.cap
    capture,message,meter,address,part,value,unit
    a.cap,1,/LGZ4ZMD,1.8.0,1,0012.50,kWh
    a.cap,1,/LGZ4ZMD,1.6.0,1,02.5,kW
    a.cap,1,/LGZ4ZMD,1.6.0,2,2701061215,

`--pick NAMES` prints a row for each readout instead, with a value and a unit for each name.

    $ out/readout --pick 1.8.0,1.6.0/2 a.cap
    capture,message,meter,1.8.0,1.8.0 unit,1.6.0/2,1.6.0/2 unit
    a.cap,1,/LGZ4ZMD,0012.50,kWh,2701061215,

- Commas separate the names. A name is `ADDRESS` for part 1, or `ADDRESS/N` for part N. Quote them
  for the shell if one has `*` or `&`, and write `--pick=NAMES` if the first starts with a dash.
- A register's address matches as it was sent, or without all up to and including its first colon,
  or without a final `*255`, or without both. So `1.8.0` finds `1-1:1.8.0` and `1-0:1.8.0*255`, but
  not `1.8.0*01`, which is an earlier month's.
- A name is `missing` if no register matches, or the only one has no such part. It's `ambiguous` if
  several match, unless they're duplicates, with the same address, values and units. Either way its
  cells are empty, and a line on standard error says so.

## When a capture is damaged
A message is refused if it was cut off, fails its check, has no meter's line or has a block that
can't be read. It's also refused if it lacks its closing `!`, since it may be half of a readout. A
refused message gives no table and no row. Unexpected bytes between messages are called **stray**.
Refused messages and stray bytes are reported on standard error, with offsets that count from 0, and
decoding goes on. Some damage can't be seen, as [Limits](#limits) explains.

| Exit code | Meaning |
|-|-|
| 0 | Everything was decoded. |
| 1 | A message was refused, there were stray bytes or noise, a capture had no readout, or a picked name was missing or ambiguous. |
| 2 | A file couldn't be read, or the command line was wrong. |
| 3 | The output couldn't be written. |

When several exit codes apply, the highest is used.

### Noise before STX
The speed changes between a meter's line and its STX, so bad bytes are likely there. Any byte there
that's neither filler nor part of a whole acknowledgement is **noise**. Up to four bytes of noise
are allowed, if at most two are letters and none is a slash, STX, ETX or NAK (0x15). The message
then keeps its line, but the noise is reported, so the exit code is 1. Anything more leaves the
block with no line, and it's refused.

### Repeats
When a readout arrives damaged, the reader sends NAK, and the meter sends its block again without
its line. That block is a **repeat**. Repeats are shown, in tables and in CSV, under the line of the
message before them. Each is a message of its own, with the next number, at the byte of its STX, and
has to pass its own check. The earlier message keeps its outcome. If it was refused, that's still
reported and the exit code is still 1. If both were accepted, both are shown, even if they differ.

A repeat follows the earlier message's check character and one NAK, with nothing else between them
but filler, and may be repeated in turn. Any other block with no line is refused. That includes a
capture's first, and one after a message that has no line or was cut off before ETX.

Nor does a repeat follow a refused block that may hold another meter, since either meter may have
sent it. That's a block with a whole request in it, or with a slash that may start a name: at least
two of the next three bytes are letters, and no `)` comes before the next `(` or the line's end. The
meter's own line doesn't count.

## What's proved
The compiler proves that these statements hold for every capture. NOTES.md gives the exact forms of
a meter's line and of a block.

### Which messages are accepted
- Every STX that doesn't directly follow an ETX starts exactly one message, whatever came before it.
- A message is accepted if it has a meter's line, a well-formed block with its closing `!`, ETX and
  the right check character, and is otherwise refused. There's one exception, which is refused: a
  check character of `/` that starts a request or the next meter's line.
- A message with one byte of its block changed is refused, unless a byte after its closing `!`
  became ETX, which costs no reading. If a byte became STX, it's only tested that the rest of the
  block gives no table, and Limits has an exception.
- Nothing that comes before a good readout can lose it, and the noise that's allowed before its STX
  changes neither its readings nor its name. That's proved for a usual name, such as `/LGZ4ZMD`,
  with no second slash, that ends with CR LF. It leaves out a name with a `)`, if the message before
  it was cut off inside parentheses.
- A block is a repeat in just the cases under Repeats, and then has the earlier message's line. A
  block that has a line of its own always keeps it.
- A good repeat gives its own readings, even if the block before it was damaged. That's proved for
  a first repeat, and not for all damage. The repeat can be lost if the earlier message gained or
  lost an STX or ETX, lost its check character, or may now hold another meter.
- A block is never a repeat if the refused block before it holds a whole request.

A good readout or repeat here means an undamaged one with its closing `!`. Those two rules leave out
a check character of `/` that's followed by a letter or `?`.

### What's shown, for repeats too
- An accepted message has one reading for each opening parenthesis, in order. The value and the
  unit are exactly the bytes in those parentheses, split at the first asterisk. With no asterisk,
  there's no unit. The address is the text since the last reading, less leading spaces and line
  ends.
- Without `--csv` or `--pick`, there's one table for each accepted message, in order, and no other.
  Its heading ends with the meter's line. Each reading has a row of its exact bytes, with spaces
  between the address, the value and the unit.
- With `--csv`, there's one row for each of those readings, in order, and no other. It has the
  meter's line, the register's address, the part's number, and the reading's own value and unit.
- With `--pick`, there's one row for each accepted message, in order, and no other. A name's cells
  hold the value and the unit that the message has for it. If the name is missing or ambiguous,
  they're empty.
- CSV has one header, ahead of its rows. A cell is quoted only for a comma or a double quote, and a
  strict CSV reader gets back exactly the cells of each line.

### What's reported
- Each refused message is reported as a problem. So is a capture with no readout, and a picked name
  that's missing or ambiguous.
- No byte is passed over silently, except filler, requests and the NAK before a repeat. Every other
  byte is in an accepted message, or is covered by a reported problem. No byte is in two messages,
  unless the first was cut off before ETX.
- Noise between a message's line and its STX is always reported, as a problem of its own.
- There are no false alarms. If a capture has only accepted messages with no such noise, and those
  silent bytes, only a picked name can be a problem.
- Unless output is lost, standard output has only the tables or the CSV, and each problem is
  reported once on standard error. A capture's exit code is 1 if it has a problem, 2 if it can't be
  read, and otherwise 0. The command exits with the highest of its captures' codes.
- Decoding a capture and making its tables and rows never crashes or loops forever, given enough
  memory.

## What's only tested
Tests check these statements on examples and on generated captures, but they aren't proved.
- A table's columns line up, and the CSV's header has the right title over each column.
- Each problem has the right words, and gives the right reason for a failed check or a malformed
  block. The captures' names, messages' numbers, offsets and counts of bytes are printed correctly.
- The rule for another meter notices a second meter whose line is damaged, and lets a damaged
  reading pass.
- The command line is read correctly, including the names after `--pick`, and the files that it
  names are opened. A wrong option and lost output give their exit codes.
- The time taken and the output grow in step with the size of the capture. CSV has the meter's line
  and the address in every row, so it also grows with their lengths. Each repeat's heading has the
  meter's line again, so the output and the memory grow with that line's length too.

## Limits
### Captures that it can't read
- A meter that never sends the closing `!` can't be read.
- All eight bits of a byte count, and no parity bit is stripped. So a capture of a 7E1 line that was
  made as 8N1 gives only errors.
- It doesn't cover programming mode, speed negotiation or the binary mode. Programming mode's
  commands and the reader's sign-off are reported as stray bytes.
- Each capture is read to its end, into memory, before any of it is printed. So it can't show
  readouts as they arrive on a serial port. Save them to a file first.

### Damage that it can't see
- An exclusive-or misses some damage, such as two digits that are swapped or two zeros that are
  lost. The wrong value is then shown, with exit code 0.
- The check character doesn't cover the meter's line, so a name that's damaged into another name is
  shown as it arrived.
- A lost check character goes unnoticed if the next byte happens to match, unless that's the slash
  of a request or of the next meter's line.

### Readings that can get the wrong meter's name
Nothing in a block names its meter, so this can happen when a meter's line is lost or damaged.
- Acknowledgements are skipped silently, even if they differ. So if a capture loses everything from
  one meter's acknowledgement to the next one's, the second meter's readings get the first one's
  name, **with exit code 0.** The same happens if it loses everything between one meter's line and
  the next one's STX.
- If a meter sends only its line, and so little is left of the next meter's that it passes for
  noise, the second one's readings get the first one's name. The noise is reported.
- If a capture loses everything from inside one meter's block to beyond the next meter's line, the
  two look like one damaged message. A repeat of the second then gets the first one's name.
- A second meter inside a refused block can be missed if no whole request is there too, and its
  repeat then gets the first one's name. That happens if its line lost the slash or two of its three
  letters, became the first meter's line, or looks like part of a reading, as `/ABC5a)` and `/A(C5`
  do. The refused block is still reported, and the exit code is 1.
- A slash and three letters can start a meter's line even inside a name or an address, where the
  standard bans them. So `/ABC5Meter/Rev1` is shown as `/Rev1`, after stray bytes. If one of the
  first bytes after the line `x/ABC(1)` is damaged into STX, and the check happens to match, the
  rest of the block is shown as from `/ABC(1)`. So is a repeat of it, whether or not that check
  matched. All of these exit with 1.
- If a reading is cut off before its `)`, a unit such as `/KVARH` can pass for a meter's line.

### Good readings that can be refused
- An intact message whose check character is a slash is refused if the next message lost its slash.
- `/kWh` after `C.3(500*imp` could be a unit or a meter. So after a message that was cut off inside
  parentheses, a meter called `/abc5`, `/ABC:1` or `/ABC5a)` is refused, though the standard allows
  the last two.
- A repeat is refused if damage added an STX or ETX to the earlier block, took one away, or took its
  check character, unless what precedes the NAK still reads as a whole message with a meter's line.
- A repeat is refused if a reading in the refused block before it looks like another meter. That
  happens if damage parts a slash from its `)`, as in `(500*imp/kWh5`, or if an address has or gains
  such a slash, as in `x/ABC(1)`.

### Values and CSV
- Two values in one pair of parentheses aren't told apart, so `9.4(090.1*C&080.1*C)` is shown as
  `090.1` with the unit `C&080.1*C`.
- A spreadsheet may drop a value's zeros or take it for a formula, unless you import the columns as
  text. Nothing is added to a cell to prevent that.
- A name for `--pick` can't hold a comma, and its ADDRESS can't hold a slash. `--csv` shows such
  registers.
