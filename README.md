# readout

Decodes captured IEC 62056-21 data readouts into tables of registers, after verifying each
message's check character. It doesn't cover programming mode, speed negotiation or the binary mode.

Build it with `stet release -o out/readout`. Then run `out/readout FILE...`, where each FILE holds
the raw 7-bit bytes of any number of readouts. With no FILE, or with `-`, it reads standard input.

    $ printf '/LGZ4ZMD\r\n\0021.8.0(0012.50*kWh)\r\n1.6.0(02.5*kW)(2701061215)\r\n!\r\n\003\166' | out/readout
    standard input: message 1 at byte 0 from /LGZ4ZMD
    ADDRESS  VALUE       UNIT
    1.8.0    0012.50     kWh
    1.6.0    02.5        kW
             2701061215

A blank cell means that the meter sent nothing there, so a register's later values have no address.
Refused messages and stray bytes are reported on standard error, with offsets that count from 0, and
decoding goes on. Each capture is read to its end, into memory, before anything is printed.

| Exit code | Meaning |
|-|-|
| 0 | Everything was decoded. |
| 1 | A message was refused, there were stray bytes, or a capture had no readout. |
| 2 | A file couldn't be read, or the command line was wrong. |
| 3 | The output couldn't be written. |

## What's proved
For every capture:
- A message is decoded into readings only if it has ETX and the right check character, and one that
  has them is never refused over its check.
- Every STX that doesn't directly follow an ETX starts exactly one message, whatever came before
  it, and that message is either accepted or refused.
- An accepted message has one reading for each opening parenthesis, in order. The value and the
  unit are exactly the bytes in those parentheses, split at the first asterisk. With no asterisk,
  there's no unit.
- Decoding a capture and wording the results never crashes or loops forever, given enough memory.

## What's only tested
- That a well-formed readout is accepted. This includes finding its identification line after every
  possible check character, after a message that's cut off at any byte, and after noise.
- Where each address starts, and which meter a table is credited to.
- That the printed tables show the decoded readings, and that every refusal and stray byte is
  reported, with the right exit code.

An exclusive-or can't catch all damage, such as two digits that are swapped, and it doesn't cover
the identification line.
