# Notes

## Rules that must always hold
Some captures can be read in two ways. "Limits" in README.md lists them, and which way is taken.

1. I only see a message's own readings, and none if its block lacks its closing `!` or its right
   check character. That goes for a repeat too.
2. I never lose a good message because of what came before it, whether that's a check character
   that looks like a control byte or a message that was cut off.
3. Every value has exactly the characters that the meter sent, with its zeros and its point. A CSV
   reader gets back exactly the meter's characters, each in its right column.
4. A reading shows a unit only if the meter sent that unit with that value.
5. A readout's table has all of its readings, under the name of the meter that sent them. So a
   repeat never gets the earlier meter's name if the refused block before it holds a whole request.
6. If any of a capture couldn't be decoded, I'm told, and the exit code isn't 0.
7. A picked cell holds exactly what was sent for that register and part in that row's readout. If
   there's no one such value, it's empty, I'm told, and the exit code isn't 0.
8. `--csv` has every value that the tables have, once and in order, and nothing from a refused
   message.
9. Noise that's allowed before STX changes no reading and no meter's name, and I'm always told of
   it.

## Other rules that a user would notice
These are the ones that neither SPEC.md nor README.md gives.

### A meter's line
- A meter's line is a slash, three letters and any printable text. It ends at its LF, and only
  filler may lie between its text and that LF. Spaces at its end are dropped first.
- If a line has several such slashes outside parentheses, it starts at the last. After a parenthesis
  that isn't closed, or before one that wasn't opened, it needs the usual form: its first letter is
  a capital, and a digit, a capital or a space follows the three letters.
- Any number of acknowledgements may follow it.

### Blocks and check characters
- An STX inside a block cuts that block off.
- Readings may be separated by CR, LF, spaces or nothing. Nothing except those separators may
  follow the closing `!`.
- Addresses, values and units have no limit on their length, and may be empty. Values and units may
  hold `/` and `!`.
- A block with any byte other than printable ASCII, CR and LF is refused, even if it passes its
  check, as it does with an added NUL.
- A slash after ETX that starts a whole request or the next meter's line belongs to the next
  message, so the first is reported as having no check character. Any other byte after ETX is the
  check character, right or wrong. So if it's a NAK, a repeat needs another after it.
- When a refused block is searched for another meter, letters after a `(` don't count toward the
  two. The meter's own line is excused only if it's whole, with its LF, and a request never is.

### Tables and reports
- Messages are numbered from 1 in each capture, counting the refused ones.
- An address or a value of more than 128 characters doesn't widen its column. It's shown whole, and
  pushes the rest of its own row to the right.
- A message's noise gets one report, ahead of the message, even if that's refused. It gives the
  offset of the first byte of noise, and how many there are.
- A control character in a file's name is shown as U+FFFD, in a heading and in the `capture` cell.
- A closed output pipe ends the run with 141.

### CSV and picked names
- The header is printed even if no row follows, and each line ends with LF. A double quote in a cell
  is doubled, and nothing is trimmed.
- A register's parts may lie on later lines. Values before a readout's first address make one
  register with an empty address, which no name can pick.
- Case and spaces count in a name's ADDRESS, and the header has each name as it was typed.
- A value that was sent empty isn't missing.
- Registers that differ are ambiguous even if they agree on the part that's picked, or only one of
  them has it. Duplicates need the same address as it was sent. An empty unit, as in `(1*)`, is the
  same there as no unit, since both are shown as a blank.
- Each missing or ambiguous name is reported again for each readout.
- The command line is wrong if `--pick` is given twice, an ADDRESS is empty or isn't printable
  ASCII, or what follows a name's first slash isn't a whole number from 1 up. That number is digits
  alone, of any length, and may start with zeros.
