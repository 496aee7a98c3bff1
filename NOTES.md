# Notes

## Rules that must always hold
1. I never see a reading from a block that lacks its closing `!` or its right check character.
2. I never lose a good message because of what came before it, whether that's a check character
   that looks like a control byte or a message that was cut off.
3. Every value has exactly the characters that the meter sent, with its zeros and its point.
4. A reading shows a unit only if the meter sent that unit with that value.
5. A readout's table has all of its readings, under the name of the meter that sent them.
6. If any of a capture couldn't be decoded, I'm told, and the exit code isn't 0.
7. A picked cell holds exactly what was sent for that register and part in that row's readout. If
   there's no one such value, it's empty, I'm told, and the exit code isn't 0.
8. `--csv` has every value that the tables have, once and in order, and nothing from a refused
   message.
9. A CSV reader gets back exactly the meter's characters, each in its right column.
10. A repeat gives readings only if its own check character is right, and they're its own readings.
11. Showing repeats changes neither the output nor the exit code of a capture that has none.
12. A repeat isn't shown under the earlier meter's name if a whole request lies inside the refused
    block before it.
13. Noise that's allowed before STX changes no reading and no meter's name, and I'm always told of
    it.

## Other rules that a user would notice
- An identification line is a slash, three letters and any printable text, up to a line end. If a
  line has several such slashes outside parentheses, it starts at the last. After a parenthesis that
  isn't closed, or before one that wasn't opened, it needs the usual form: its first letter is a
  capital, and a digit, a capital or a space follows the three letters. Spaces at its end are
  dropped first.
- A block with no identification line is refused even if its check character is right, since nothing
  says which meter sent it. The one exception is a repeat, below.
- One unreadable line costs the whole readout. An exclusive-or misses some damage, such as an added
  NUL, so a block that doesn't parse isn't trusted in part.
- A slash after ETX that starts a whole request or the next block's identification line belongs to
  the next message. The first is refused as having no check character, even if a slash would be
  right. Any other byte after ETX is taken as the check character.
- An acknowledgement is ACK and three letters or digits, and filler is NUL, CR, LF and spaces. Each
  byte of a damaged acknowledgement that isn't filler counts as noise.
- A meter's line ends at its LF, and only filler may lie between its text and that LF.
- A message's noise before STX gets one report, ahead of the message, even if that's refused. It
  gives the offset of the first such byte, and how many there are.
- Requests (`/?!` and `/?ADDRESS!`), filler and the NAK before a repeat are skipped silently. Any
  other bytes between messages are reported as stray, including programming mode's commands and
  sign-off.
- An STX inside a block cuts that block off, and starts the next message.
- Readings may be separated by CR, LF, spaces or nothing. Nothing except those separators may
  follow the closing `!`.
- A block with any byte other than printable ASCII, CR and LF is refused.
- Addresses, values and units have no limit on their length, and may be empty. Values and units may
  hold `/` and `!`. A unit is all that follows the first asterisk, even if that has another.
- An address or a value of more than 128 characters doesn't widen its column. It's shown whole, and
  pushes the rest of its own row to the right.
- Registers are shown in the order sent, and one that's sent twice is shown twice.
- Messages are numbered from 1 in each capture, counting the refused ones.
- When several exit codes apply, the highest is used. A closed output pipe ends the run with 141.

### Repeats
- A repeat is a block that follows a message and one NAK, with nothing else between them but filler.
  That message must be in the same capture, have an identification line and reach its ETX. It may be
  accepted or refused, and may be a repeat itself.
- A repeat takes that line. It's a message of its own, with the next number, at the byte of its STX.
  It's checked like any other, and needn't equal the earlier block, which keeps its own outcome.
- A NAK right after ETX is the check character, right or wrong, so a repeat needs another after it.
- A block isn't a repeat if the message before it was refused, and its block may hold another meter,
  as README.md defines that. Letters after a `(` don't count toward the two. The meter's own line is
  excused only if it's whole, with its LF, and a request is never excused.

### CSV
- The run has one header, even if no row follows, and each line ends with LF. A cell is quoted only
  if it has a comma or a double quote, which is then doubled. Nothing else is added or trimmed.
- The `capture` cell is the name that a table's heading gives, so a control character in a file's
  name is shown as U+FFFD.
- A register is a value with an address, and the values without one that follow it, even on later
  lines. These are its parts, numbered from 1. Values before a readout's first address make one
  register with an empty address, which no name can pick.
- A name's ADDRESS matches an address as sent, or less all up to and including its first colon, or
  less a final `*255`, or less both. Case and spaces count.
- A name is missing if no register matches, or the only one has no such part. A value that was sent
  empty isn't missing.
- A name is ambiguous if several registers match, even if they agree on the part that it asks for,
  or only one of them has it. Repeats with the same address as sent, values and units count as one.
  An empty unit, as in `(1*)`, is the same there as no unit, since both are shown as a blank.
- Each missing or ambiguous name gets its own line on standard error, for each readout.
- The command line is wrong if `--pick` is given twice, an ADDRESS is empty or isn't printable
  ASCII, or what follows a name's first slash isn't a whole number from 1 up. That number is digits
  alone, of any length, and may start with zeros. The header has each name as it was typed.
