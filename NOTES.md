# Notes

## Open questions about the spec
- **Is a data block with no identification line worth showing?** The spec says that a readout has
  one, so such a block is refused even if its check character is right. Nothing says which meter
  sent it, and it may be the tail of a block in which a damaged byte looks like STX. That also
  refuses a block that a meter repeats after NAK, without its line.
- **Should one unreadable line cost the whole readout?** Here it does. An exclusive-or misses some
  damage, such as an added NUL, so a block that doesn't parse isn't trusted in part.
- **Should a block with no closing `!` be refused outright?** The standard has the `!`, but the spec
  doesn't mention it, so such a block is accepted unless what follows reads as the rest of it, up to
  a second ETX. The first ETX may then be damage. That also refuses an intact block with no `!` if
  the next message lost its start, and misses a false ETX if the rest is damaged or cut off too.
- **Do captures keep the parity bit?** The spec takes the check over whole bytes, so all eight bits
  count and none is stripped. A capture of a 7E1 line that was made as 8N1 gives only errors.
- **Whose is a slash that's both the right check character and the start of the next message?** If
  it starts a whole request or the next block's identification line, the capture has lost one of two
  slashes, and nothing says which. The first message is then refused as having no check character,
  and the second is shown. That keeps rules 1 and 2 either way, but refuses an intact message if the
  loss was the second's. Any other byte after ETX is taken as the check character.
- **Is `/kWh` after `C.3(500*imp` a unit or a meter?** The same bytes could be a reading that lost
  its end, or a message that was cut off and then a meter of that name, so rules 2 and 5 can't both
  hold for every name. Inside an open parenthesis, a line counts only if it has the usual form: its
  first letter is a capital, and a digit, a capital or a space follows the three letters. So there a
  meter called `/abc5`, `/ABC:1` or `/ABC5a)` is refused, though the standard allows the last two,
  and a unit such as `/KVARH` still passes for a meter.
- **May a name or an address hold a slash?** The standard bans it from both, and here a slash and
  three letters in either can start a line. So `/ABC5Meter/Rev1` is shown as `/Rev1`, after stray
  bytes. If a byte after the line `x/ABC(1)` is damaged into STX, and the check happens to match,
  the rest of the block is shown as from `/ABC(1)`. Both exit with 1.

## Rules that must always hold
1. I never see a reading from a message whose check character is wrong or missing.
2. I never lose a good message because of what came before it, whether that's a check character
   that looks like a control byte or a message that was cut off.
3. Every value has exactly the characters that the meter sent, with its zeros and its point.
4. A reading shows a unit only if the meter sent that unit with that value.
5. A readout's table has all of its readings, under the name of the meter that sent them.
6. If any of a capture couldn't be decoded, I'm told, and the exit code isn't 0.

## Other rules that a user would notice
- An identification line is a slash, three letters and any printable text, up to a line end. If a
  line has several such slashes outside parentheses, it starts at the last. After a parenthesis that
  isn't closed, or before one that wasn't opened, it needs the usual form that's given above. Spaces
  at its end are dropped first.
- Between that line and STX there may be one acknowledgement (ACK and three letters or digits) and
  filler (NUL, CR, LF and spaces). Anything else there leaves the block with no identification.
- Requests (`/?!` and `/?ADDRESS!`) and filler between messages are skipped silently. Any other
  bytes there are reported as stray, including programming mode's commands and sign-off.
- An STX inside a block cuts that block off, and starts the next message.
- Readings may be separated by CR, LF, spaces or nothing. Nothing except those separators may
  follow the closing `!`.
- A block with any byte other than printable ASCII, CR and LF is refused.
- Addresses, values and units have no limit on their length, and may be empty. Values and units may
  hold `/` and `!`. A unit is all that follows the first asterisk, even if that has another.
- An address or a value of more than 128 characters doesn't widen its column. It's shown whole, and
  pushes the rest of its own row to the right.
- Registers are shown in the order sent, and one that's sent twice is shown twice.
- Messages are numbered from 1 in each capture, counting the refused ones.
- When several exit codes apply, the highest is used. A closed output pipe ends the run with 141.
