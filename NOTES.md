# Notes

## Open questions about the spec
- **Is a data block with no identification line worth showing?** The spec says that a readout has
  one, so such a block is refused even if its check character is right. Nothing says which meter
  sent it, and it may be the tail of a block in which a damaged byte looks like STX.
- **Should one unreadable line cost the whole readout?** Here it does. An exclusive-or misses some
  damage, such as an added NUL, so a block that doesn't parse isn't trusted in part.
- **Do captures keep the parity bit?** The spec takes the check over whole bytes, so all eight bits
  count and none is stripped. A capture of a 7E1 line that was made as 8N1 gives only errors.

## Rules that must always hold
1. I never see a reading from a message whose check character is wrong or missing.
2. I never lose a good message because of what came before it, whether that's a check character
   that looks like a control byte or a message that was cut off.
3. Every value has exactly the characters that the meter sent, with its zeros and its point.
4. A reading shows a unit only if the meter sent that unit with that value.
5. A readout's table has all of its readings, under the name of the meter that sent them.
6. If any of a capture couldn't be decoded, I'm told, and the exit code isn't 0.
