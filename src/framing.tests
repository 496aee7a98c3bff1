// Lets a test write STX as < and ETX as >.
fn spans(picture: Str) -> List<(Int, Int)> {
  capture = picture.bytes.replace("<", [stx]).replace(">", [etx])
  find_blocks(capture).map(block => (block.start, block.end))
}

test "a block runs from STX to ETX" {
  expect spans("") == []
  expect spans("no block>x") == []
  expect spans("<>x") == [(0, 1)]
  expect spans("id<ab>xid<c>y") == [(2, 5), (9, 11)]
}

test "a check character that looks like STX or ETX neither opens nor hides a block" {
  expect spans(each("<a><id<b>x", "<a>>id<b>x")) == [(0, 2), (6, 8)]
  expect spans("<a><") == [(0, 2)]
}

test "a block that was cut off ends at the next STX, or with the capture" {
  expect spans("<aid<b>x") == [(0, 4), (4, 6)]
  expect spans("<ab") == [(0, 3)]
  expect spans("<<") == [(0, 1), (1, 2)]
}

test "the check character is the exclusive-or of the bytes" {
  // The standard's sign-off message, SOH B 0 ETX, is known to end with q.
  expect check_character(concat(["B0", [etx]])) == 'q'
  expect check_character(concat(["!\r\n", [etx]])) == 0x25
  expect check_character([0x80, etx]) == 0x83
}
