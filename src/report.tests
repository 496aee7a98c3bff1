import ./samples { readout, readout_with_check }

// Writes a T for each table, and a ! for each problem.
fn outline(capture: [u8]) -> Text {
  describe(capture).map(item => if item is :problem(_) { "!" } else { "T" }).join("")
}

fn good() -> List<u8> { readout("/LGZ4ZMD", "2.8.0(007*kWh)\r\n!\r\n") }

test "no check character is reported as a stray byte" {
  first = readout_with_check("/ISK5", u8(each(0..128)))
  expect outline(first + good() + first) == "TTT"
}

test "a message that lost its end is reported" {
  whole = good()
  head = whole[..each(1..whole.size)]
  expect outline(concat([good(), head, good()])) == "T!T"
  expect outline(concat([good(), head])) == "T!"
}

test "a message that lost its start is reported" {
  whole = good()
  at = each(1..whole.size)

  // What's left of the identification line is stray, and then the block is refused as well.
  problems = if at < "/LGZ4ZMD".size { "!!" } else { "!" }
  expect outline(concat([good(), whole[at..], good()])) == "T{problems}T"
}
