import ./layout { arrange }
import ./samples { data_block, readout, readout_with_check, repeat_of }

// Writes a T for each table, and a ! for each problem.
fn outline(capture: [u8]) -> Text {
  describe(capture).map(item => if item is :problem(_, _) { "!" } else { "T" }).join("")
}

fn good() -> List<u8> { readout("/LGZ4ZMD", "2.8.0(007*kWh)\r\n!\r\n") }

// What the meter sends when it's asked for that readout again.
fn block_with_check(check: u8) -> List<u8> { copy readout_with_check("", check)[2..] }

table Scrap | bytes: [u8] {
  stx       | [0x02]
  etx       | [0x03]
  ack       | [0x06]
  line      | "/ABC5\r\n"
  request   | "/?!"
  open      | "1.8.0("
  unit      | "/kWh)"
  line_end  | "\r\n"
}

test "a problem says which bytes it's about" {
  whole = good()
  capture = concat(["\r\nxy", whole, whole[..whole.size - 1], whole, "/?!z\n"])
  spans = describe(capture)
    .filter_map(item => if item is :problem(about, _) { (about.start, about.end) } else { none })
  expect whole.size == 32 and spans == [(2, 4), (36, 67), (102, 104)]
}

test "no check character is reported as a stray byte" {
  first = readout_with_check("/ISK5", u8(each(0..128)))
  expect outline(first + good() + first) == "TTT"
}

test "a message that lost its end is reported" {
  whole = good()
  head = whole[..each(1..whole.size)]
  expect outline(concat([good(), head, good()])) == "T!T"
  expect outline(concat([good(), head])) == "T!"
}

test "a message that lost its start is reported" {
  whole = good()
  at = each(1..whole.size)

  // What's left of the identification line is stray, and then the block is refused as well.
  problems = if at < "/LGZ4ZMD".size { "!!" } else { "!" }
  expect outline(concat([good(), whole[at..], good()])) == "T{problems}T"
}

test "no byte can be lost from a block, or from the slash after it, without a problem" {
  first = readout_with_check("/ISK5", u8(each(0..128)))
  for at in "/ISK5\r\n".size..=first.size {
    var capture = first + good()
    capture.remove(at)
    expect outline(capture).has('!')
  }
}

test "nothing before a good readout loses it" (scraps: List<Scrap>, junk: List<u8>) {
  before = scraps.flat_map(scrap => copy scrap.bytes) + junk
  :table(heading, table) =
    try arrange(describe(before + good()), :tables).last() else panic("it was lost")
  expect heading.ends_with("at byte {before.size} from /LGZ4ZMD")
  expect table == "ADDRESS  VALUE  UNIT\n2.8.0    007    kWh\n"
}

test "no check character, right or wrong, loses a repeat or the message after it" {
  check = u8(each(0..128))
  first = readout_with_check("/ISK5", check)
  again = concat([[0x15], block_with_check(check)])
  expect outline(concat([first, again, again, good()])) == "TTTT"
  expect outline(concat([first.replace("C.1", "C.2"), again, good()])) == "!TT"
  expect outline(concat([first, again.replace("C.1", "C.2"), again, good()])) == "T!TT"
}

test "a check character that looks like NAK doesn't ask for a repeat" {
  first = readout_with_check("/ISK5", 0x15)
  rest = concat([each("", "\r\n"), data_block("a(1)!")])
  expect outline(first + rest) == "T!"
  expect outline(first.replace("C.1", "C.2") + rest) == "!!"
}

test "a repeat that's cut off anywhere is reported, and doesn't lose the next message" {
  again = repeat_of("a(1)!")
  head = again[..each(1..again.size)]
  expect outline(concat([good(), head, good()])) == "T!T"
  expect outline(concat([good(), head])) == "T!"
}

test "a repeat with any one byte changed gives nothing" {
  at = each(0..repeat_of("a(1)!").size)
  for flipped in 1..256 {
    var again = repeat_of("a(1)!")
    again[at] ^= u8(flipped)
    expect outline(good() + again) is "T!" | "T!!"
  }
}
