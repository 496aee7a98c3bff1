import ./layout { arrange }
import ./samples { data_block, readout, readout_with_check, repeat_of }

// Writes a T for each table, and a ! for each problem.
fn outline(capture: [u8]) -> Text {
  describe(capture).map(item => if item is :problem(_, _) { "!" } else { "T" }).join("")
}

fn good() -> List<u8> { readout("/LGZ4ZMD", "2.8.0(007*kWh)\r\n!\r\n") }

test "no check character is reported as a stray byte" {
  first = readout_with_check("/ISK5", u8(each(0..128)))
  expect outline(first + good() + first) == "TTT"
}

test "a message that lost its end is reported" {
  whole = good()
  head = whole[..each(1..whole.size)]
  expect outline(concat([good(), head, good()])) == "T!T"
  expect outline(concat([good(), head])) == "T!"
}

test "a message that lost its start is reported" {
  whole = good()
  at = each(1..whole.size)

  // What's left of the identification line is stray, and then the block is refused as well.
  problems = if at < "/LGZ4ZMD".size { "!!" } else { "!" }
  expect outline(concat([good(), whole[at..], good()])) == "T{problems}T"
}

table Address | text: Str {
  energy      | "1.8.0"
  billing     | "1-0:1.8.0*01"
  omitted     | ""
}

table Unit | text: Str {
  energy   | "kWh"
  flow     | "m3/h"
}

type Register { address: Address, zeros: Bool, number: u16, unit: Unit?, ends_line: Bool }
type Fate = intact | wrong_check(u8) | lost_check | cut_off(u16)
type Sent { meter: u8, registers: List<Register>, both_directions: Bool, fate: Fate }

fn Register.value(self) -> Text {
  if @zeros { "00{@number}.10" } else { "{@number}" }
}

fn Sent.bytes(self) -> List<u8> {
  var data = ""
  for register in @registers {
    unit = if register.unit is some(sent) { "*{sent.text}" } else { "" }
    data.add("{register.address.text}({register.value()}{unit})")
    if register.ends_line { data.add("\r\n") }
  }

  line = "/ABC5M{@meter}\r\n"
  opening = if @both_directions {
    concat(["/?!\r\n", line, [6], "050\r\n"])
  } else {
    concat([line])
  }

  var bytes = opening + data_block("{data}!\r\n")
  match @fate {
    :intact => {}
    :wrong_check(bits) => bytes[bytes.size - 1] ^= max(bits, 1)
    :lost_check => bytes.truncate(bytes.size - 1)
    :cut_off(size) => bytes.truncate(Int(size) % (bytes.size - 1))
  }

  bytes
}

// The words of the heading's end and of the table, whatever their spacing.
fn Sent.expected_words(self) -> List<Text> {
  var words: List<Text> = ["/ABC5M{@meter}", "ADDRESS", "VALUE", "UNIT"]
  for register in @registers {
    if register.address is not :omitted { words.push(register.address.text) }
    words.push(register.value())
    if register.unit is some(unit) { words.push(unit.text) }
  }

  words
}

// Whether enough of it arrived to show that its first byte is its own: its request, or its STX.
fn Sent.is_recognizable(self) -> Bool {
  @bytes().has(if @both_directions { '!' } else { 0x02 })
}

// A lost check character goes unseen in one case. It's a slash, and so is the next byte, of a
// message that's unrecognizable. That capture is also an intact message, and then stray bytes.
fn is_shown(sent: Sent, later: [Sent]) -> Bool {
  if sent.fate is not :lost_check { return sent.fate is :intact }

  next = later.first_where(other => not other.bytes().is_empty()) else return false
  Sent { ..sent, fate: :intact }.bytes().last() == '/' and not next.is_recognizable()
}

test "the tables hold just what the intact messages sent" (session: List<Sent>) {
  var shown = List<List<Text>>()
  for piece in arrange(describe(session.flat_map(sent => sent.bytes())), :tables) {
    :table(heading, table) = piece else continue
    shown.push("{try heading.cut_text(" from ").1} {table}".words().map(word => "{word}"))
  }

  var expected = List<List<Text>>()
  for index, sent in session {
    if is_shown(sent, session[index + 1..]) { expected.push(sent.expected_words()) }
  }

  expect shown == expected
}

table Scrap | bytes: [u8] {
  stx       | [0x02]
  etx       | [0x03]
  ack       | [0x06]
  line      | "/ABC5\r\n"
  request   | "/?!"
  open      | "1.8.0("
  unit      | "/kWh)"
  line_end  | "\r\n"
}

test "no noise before a good readout loses it" (scraps: List<Scrap>, noise: List<u8>) {
  before = scraps.flat_map(scrap => copy scrap.bytes) + noise
  :table(heading, table) =
    try arrange(describe(before + good()), :tables).last() else panic("it was lost")
  expect heading.ends_with("at byte {before.size} from /LGZ4ZMD")
  expect table == "ADDRESS  VALUE  UNIT\n2.8.0    007    kWh\n"
}

test "a problem says which bytes it's about" {
  whole = good()
  capture = concat(["\r\nxy", whole, whole[..whole.size - 1], whole, "/?!z\n"])
  spans = describe(capture)
    .filter_map(item => if item is :problem(about, _) { (about.start, about.end) } else { none })
  expect whole.size == 32 and spans == [(2, 4), (36, 67), (102, 104)]
}

table Cell | text: Str {
  empty    | ""
  digits   | "007.50"
  spaced   | " 1  2 "
  long     | "123456789012345678901234567890"
  marks    | `"\/!%~`
}

type Cells { has_address: Bool, value: Cell, unit: Cell? }

// The proofs leave the gaps between cells open, so this is what checks that the columns line up.
test "every cell is printed whole, under its own heading" (registers: List<Cells>) {
  width = max(registers.map(cells => cells.value.text.size).max() else 0, "VALUE".size)
  var data = "", expected = "ADDRESS  {"VALUE".pad_end(width)}  UNIT\n"
  for cells in registers {
    address = if cells.has_address { "11.8.0" } else { "" }
    value = cells.value.text
    unit = cells.unit?.text else ""
    data.add("{address}({value}{if cells.unit is none { "" } else { "*" }}{unit})")

    // Nothing pads the end of a line, so any spaces there are the meter's.
    expected.add(
      if not unit.is_empty() {
        "{address.pad_end(7)}  {value.pad_end(width)}  {unit}\n"
      } else if not value.is_empty() {
        "{address.pad_end(7)}  {value}\n"
      } else {
        "{address}\n"
      }
    )
  }

  [:table(_, table)] =
    arrange(describe(readout("/ABC5", "{data}!")), :tables) else panic("expected one table")
  expect table == expected
}

test "no byte can be lost from a block, or from the slash after it, without a problem" {
  first = readout_with_check("/ISK5", u8(each(0..128)))
  for at in "/ISK5\r\n".size..=first.size {
    var capture = first + good()
    capture.remove(at)
    expect outline(capture).has('!')
  }
}

test "one long value doesn't pad every other row to its width" {
  data = "C.1({"7".repeat(5000)})\r\n{"1.8.0(1*kWh)\r\n".repeat(1000)}!\r\n"
  [:table(_, table)] =
    arrange(describe(readout("/ABC5", data)), :tables) else panic("expected one table")
  expect table.size < 2 * data.size
}

type Length = Int where 0 <= it <= 3000
type Shape { name: Length, address: Length, value: Length, unit: Length, short_rows: Length }

test "what's printed grows in step with the capture, whatever its shape" (shape: Shape) {
  long = "{"a".repeat(shape.address)}({"7".repeat(shape.value)}*{"V".repeat(shape.unit)})"
  capture = readout("/ABC5{"x".repeat(shape.name)}", "{long}{"(*V)".repeat(shape.short_rows)}!")
  [:table(heading, table)] = arrange(describe(capture), :tables) else panic("expected one table")
  expect heading.size + table.size <= 100 * capture.size
}

// What the meter sends when it's asked for that readout again.
fn block_with_check(check: u8) -> List<u8> { copy readout_with_check("", check)[2..] }

test "no check character, right or wrong, loses a repeat or the message after it" {
  check = u8(each(0..128))
  first = readout_with_check("/ISK5", check)
  again = concat([[0x15], block_with_check(check)])
  expect outline(concat([first, again, again, good()])) == "TTTT"
  expect outline(concat([first.replace("C.1", "C.2"), again, good()])) == "!TT"
  expect outline(concat([first, again.replace("C.1", "C.2"), again, good()])) == "T!TT"
}

test "a check character that looks like NAK doesn't ask for a repeat" {
  first = readout_with_check("/ISK5", 0x15)
  rest = concat([each("", "\r\n"), data_block("a(1)!")])
  expect outline(first + rest) == "T!"
  expect outline(first.replace("C.1", "C.2") + rest) == "!!"
}

test "a repeat that's cut off anywhere is reported, and doesn't lose the next message" {
  again = repeat_of("a(1)!")
  head = again[..each(1..again.size)]
  expect outline(concat([good(), head, good()])) == "T!T"
  expect outline(concat([good(), head])) == "T!"
}

test "a repeat with any one byte changed gives nothing" {
  at = each(0..repeat_of("a(1)!").size)
  for flipped in 1..256 {
    var again = repeat_of("a(1)!")
    again[at] ^= u8(flipped)
    expect outline(good() + again) is "T!" | "T!!"
  }
}

// The offsets of the bytes that are neither filler nor in a whole acknowledgement.
fn other_bytes(gap: [u8]) -> List<Int> {
  var offsets = List<Int>(), at = 0
  while at < gap.size {
    if gap[at..] is [0x06, a, b, c, ..]
        and [a, b, c].all(byte => byte.is_digit() or byte.is_letter()) {
      at += 4
    } else {
      if gap[at] is not 0 | '\r' | '\n' | ' ' { offsets.push(at) }
      at += 1
    }
  }

  offsets
}

// Compares a readout and its repeat, with `gap` before the first STX, with a plain model.
fn expect_gap_is_judged(gap: [u8]) {
  line = "/LGZ4ZMD\r\n"
  items = describe(concat([line, gap, data_block("a(07*V)!"), repeat_of("a(08*V)!")]))
  shown = items.filter_map(item => {
    :readout(readout) = item else return none
    values = readout.readings.map(reading => reading.value.utf8_lossy())
    "{readout.heading}: {values.join(" ")}"
  })

  others = other_bytes(gap)
  is_allowed = others.size <= 4
    and others.count(at => gap[at].is_letter()) <= 2
    and not gap.any(byte => byte is '/' | 0x02 | 0x03 | 0x15)
  if not is_allowed {
    expect not shown.any(text => text.contains("from /LGZ4ZMD"))
    return
  }

  expect shown == [
    "message 1 at byte 0 from /LGZ4ZMD: 07",
    "message 2 at byte {line.size + gap.size + 12} from /LGZ4ZMD: 08",
  ]

  problems = items.filter_map(item => if item is :problem(about, _) { about } else { none })
  if others.first() is some(first) and others.last() is some(last) {
    expect problems == [Span { start: line.size + first, end: line.size + last + 1 }]
  } else {
    expect problems == []
  }
}

table Noise       | bytes: [u8] {
  filler          | "\r\n"
  acknowledgement | "\u{6}04A"
  ack             | [0x06]
  digit           | "0"
  letter          | "x"
  high            | [0xff]
}

test "every mix of up to six pieces of noise before STX is judged as the model says" {
  size = each(0..=6)
  for number in 0..Noise.all.size.pow(size) {
    var gap = List<u8>(), rest = number
    for _ in 0..size {
      gap.extend(Noise.all[rest % Noise.all.size].bytes)
      rest /= Noise.all.size
    }

    expect_gap_is_judged(gap)
  }
}

test "any byte among the noise before STX is judged as the model says" (
  before: List<Noise>,
  byte: u8,
  after: List<Noise>,
) {
  expect_gap_is_judged(
    before.flat_map(piece => copy piece.bytes) + [byte] + after.flat_map(piece => copy piece.bytes)
  )
}

test "an acknowledgement with any one byte changed is judged as the model says" {
  var gap = concat(["\u{6}040\r\n"])
  gap[each(0..gap.size)] = u8(each(0..256))
  expect_gap_is_judged(gap)
}
