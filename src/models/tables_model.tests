// Compares the tables with a plain model, which starts from the messages that were sent and the
// damage that each one met.
import /src/layout { arrange }
import /src/report { describe }
import /src/samples { data_block }

table Address | text: Str {
  energy      | "1.8.0"
  billing     | "1-0:1.8.0*01"
  omitted     | ""
}

table Unit | text: Str {
  energy   | "kWh"
  flow     | "m3/h"
}

type Register { address: Address, zeros: Bool, number: u16, unit: Unit?, ends_line: Bool }
type Fate = intact | wrong_check(u8) | lost_check | cut_off(u16)
type Sent { meter: u8, registers: List<Register>, both_directions: Bool, fate: Fate }

fn Register.value(self) -> Text {
  if @zeros { "00{@number}.10" } else { "{@number}" }
}

fn Sent.bytes(self) -> List<u8> {
  var data = ""
  for register in @registers {
    unit = if register.unit is some(sent) { "*{sent.text}" } else { "" }
    data.add("{register.address.text}({register.value()}{unit})")
    if register.ends_line { data.add("\r\n") }
  }

  line = "/ABC5M{@meter}\r\n"
  opening = if @both_directions {
    concat(["/?!\r\n", line, [6], "050\r\n"])
  } else {
    concat([line])
  }

  var bytes = opening + data_block("{data}!\r\n")
  match @fate {
    :intact => {}
    :wrong_check(bits) => bytes[bytes.size - 1] ^= max(bits, 1)
    :lost_check => bytes.truncate(bytes.size - 1)
    :cut_off(size) => bytes.truncate(Int(size) % (bytes.size - 1))
  }

  bytes
}

// The words of the heading's end and of the table, whatever their spacing.
fn Sent.expected_words(self) -> List<Text> {
  var words: List<Text> = ["/ABC5M{@meter}", "ADDRESS", "VALUE", "UNIT"]
  for register in @registers {
    if register.address is not :omitted { words.push(register.address.text) }
    words.push(register.value())
    if register.unit is some(unit) { words.push(unit.text) }
  }

  words
}

// Whether enough of it arrived to show that its first byte is its own: its request, or its STX.
fn Sent.is_recognizable(self) -> Bool {
  @bytes().has(if @both_directions { '!' } else { 0x02 })
}

// A lost check character goes unseen in one case. It's a slash, and so is the next byte, of a
// message that's unrecognizable. That capture is also an intact message, and then stray bytes.
fn is_shown(sent: Sent, later: [Sent]) -> Bool {
  if sent.fate is not :lost_check { return sent.fate is :intact }

  next = later.first_where(other => not other.bytes().is_empty()) else return false
  Sent { ..sent, fate: :intact }.bytes().last() == '/' and not next.is_recognizable()
}

test "the tables hold just what the intact messages sent" (session: List<Sent>) {
  var shown = List<List<Text>>()
  for piece in arrange(describe(session.flat_map(sent => sent.bytes())), :tables) {
    :table(heading, table) = piece else continue
    shown.push("{try heading.cut_text(" from ").1} {table}".words().map(word => "{word}"))
  }

  var expected = List<List<Text>>()
  for index, sent in session {
    if is_shown(sent, session[index + 1..]) { expected.push(sent.expected_words()) }
  }

  expect shown == expected
}
