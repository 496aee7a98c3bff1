import ./samples {
  data_block, reading_with_xor, readout, readout_with_check, repeat_of, run_together,
}

const first_meter = "/ISK5MT174"
const first_data = "1.8.0(0012.50*kWh)\r\nC.3(500*imp/kWh)\r\n0.9.1(120000)\r\n!\r\n"
const second_meter = "/LGZ4ZMD"
const second_data = "2.8.0(007)\r\n!\r\n"

fn first() -> List<u8> { readout(first_meter, first_data) }
fn second() -> List<u8> { readout(second_meter, second_data) }

// The meter of each message that gave readings.
fn accepted_meters(capture: [u8]) -> List<Text> {
  decode(capture).filter_map(message => {
    :accepted(origin, _) = message.outcome else return none
    origin.meter().utf8_lossy()
  })
}

fn refusals(capture: [u8]) -> List<Refusal> {
  decode(capture)
    .filter_map(message => if message.outcome is :refused(_, why) { why } else { none })
}

// A readout with no closing !, and this check character.
fn unclosed(check: u8) -> List<u8> { readout(first_meter, reading_with_xor(check ^ 0x03)) }

// All that comes before a readout's STX.
fn opening_of(meter: Str, has_request: Bool) -> Text {
  if has_request { "/?!\r\n{meter}\r\n\u{6}050\r\n" } else { "{meter}\r\n" }
}

// Whether the next meter's repeat is shown, wherever the first meter was cut off.
fn is_ever_shown_after(opening: [u8]) -> Bool {
  for size in first_meter.size + 3..first().size - 1 {
    capture = run_together(first()[..size], opening, second_data) + repeat_of(second_data)

    // By chance, the two may make one well-formed block that passes its check, as with C.3(/?!).
    if decode(capture)[0].outcome is :accepted(_, _) { continue }
    if not accepted_meters(capture).is_empty() { return true }
  }

  false
}

test "good readouts are accepted in order" {
  expect accepted_meters(first() + second()) == ["/ISK5MT174", "/LGZ4ZMD"]
}

test "an intact readout is accepted if its meter's name has a closing parenthesis" {
  expect accepted_meters(readout("/ABC5Type 1)", first_data)) == ["/ABC5Type 1)"]
}

test "each refusal has its reason" {
  whole = readout(first_meter, "!\r\n")
  unchecked = whole[..whole.size - 1]
  expect refusals(whole[..whole.size - 2]) == [:unverified(:no_etx)]
  expect refusals(unchecked) == [:unverified(:no_check_character)]
  expect refusals(concat([unchecked, "x"])) == [:unverified(:mismatch('x', 0x25))]
  expect refusals(data_block("1.8.0(1)")) == [:no_identification]
  expect refusals(readout(first_meter, "a(1)b(2"))
    == [:malformed(Malformed { mistake: :unclosed, at: 7 })]
}

test "no right check character loses either message" {
  capture = readout_with_check(first_meter, u8(each(0..128))) + second()
  expect accepted_meters(capture) == ["/ISK5MT174", "/LGZ4ZMD"] and refusals(capture) == []
}

test "no wrong check character is accepted, or loses the next message" {
  var damaged = first()
  damaged[damaged.size - 1] ^= u8(each(1..256))
  expect accepted_meters(damaged + second()) == ["/LGZ4ZMD"]
  expect refusals(damaged + second()) is [:unverified(:mismatch(_, _))]
}

test "the next message's slash never stands in for a lost check character" {
  whole = readout_with_check(first_meter, u8(each(0..128)))
  capture = concat([whole[..whole.size - 1], each("", "/?!\r\n", "/?47!"), second()])
  expect accepted_meters(capture) == ["/LGZ4ZMD"]
  expect refusals(capture) == [:unverified(:no_check_character)]
}

test "a slash is a check character wherever it doesn't start the next message" {
  after = each("", "?", "/?!", "abc", "abc\r\n", "abc\r\n/LGZ4\r\n\u{2}", "abc\r\n\u{3}")
  expect accepted_meters(concat([readout_with_check(first_meter, '/'), after])) == ["/ISK5MT174"]
}

test "a message that's cut off anywhere gives nothing, and doesn't lose the next" {
  whole = first()
  expect accepted_meters(concat([whole[..each(0..whole.size)], second()])) == ["/LGZ4ZMD"]
}

test "a capture that starts anywhere in a message doesn't lose the next" {
  whole = readout_with_check(first_meter, each(0x02, 0x03, 0x06, '\n', '/'))
  expect accepted_meters(concat([whole[each(1..whole.size)..], second()])) == ["/LGZ4ZMD"]
}

test "a block that lost its identification isn't credited to a unit in the block before" {
  head = concat(["/ABC5\r\n", [0x02], "C.3(500*imp/kWh"])
  capture = concat([head, second()[each(1..=second_meter.size + 2)..]])
  expect refusals(capture) == [:unverified(:no_etx), :no_identification]
}

test "a block with any one byte changed gives nothing, and doesn't lose the next message" {
  at = each(first_meter.size + 2..first().size)
  for flipped in 1..256 {
    var damaged = first()
    damaged[at] ^= u8(flipped)
    expect accepted_meters(damaged + second()) == ["/LGZ4ZMD"]
  }
}

test "an added NUL passes the check, but still gives nothing" {
  at = each(0..=first_data.size)
  data = concat([first_data[..at], [0], first_data[at..]])
  expect refusals(readout(first_meter, data)) is [:malformed(_)]
}

test "a flipped bit that turns C into ETX doesn't give half a table" {
  // The check character of these three lines alone would be the point that follows the C.
  head = "F.F(00)\r\n32.7(230*V)\r\n1.8.0(0010.8*kWh)\r\n"
  sent = readout(first_meter, "{head}C.1.0(4711)\r\n2.8.0(0003.2*kWh)\r\n!\r\n")
  expect accepted_meters(sent.replace("C", [0x03]) + second()) == ["/LGZ4ZMD"]
}

// The first reading takes every value, so whichever byte follows the damage, it's sometimes the
// right check character for all that came before.
test "a control byte that's added to a block, or replaces a byte, never cuts a table short" {
  tail = "1.6.0(2*kW)(06/Jan/27)\r\n C 1(5*imp/KVARH)\r\n{each("!\r\n", "")}"
  sent = readout(first_meter, concat([reading_with_xor(u8(each(0..128))), tail]))
  control: u8 = each(0x02, 0x03)
  replaced = each(0, 1)
  for at in first_meter.size + 3..sent.size - 2 {
    // The reader may stop listening once it has what looks like a check character.
    damaged = concat([sent[..at], [control], sent[at + replaced..]])
    for message in decode(damaged) + decode(damaged[..at + 2]) {
      if message.outcome is :accepted(_, readings) { expect readings.size == 4 }
    }
  }
}

test "the first half of a block is refused, even if it passes its check" {
  rest = each("1.0(4711)\r\n!\r\n", "02.5*kW)\r\n")
  expect refusals(concat([unclosed('1'), rest, [0x03, 'x']])) == [:no_closing_mark]
}

test "a block with no closing ! is always refused, and loses no other message" {
  sign_off = concat([[0x01], "B0", [0x03], "q"])
  lost_stx = second().replace([0x02], "")
  after = each(concat([""]), concat(["1.0(4711)\r\n"]), sign_off, lost_stx)
  capture = concat([unclosed(u8(each(0..128))), after, second()])
  expect refusals(capture) == [:no_closing_mark] and accepted_meters(capture) == ["/LGZ4ZMD"]
}

test "only a ! after the last reading closes a block" {
  expect refusals(readout(first_meter, each("", "\r\n", "C.9(hi!)", "C.9(!)\r\n")))
    == [:no_closing_mark]
}

test "a whole block is never taken for half of one" {
  expect accepted_meters(concat([first(), second()[each(1..second().size)..]])).first()
    == "/ISK5MT174"
}

test "a repeat makes up for one changed byte of data, unless it's STX or ETX or leaves a doubt" {
  at = each(first_meter.size + 3..first().size - 2)
  for flipped in 1..256 {
    var damaged = first()
    damaged[at] ^= u8(flipped)
    if damaged[at] is 0x02 | 0x03 { continue }

    // If the damage parts /kWh from its closing parenthesis, that may be a meter, as /abc5 is.
    is_doubtful = match at - try first().find_bytes("/kWh)") {
      1 | 2 => damaged[at] is '\r' | '\n'
      3 => damaged[at] is '\r' | '\n' | '('
      4 => true
      else => false
    }

    expect accepted_meters(damaged + repeat_of(first_data))
      == if is_doubtful { [] } else { ["/ISK5MT174"] }
  }
}

// Damage that parts a slash from its closing parenthesis leaves what may be a meter's line.
test "one changed byte doesn't lose the repeat of a reading that looks like a meter's name" {
  reading = each(
    "0.3.1(500*imp/KVARH)",
    "0.9.2(06/JAN 27)(07/FEB 27)",
    "C.1.6(FDF5)",
    "0.2.2(ABB12345)",
    "F.F(AB00)",
    "6.33(1.2*m3/h)",
  )
  data = "{reading}\r\n1.8.0(7*kWh)\r\n!\r\n"
  for at, sent in data.bytes {
    follows_slash = data.bytes[..at].last_where(byte => byte is '/' | ')') == '/'
    for arrived in 0..256 {
      if arrived == sent or arrived is 0x02 | 0x03 { continue }
      if follows_slash and (sent == ')' or u8(arrived) is '(' | '\r' | '\n') { continue }

      var damaged = readout(first_meter, data)
      damaged[first_meter.size + 3 + at] = u8(arrived)
      expect accepted_meters(damaged + repeat_of(data)) == ["/ISK5MT174"]
    }
  }
}

test "an accepted block's repeat is shown, even if an address looks like a meter" {
  data = "x/ABC(1)\r\n!\r\n"
  expect accepted_meters(readout(first_meter, data) + repeat_of(data))
    == ["/ISK5MT174", "/ISK5MT174"]
}

test "a repeat isn't credited to a meter that was cut off before another began" {
  size = each(first_meter.size + 3..first().size - 1)
  opening = opening_of(second_meter, has_request: each(false, true))
  again = repeat_of(second_data)
  capture = run_together(first()[..size], opening, second_data, each("", "B", "\0")) + again + again
  expect refusals(capture) is [_, :no_identification, :no_identification]
}

// A name whose byte turns into a parenthesis can't be told from a reading, so that's left out.
test "the next meter is noticed if any one byte after its slash is lost or changed" {
  line = "{each("/LGZ4ZMD", "/abc5", "/KAM MC", "/ABC", "/ISK5MT174-1", "/ABC5 1/2 (v3)")}\r\n"
  at = each(1..line.size)
  for arrived in ["", "\0", "\u{7f}", "x", "7", " ", "/", "\r", "\n"] {
    damaged = concat([line[..at], arrived, line[at + 1..]])

    // It's missed if it's now the first meter's line, or ends as the reading C.1.6/FDF5) does.
    is_disguised =
      damaged.starts_with("{first_meter}\n") or (line[at] == '(' and arrived is not "\r" | "\n")
    expect is_ever_shown_after(damaged) == is_disguised
  }
}

test "the next meter is noticed by its request, whatever is left of its line" {
  line = "{second_meter}\r\n"
  request = each("/?!", "/?!\r\n", "/?00471100!\r\n", "(/?!)")
  expect not is_ever_shown_after(concat([request, line[each(0..=line.size)..]]))
}

test "a repeat is shown if the meter that began again is the same one, unless it had a request" {
  has_request = each(false, true)
  opening = opening_of(first_meter, has_request)
  capture = run_together(first()[..20], opening, second_data, each("", "B", "\0"))
  expect accepted_meters(capture + repeat_of(first_data))
    == if has_request { [] } else { ["/ISK5MT174"] }
}
