// Compares what a capture holds with a plain model of repeats, which starts from what was sent.
import /src/report
import /src/samples { data_block }

// What lies before a message, and whether it asks for the block again.
table Gap    | text: Str        | asks_for_repeat: Bool {
  nothing    | ""               | false
  idle       | "\r\n\0 "        | false
  nak        | "\u{15}"         | true
  padded_nak | "\r\n\u{15}\0 "  | true
  two_naks   | "\u{15}\n\u{15}" | false
  request    | "/?!\r\n\u{15}"  | false
  stray      | "\u{15}x"        | false
}

type Fate = intact | wrong_check | malformed | cut_off
type Sent { gap: Gap, meter: u8?, value: u8, fate: Fate }

fn Sent.block(self) -> List<u8> {
  var block = data_block("a({@value}){if @fate is :malformed { ")" } else { "" }}!\r\n")
  if @fate is :wrong_check { block[block.size - 1] ^= 0x80 }
  if @fate is :cut_off { block.truncate(block.size - 2) }
  block
}

test "messages and stray bytes agree with the model" (first: Sent, later: List<Sent>) {
  var capture = List<u8>(), expected = List<Text>(), line: Text? = none, was_cut_off = false
  for index, sent in [first] + later {
    is_repeat =
      sent.meter is none and line is not none and not was_cut_off and sent.gap.asks_for_repeat

    // A block that was cut off takes in all that follows it, up to the next message.
    if sent.gap.text.has(0x15) and not is_repeat and not was_cut_off { expected.push("stray") }
    capture.extend(sent.gap.text)

    start = capture.size
    if not is_repeat { line = sent.meter.map(meter => "/ABC5M{meter}") }
    if sent.meter is not none { capture.extend("{try line}\r\n") }
    capture.extend(sent.block())
    was_cut_off = sent.fate is :cut_off

    heading = "message {index + 1} at byte {start}{line.map(text => " from {text}") else ""}"
    is_accepted = sent.fate is :intact and line is not none
    expected.push(if is_accepted { "{heading}: {sent.value}" } else { "{heading}: refused" })
  }

  found = report.describe(capture).map(item => match item {
    :readout(readout) =>
      "{readout.heading}: {readout.readings.map(reading => reading.value.utf8_lossy()).join(" ")}"
    :problem(_, words) => if words.contains("skipped") {
      "stray"
    } else {
      "{words.cut_text(": refused").0}: refused"
    }
  })

  expect found == expected
}
