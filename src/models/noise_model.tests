// Compares what a capture holds with a plain model of the noise that's allowed before STX.
import /src/report { Span, describe }
import /src/samples { data_block, repeat_of }

// The offsets of the bytes that are neither filler nor in a whole acknowledgement.
fn other_bytes(lead_in: [u8]) -> List<Int> {
  var offsets = List<Int>(), at = 0
  while at < lead_in.size {
    if lead_in[at..] is [0x06, a, b, c, ..]
        and [a, b, c].all(byte => byte.is_digit() or byte.is_letter()) {
      at += 4
    } else {
      if lead_in[at] is not 0 | '\r' | '\n' | ' ' { offsets.push(at) }
      at += 1
    }
  }

  offsets
}

// Compares a readout and its repeat, with `lead_in` before the first STX, with a plain model.
fn expect_lead_in_is_judged(lead_in: [u8]) {
  line = "/LGZ4ZMD\r\n"
  items = describe(concat([line, lead_in, data_block("a(07*V)!"), repeat_of("a(08*V)!")]))
  shown = items.filter_map(item => {
    :readout(readout) = item else return none
    values = readout.readings.map(reading => reading.value.utf8_lossy())
    "{readout.heading}: {values.join(" ")}"
  })

  others = other_bytes(lead_in)
  is_allowed = others.size <= 4
    and others.count(at => lead_in[at].is_letter()) <= 2
    and not lead_in.any(byte => byte is '/' | 0x02 | 0x03 | 0x15)
  if not is_allowed {
    expect not shown.any(text => text.contains("from /LGZ4ZMD"))
    return
  }

  expect shown == [
    "message 1 at byte 0 from /LGZ4ZMD: 07",
    "message 2 at byte {line.size + lead_in.size + 12} from /LGZ4ZMD: 08",
  ]

  problems = items.filter_map(item => if item is :problem(about, _) { about } else { none })
  if others.first() is some(first) and others.last() is some(last) {
    expect problems == [Span { start: line.size + first, end: line.size + last + 1 }]
  } else {
    expect problems == []
  }
}

table Noise       | bytes: [u8] {
  filler          | "\r\n"
  acknowledgement | "\u{6}04A"
  ack             | [0x06]
  digit           | "0"
  letter          | "x"
  high            | [0xff]
}

test "every mix of up to six pieces of noise before STX is judged as the model says" {
  size = each(0..=6)
  for number in 0..Noise.all.size.pow(size) {
    var lead_in = List<u8>(), rest = number
    for _ in 0..size {
      lead_in.extend(Noise.all[rest % Noise.all.size].bytes)
      rest /= Noise.all.size
    }

    expect_lead_in_is_judged(lead_in)
  }
}

test "any byte among the noise before STX is judged as the model says" (
  before: List<Noise>,
  byte: u8,
  after: List<Noise>,
) {
  expect_lead_in_is_judged(
    before.flat_map(piece => copy piece.bytes) + [byte] + after.flat_map(piece => copy piece.bytes)
  )
}

test "an acknowledgement with any one byte changed is judged as the model says" {
  var lead_in = concat(["\u{6}040\r\n"])
  lead_in[each(0..lead_in.size)] = u8(each(0..256))
  expect_lead_in_is_judged(lead_in)
}
