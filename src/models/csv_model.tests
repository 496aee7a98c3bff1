// Compares the whole command's CSV with a plain model, which starts from the registers that a meter
// sends and shares no code with the program.
import csv
import server/scenarios { run_command }
import /src/main
import /src/samples { readout, repeat_of }

// Each has the names that should match it, written out by hand.
table Address | text: Str       | names: [Str] {
  plain       | "1.8.0"         | ["1.8.0"]
  channel     | "1-1:1.8.0"     | ["1.8.0", "1-1:1.8.0"]
  current     | "1-1:1.8.0*255" | ["1.8.0", "1-1:1.8.0", "1.8.0*255", "1-1:1.8.0*255"]
  earlier     | "1.8.0*01"      | ["1.8.0*01"]
  other       | "11.8.0"        | ["11.8.0"]
}

table Value | text: Str {
  empty     | ""
  digits    | "007.50"
  marks     | ` =1,"2" `
}

type Part { value: Value, has_unit: Bool }
type Register { address: Address, first: Part, later: List<Part> }

// If it has no `meter`, it's sent after a NAK, with no identification line.
type Sent { meter: u8?, unaddressed: List<Part>, registers: List<Register>, is_damaged: Bool }

fn Part.unit(self) -> Str {
  if @has_unit { "kWh" } else { "" }
}

fn Part.text(self) -> Text { "({@value.text}{if @has_unit { "*kWh" } else { "" }})\r\n" }
fn Register.parts(self) -> List<Part> { [@first] + @later }

fn Sent.bytes(self) -> List<u8> {
  var data = @unaddressed.map(part => part.text()).join("")
  for register in @registers {
    data.add(register.address.text)
    for part in register.parts() { data.add(part.text()) }
  }

  data.add("!\r\n")
  var bytes = if @meter is some(meter) { readout("/ABC5M{meter}", data) } else { repeat_of(data) }
  if @is_damaged { bytes[bytes.size - 1] ^= 0x80 }
  bytes
}

// The first cells of a message's rows, or none if it's refused.
fn row_start(session: [Sent], index: Int) -> List<Text>? {
  if session[index].is_damaged { return none }
  meter = try session[..index + 1].filter_map(sent => sent.meter).last()
  ["standard input", "{index + 1}", "/ABC5M{meter}"]
}

test "--csv agrees with the model" (session: List<Sent>) with scenarios {
  var rows: List<List<Text>> = [["capture", "message", "meter", "address", "part", "value", "unit"]]
  for index, sent in session {
    start = row_start(session, index) else continue

    var registers: List<(Str, List<Part>)> = [("", sent.unaddressed)]
    for register in sent.registers { registers.push((register.address.text, register.parts())) }
    for (address, parts) in registers {
      for at, part in parts {
        rows.push(start + [address, "{at + 1}", part.value.text, part.unit()])
      }
    }
  }

  scenarios.run(main.main, autostart: false, () => {
    outcome = run_command("--csv", input: session.flat_map(sent => sent.bytes()))
    expect csv.rows(outcome.stdout, ',') == rows
    expect outcome.exit_code == if has_problem(session) { 1 } else { 0 }
  })
}

fn has_problem(session: [Sent]) -> Bool {
  session.is_empty() or session[0].meter is none or session.any(sent => sent.is_damaged)
}

type PartNumber = Int where 1 <= it <= 3
type Wanted { address: Address, part: PartNumber }
type WantedList = List<Wanted> where it.size > 0

fn Wanted.name(self) -> Text { "{@address.text}{if @part > 1 { "/{@part}" } else { "" }}" }

test "--pick agrees with the model" (session: List<Sent>, columns: WantedList) with scenarios {
  var header: List<Text> = ["capture", "message", "meter"]
  for wanted in columns { header.extend([wanted.name(), "{wanted.name()} unit"]) }

  var rows: List<List<Text>> = [header], unresolved = List<Text>()
  for index, sent in session {
    var row = row_start(session, index) else continue
    for wanted in columns {
      var matching = List<Register>()
      for register in sent.registers {
        if register.address.names.has(wanted.address.text) { matching.push_unique(register) }
      }

      if matching is [only] and only.parts().get(wanted.part - 1) is some(part) {
        row.extend([part.value.text, part.unit()])
      } else {
        row.extend(["", ""])
        unresolved.push(
          "{index + 1} {if matching.size > 1 { "ambiguous" } else { "missing" }}: {wanted.name()}"
        )
      }
    }

    rows.push(row)
  }

  scenarios.run(main.main, autostart: false, () => {
    names = columns.map(wanted => wanted.name()).join(",")
    outcome = run_command("--pick '{names}'", input: session.flat_map(sent => sent.bytes()))
    expect csv.rows(outcome.stdout, ',') == rows
    expect outcome.stderr.lines().filter_map(line => unresolved_in(line)) == unresolved
    expect outcome.exit_code
      == if has_problem(session) or not unresolved.is_empty() { 1 } else { 0 }
  })
}

// The message's number, the word and the name, if the line reports a name that has no value.
fn unresolved_in(line: Str) -> Text? {
  words = line.words().list()
  [_, _, _, "message", number, .., word, name] = words else return none
  if word is "missing:" | "ambiguous:" { "{number} {word} {name}" } else { none }
}
