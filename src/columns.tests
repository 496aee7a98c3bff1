import ./layout { arrange }
import ./report { describe }
import ./samples { readout }

table Cell | text: Str {
  empty    | ""
  digits   | "007.50"
  spaced   | " 1  2 "
  long     | "123456789012345678901234567890"
  marks    | `"\/!%~`
}

type Cells { has_address: Bool, value: Cell, unit: Cell? }

// The proofs leave the padding between cells open, so this is what checks that the columns line up.
test "every cell is printed whole, under its own heading" (registers: List<Cells>) {
  width = max(registers.map(cells => cells.value.text.size).max() else 0, "VALUE".size)
  var data = "", expected = "ADDRESS  {"VALUE".pad_end(width)}  UNIT\n"
  for cells in registers {
    address = if cells.has_address { "11.8.0" } else { "" }
    value = cells.value.text
    unit = cells.unit?.text else ""
    data.add("{address}({value}{if cells.unit is none { "" } else { "*" }}{unit})")

    // Nothing pads the end of a line, so any spaces there are the meter's.
    expected.add(
      if not unit.is_empty() {
        "{address.pad_end(7)}  {value.pad_end(width)}  {unit}\n"
      } else if not value.is_empty() {
        "{address.pad_end(7)}  {value}\n"
      } else {
        "{address}\n"
      }
    )
  }

  [:table(_, table)] =
    arrange(describe(readout("/ABC5", "{data}!")), :tables) else panic("expected one table")
  expect table == expected
}

test "a cell that's too wide for its column is shown whole, and moves only its own row" {
  long = "7".repeat(129)
  expect format_table(parser.parse("{long}(1*V)a({long}*kW)b(2*A)"))
    == "ADDRESS  VALUE  UNIT\n{long}  1      V\na        {long}  kW\nb        2      A\n"
}

test "the longest value that the standard allows still lines up" {
  long = "7".repeat(128)
  expect format_table(parser.parse("a({long}*kW)b(2*A)"))
    == "ADDRESS  {"VALUE".pad_end(128)}  UNIT\na        {long}  kW\nb        {"2".pad_end(128)}  A\n"
}

test "one long value doesn't pad every other row to its width" {
  data = "C.1({"7".repeat(5000)})\r\n{"1.8.0(1*kWh)\r\n".repeat(1000)}!\r\n"
  [:table(_, table)] =
    arrange(describe(readout("/ABC5", data)), :tables) else panic("expected one table")
  expect table.size < 2 * data.size
}

type Length = Int where 0 <= it <= 3000
type Shape { name: Length, address: Length, value: Length, unit: Length, short_rows: Length }

test "what's printed grows in step with the capture, whatever its shape" (shape: Shape) {
  long = "{"a".repeat(shape.address)}({"7".repeat(shape.value)}*{"V".repeat(shape.unit)})"
  capture = readout("/ABC5{"x".repeat(shape.name)}", "{long}{"(*V)".repeat(shape.short_rows)}!")
  [:table(heading, table)] = arrange(describe(capture), :tables) else panic("expected one table")
  expect heading.size + table.size <= 100 * capture.size
}
