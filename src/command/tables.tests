// The tables that the command prints.
import server/scenarios { CommandResult, run_command }
import ./helpers { Sample, lines, with_tool }
import /src/samples { readout }

test "a readout becomes a table" with scenarios {
  data = "0.0.0(00471100)\r\n1.8.0(001234.50*kWh)\r\n1.6.0(02.50*kW)(2701061215)\r\nC.5()\r\n!\r\n"
  table = """
    standard input: message 1 at byte 0 from /ISK5MT174-0001
    ADDRESS  VALUE       UNIT
    0.0.0    00471100
    1.8.0    001234.50   kWh
    1.6.0    02.50       kW
             2701061215
    C.5
    """
  with_tool(() => {
    expect run_command(each("", "-"), input: readout("/ISK5MT174-0001", data))
      == CommandResult { stdout: "{table}\n\n" }
  })
}

test "what wasn't sent is blank, and a unit is all that follows the first asterisk" with scenarios {
  sparse = Sample {
    meter: "/LUGCUH50",
    data: "1.6.0(02.5*kW)(2701061215)\r\nC.5()\r\nC.6(2*)\r\nC.7(*V)\r\n"
      + "9.4(090.1*C&080.1*C)\r\n!\r\n",
    rows: lines([
      "ADDRESS  VALUE       UNIT",
      "1.6.0    02.5        kW",
      "         2701061215",
      "C.5",
      "C.6      2",
      "C.7                  V",
      "9.4      090.1       C&080.1*C",
    ]),
  }

  empty = Sample { meter: "/ABC5", data: "!\r\n", rows: lines(["ADDRESS  VALUE  UNIT"]) }
  stdout = sparse.shown("standard input", 1, 0) + empty.shown("standard input", 2, 92)
  with_tool(() => {
    expect run_command("", input: sparse.bytes() + empty.bytes()) == CommandResult { stdout }
  })
}

test "a value that's too wide for its column doesn't move the other rows" with scenarios {
  long = "7".repeat(129)
  wide = Sample {
    meter: "/ABC5",
    data: "C.1({long}*V)\r\n1.8.0(7*kWh)\r\n!\r\n",
    rows: lines(["ADDRESS  VALUE  UNIT", "C.1      {long}  V", "1.8.0    7      kWh"]),
  }

  with_tool(() => {
    expect run_command("", input: wide.bytes())
      == CommandResult { stdout: wide.shown("standard input", 1, 0) }
  })
}
