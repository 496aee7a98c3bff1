// The tables that the command prints.
import server/scenarios { CommandResult, run_command }
import ./helpers { with_tool }
import /src/samples { readout }

test "a readout becomes a table" with scenarios {
  data = "0.0.0(00471100)\r\n1.8.0(001234.50*kWh)\r\n1.6.0(02.50*kW)(2701061215)\r\nC.5()\r\n!\r\n"
  table = """
    standard input: message 1 at byte 0 from /ISK5MT174-0001
    ADDRESS  VALUE       UNIT
    0.0.0    00471100
    1.8.0    001234.50   kWh
    1.6.0    02.50       kW
             2701061215
    C.5
    """
  with_tool(() => {
    expect run_command(each("", "-"), input: readout("/ISK5MT174-0001", data))
      == CommandResult { stdout: "{table}\n\n" }
  })
}
