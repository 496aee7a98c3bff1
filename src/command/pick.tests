// What the command prints with --pick.
import server/scenarios { CommandResult, run_command, write_file }
import ./helpers { damaged, lines, problems, with_tool }
import /src/samples { readout }

fn readout_of(meter: Str, data: [Str]) -> List<u8> {
  readout(meter, "{data.join("\r\n")}\r\n!\r\n")
}

test "--pick finds a register however each meter writes it" with scenarios {
  first = readout_of("/ISk5MT174-0001", [
    "1-0:0.0.0*255(00471100)",
    "1-0:1.8.0*01(0000900.0*kWh)",
    "1-0:1.8.0*255(0001000.0*kWh)",
    "1-0:1.6.0*255(02.50*kW)(2701061215)",
  ])
  second = readout_of("/LGZ4ZMD", [
    "1.6.0(1.0*kW)(26-12-24 18:00)",
    "11.8.0(5*kWh)",
    "1.8.0(012.3*MWh)",
    "1.8.0&01(011.0*MWh)",
    "0.0.0(0815)",
  ])
  third = readout_of("/EMH5LZQJ", ["1-1:0.0.0(99)", "1-1:1.8.0(77)", "1-1:1.6.0(0.0*kW)()"])
  with_tool(() => {
    write_file("a.cap", first)
    write_file("b.cap", second + third)
    expect run_command("--pick 0.0.0,1.8.0,1.6.0,1.6.0/2 a.cap b.cap") == CommandResult {
      stdout: lines([
        "capture,message,meter,0.0.0,0.0.0 unit,1.8.0,1.8.0 unit,"
          + "1.6.0,1.6.0 unit,1.6.0/2,1.6.0/2 unit",
        "a.cap,1,/ISk5MT174-0001,00471100,,0001000.0,kWh,02.50,kW,2701061215,",
        "b.cap,1,/LGZ4ZMD,0815,,012.3,MWh,1.0,kW,26-12-24 18:00,",
        "b.cap,2,/EMH5LZQJ,99,,77,,0.0,kW,,",
      ]),
    }
  })
}

test "a name heads its columns as it was typed, each time that it's given" with scenarios {
  stdout = lines([
    `capture,message,meter,"a""/01","a""/01 unit","a""/01","a""/01 unit"`,
    `standard input,1,/ABC5,"1,5","""","1,5",""""`,
  ])
  with_tool(() => {
    expect run_command(`--pick 'a"/01,a"/01'`, input: readout("/ABC5", `a"(1,5*")!`))
      == CommandResult { stdout }
  })
}

test "--pick prints its header even if no row follows" with scenarios {
  with_tool(() => {
    write_file("bad.cap", damaged())
    expect run_command("--pick 1.8.0 gone.cap bad.cap") == CommandResult {
      exit_code: 2,
      stdout: "capture,message,meter,1.8.0,1.8.0 unit\n",
      stderr: problems(`"gone.cap"`, ["no such file or folder"]) + problems("bad.cap", [
        "message 1 at byte 0 from /ABC5X: refused: "
          + "the check character is 0x7d, but the data gives 0x72",
      ]),
    }
  })
}

test "a missing name is reported, and isn't filled in from another readout" with scenarios {
  capture = readout_of("/ABC5X", ["1.8.0(10*kWh)(2701060000)", "1.8.0*01(09*kWh)"])
    + readout_of("/ABC5Y", ["1-1:1.8.0*01(19*kWh)"])
    + readout_of("/ABC5Z", ["1.8.0(30*kWh)", "1.8.0*01(29*kWh)"])
  with_tool(() => {
    expect run_command("--pick '1.8.0,1.8.0*01,1.8.0/2'", input: capture) == CommandResult {
      exit_code: 1,
      stdout: lines([
        "capture,message,meter,1.8.0,1.8.0 unit,1.8.0*01,1.8.0*01 unit,1.8.0/2,1.8.0/2 unit",
        "standard input,1,/ABC5X,10,kWh,09,kWh,2701060000,",
        "standard input,2,/ABC5Y,,,19,kWh,,",
        "standard input,3,/ABC5Z,30,kWh,29,kWh,,",
      ]),
      stderr: problems("standard input", [
        "message 2 at byte 59 from /ABC5Y: missing: 1.8.0",
        "message 2 at byte 59 from /ABC5Y: missing: 1.8.0/2",
        "message 3 at byte 95 from /ABC5Z: missing: 1.8.0/2",
      ]),
    }
  })
}

test "an ambiguous name is reported, and a duplicate register isn't" with scenarios {
  capture = readout_of("/EMH5LZQJ", [
    "C.1.0(0042)",
    "0.9.1(120000)",
    "1-1:1.8.0(11.0*kWh)",
    "1-2:1.8.0*255(22.0*kWh)",
    "C.1.0(0042)",
    "0.9.1(120007)",
  ])
  with_tool(() => {
    expect run_command("--csv --pick 1.8.0,1-2:1.8.0,C.1.0,0.9.1", input: capture)
      == CommandResult {
        exit_code: 1,
        stdout: lines([
          "capture,message,meter,1.8.0,1.8.0 unit,1-2:1.8.0,1-2:1.8.0 unit,"
            + "C.1.0,C.1.0 unit,0.9.1,0.9.1 unit",
          "standard input,1,/EMH5LZQJ,,,22.0,kWh,0042,,,",
        ]),
        stderr: problems("standard input", [
          "message 1 at byte 0 from /EMH5LZQJ: ambiguous: 1.8.0",
          "message 1 at byte 0 from /EMH5LZQJ: ambiguous: 0.9.1",
        ]),
      }
  })
}
