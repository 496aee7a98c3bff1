// These tests run the real main on a simulated machine.
import server/scenarios { CommandResult, run_command, start_command, write_file }
import ./samples { data_block, readout }

fn with_tool(scene: fn()) { scenarios.run(main, autostart: false, scene) }

// It's 25 bytes long.
fn good() -> List<u8> { readout("/ISK5", "F.F(00*x)\r\n!\r\n") + ['\n'] }

fn good_table(name: Str, number: Int, offset: Int) -> Text {
  "{name}: message {number} at byte {offset} from /ISK5\nADDRESS  VALUE  UNIT\nF.F      00     x\n\n"
}

test "a readout becomes a table" with scenarios {
  data = "0.0.0(00471100)\r\n1.8.0(001234.50*kWh)\r\n1.6.0(02.50*kW)(2701061215)\r\nC.5()\r\n!\r\n"
  table = """
    standard input: message 1 at byte 0 from /ISK5MT174-0001
    ADDRESS  VALUE       UNIT
    0.0.0    00471100
    1.8.0    001234.50   kWh
    1.6.0    02.50       kW
             2701061215
    C.5
    """
  with_tool(() => {
    expect run_command(each("", "-"), input: readout("/ISK5MT174-0001", data))
      == CommandResult { stdout: "{table}\n\n" }
  })
}

test "a message that fails its check is reported, and the others are shown" with scenarios {
  with_tool(() => {
    write_file("in", concat([good(), good().replace("00", "01"), good()]))
    expect run_command("in") == CommandResult {
      exit_code: 1,
      stdout: good_table("in", 1, 0) + good_table("in", 3, 50),
      stderr: "readout: in: message 2 at byte 25 from /ISK5: refused: "
        + "the check character is 0x5f, but the data gives 0x5e\n",
    }
  })
}

fn expect_problem(capture: [u8], problem: Str) {
  expect run_command("", input: capture)
    == CommandResult { exit_code: 1, stderr: "readout: standard input: {problem}\n" }
}

test "each problem has its own words" with scenarios {
  refused = "message 1 at byte 0 from /ISK5: refused"
  with_tool(() => {
    expect_problem("", "no readout found")
    expect_problem(good()[..22], "{refused}: cut off before ETX")
    expect_problem(good()[..23], "{refused}: cut off before the check character")
    expect_problem(data_block("a(1)"), "message 1 at byte 0: refused: no identification line")
    expect_problem(
      readout("/ISK5", "a(1)b(2"),
      "{refused}: byte 15: expected a closing parenthesis",
    )
  })
}

test "a block that a false ETX cut short is refused, and its rest is stray" with scenarios {
  with_tool(() => {
    write_file("in", concat([readout("/ISK5", "a(1)"), "(2)!", [0x03], "x"]))
    expect run_command("in") == CommandResult {
      exit_code: 1,
      stderr: "readout: in: message 1 at byte 0 from /ISK5: refused: "
        + "there's no closing !, and the data goes on after ETX\n"
        + "readout: in: at byte 14: skipped 6 bytes outside any message\n",
    }
  })
}

test "a capture that's one byte short isn't taken for two readouts" with scenarios {
  first = readout("/ABC5", "C.1(0`)\r\n!\r\n")
  expect first.last() == '/'
  with_tool(() => {
    write_file("in", concat([first[..first.size - 1], good()]))
    expect run_command("in") == CommandResult {
      exit_code: 1,
      stdout: good_table("in", 2, 21),
      stderr: "readout: in: message 1 at byte 0 from /ABC5: refused: "
        + "cut off before the check character\n",
    }
  })
}

test "requests, acknowledgements and filler aren't problems" with scenarios {
  capture = concat(["\0/?!\r\n/ISK5\r\n", [0x06], "050\r\n", good()[7..], "\r\n"])
  with_tool(() => {
    expect run_command("", input: capture)
      == CommandResult { stdout: good_table("standard input", 1, 6) }
  })
}

test "the remains of readouts are reported, before and after a good one" with scenarios {
  with_tool(() => {
    write_file("in", concat([good()[8..], good(), "/LGZ4\r\n"]))
    expect run_command("in") == CommandResult {
      exit_code: 1,
      stdout: good_table("in", 1, 17),
      stderr: "readout: in: at byte 0: skipped 17 bytes outside any message\n"
        + "readout: in: at byte 42: skipped 7 bytes outside any message\n",
    }
  })
}

test "a bad file doesn't stop the others, and sets the exit code" with scenarios {
  with_tool(() => {
    write_file("good", good())
    write_file("empty", "")
    expect run_command("good missing empty good") == CommandResult {
      exit_code: 2,
      stdout: good_table("good", 1, 0).repeat(2),
      stderr: "readout: \"missing\": no such file or folder\nreadout: empty: no readout found\n",
    }
  })
}

test "help, and a wrong option" with scenarios {
  with_tool(() => {
    expect run_command("--help").stdout.contains("usage")
    expect run_command("--fast").exit_code == 2
  })
}

test "a reader that goes away ends the tool with 141" with scenarios {
  with_tool(() => {
    write_file("in", good())
    process = start_command("in")
    process.close_output()
    expect process.wait_for_exit(1m) == 141
  })
}

fn lines(texts: [Str]) -> Text { texts.map(text => "{text}\n").join("") }

const values_header = "capture,message,meter,address,part,value,unit"

fn damaged() -> List<u8> {
  readout("/ABC5X", "1.8.0(0007.0*kWh)\r\n!\r\n").replace("7", "8")
}

test "--csv has a row for each value, under its register's address" with scenarios {
  first = "F.F(00)\r\n1.8.0(0012.50*kWh)\r\n1.6.0(02.5*kW)(27-01-06 12:15)\r\n(01.9*kW)\r\nC.1.0()\r\n!\r\n"
  capture = readout("/LGZ4ZMD", first) + readout("/ABC5X", "(7)(8*V)\r\n1.8.0(001)\r\n!\r\n")
  stdout = lines([
    values_header,
    "standard input,1,/LGZ4ZMD,F.F,1,00,",
    "standard input,1,/LGZ4ZMD,1.8.0,1,0012.50,kWh",
    "standard input,1,/LGZ4ZMD,1.6.0,1,02.5,kW",
    "standard input,1,/LGZ4ZMD,1.6.0,2,27-01-06 12:15,",
    "standard input,1,/LGZ4ZMD,1.6.0,3,01.9,kW",
    "standard input,1,/LGZ4ZMD,C.1.0,1,,",
    "standard input,2,/ABC5X,,1,7,",
    "standard input,2,/ABC5X,,2,8,V",
    "standard input,2,/ABC5X,1.8.0,1,001,",
  ])
  with_tool(() => {
    expect run_command(each("--csv", "--csv --csv -"), input: capture) == CommandResult { stdout }
  })
}

test "--csv has one header for all its captures, and no row for a refused message" with scenarios {
  with_tool(() => {
    write_file("a,b.cap", readout(`/ABC5 3/4" V1,2`, "6.8(0012,50*MWh)\r\n0.0.0( 12 )\r\n!\r\n"))
    write_file("c.cap", damaged() + readout("/ABC5X", "C.1.0(say \"hi\")\r\n!\r\n"))
    expect run_command("--csv a,b.cap c.cap") == CommandResult {
      exit_code: 1,
      stdout: lines([
        values_header,
        `"a,b.cap",1,"/ABC5 3/4"" V1,2",6.8,1,"0012,50",MWh`,
        `"a,b.cap",1,"/ABC5 3/4"" V1,2",0.0.0,1, 12 ,`,
        `c.cap,2,/ABC5X,C.1.0,1,"say ""hi""",`,
      ]),
      stderr: "readout: c.cap: message 1 at byte 0 from /ABC5X: refused: "
        + "the check character is 0x7d, but the data gives 0x72\n",
    }
  })
}

test "--csv prints its header even if no row follows" with scenarios {
  stdout = lines([values_header])
  with_tool(() => {
    expect run_command("--csv", input: readout("/ABC5", "!\r\n")) == CommandResult { stdout }
    expect run_command("--csv gone") == CommandResult {
      exit_code: 2,
      stdout,
      stderr: "readout: \"gone\": no such file or folder\n",
    }
  })
}

test "a line break in a file's name doesn't break its row" with scenarios {
  with_tool(() => {
    write_file("a\r\nb", good())
    expect run_command("--csv 'a\r\nb'")
      == CommandResult { stdout: lines([values_header, "a\u{fffd}\u{fffd}b,1,/ISK5,F.F,1,00,x"]) }
  })
}
