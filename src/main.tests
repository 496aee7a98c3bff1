// These tests run the real main on a simulated machine.
import server/scenarios { CommandResult, run_command, start_command, write_file }
import ./command/helpers {
  Sample, good, isk, lgz, lines, problems, seven_kwh, tiny, values_header, with_tool,
}
import ./samples { data_block, readout, repeat_of, run_together }

test "a readout becomes a table" with scenarios {
  data = "0.0.0(00471100)\r\n1.8.0(001234.50*kWh)\r\n1.6.0(02.50*kW)(2701061215)\r\nC.5()\r\n!\r\n"
  table = """
    standard input: message 1 at byte 0 from /ISK5MT174-0001
    ADDRESS  VALUE       UNIT
    0.0.0    00471100
    1.8.0    001234.50   kWh
    1.6.0    02.50       kW
             2701061215
    C.5
    """
  with_tool(() => {
    expect run_command(each("", "-"), input: readout("/ISK5MT174-0001", data))
      == CommandResult { stdout: "{table}\n\n" }
  })
}

test "a message that fails its check is reported, and the others are shown" with scenarios {
  with_tool(() => {
    write_file("in", concat([good(), good().replace("00", "01"), good()]))
    expect run_command("in") == CommandResult {
      exit_code: 1,
      stdout: tiny.shown("in", 1, 0) + tiny.shown("in", 3, 50),
      stderr: problems("in", [
        "message 2 at byte 25 from /ISK5: refused: "
          + "the check character is 0x5f, but the data gives 0x5e",
      ]),
    }
  })
}

fn expect_problem(capture: [u8], problem: Str) {
  expect run_command("", input: capture)
    == CommandResult { exit_code: 1, stderr: problems("standard input", [problem]) }
}

test "each problem has its own words" with scenarios {
  refused = "message 1 at byte 0 from /ISK5: refused"
  with_tool(() => {
    expect_problem("", "no readout found")
    expect_problem(good()[..22], "{refused}: cut off before ETX")
    expect_problem(good()[..23], "{refused}: cut off before the check character")
    expect_problem(data_block("a(1)"), "message 1 at byte 0: refused: no identification line")
    expect_problem(
      readout("/ISK5", "a(1)b(2"),
      "{refused}: byte 15: expected a closing parenthesis",
    )
  })
}

test "a block that a false ETX cut short is refused, and its rest is stray" with scenarios {
  with_tool(() => {
    write_file("in", concat([readout("/ISK5", "a(1)"), "(2)!", [0x03], "x"]))
    expect run_command("in") == CommandResult {
      exit_code: 1,
      stderr: problems("in", [
        "message 1 at byte 0 from /ISK5: refused: the closing ! is missing",
        "at byte 14: skipped 6 bytes outside any message",
      ]),
    }
  })
}

test "a capture that's one byte short isn't taken for two readouts" with scenarios {
  first = readout("/ABC5", "C.1(0`)\r\n!\r\n")
  expect first.last() == '/'
  with_tool(() => {
    write_file("in", concat([first[..first.size - 1], good()]))
    expect run_command("in") == CommandResult {
      exit_code: 1,
      stdout: tiny.shown("in", 2, 21),
      stderr: problems("in", [
        "message 1 at byte 0 from /ABC5: refused: cut off before the check character",
      ]),
    }
  })
}

test "requests, acknowledgements and filler aren't problems" with scenarios {
  capture = concat(["\0/?!\r\n/ISK5\r\n", [0x06], "050\r\n", good()[7..], "\r\n"])
  with_tool(() => {
    expect run_command("", input: capture)
      == CommandResult { stdout: tiny.shown("standard input", 1, 6) }
  })
}

test "the remains of readouts are reported, before and after a good one" with scenarios {
  with_tool(() => {
    write_file("in", concat([good()[8..], good(), "/LGZ4\r\n"]))
    expect run_command("in") == CommandResult {
      exit_code: 1,
      stdout: tiny.shown("in", 1, 17),
      stderr: problems("in", [
        "at byte 0: skipped 17 bytes outside any message",
        "at byte 42: skipped 7 bytes outside any message",
      ]),
    }
  })
}

test "a bad file doesn't stop the others, and sets the exit code" with scenarios {
  with_tool(() => {
    write_file("good", good())
    write_file("empty", "")
    expect run_command("good missing empty good") == CommandResult {
      exit_code: 2,
      stdout: tiny.shown("good", 1, 0).repeat(2),
      stderr: problems(`"missing"`, ["no such file or folder"])
        + problems("empty", ["no readout found"]),
    }
  })
}

test "help, and a wrong option" with scenarios {
  with_tool(() => {
    expect run_command("--help").stdout.contains("usage")
    expect run_command("--fast").exit_code == 2
  })
}

test "a reader that goes away ends the tool with 141" with scenarios {
  with_tool(() => {
    write_file("in", good())
    process = start_command("in")
    process.close_output()
    expect process.wait_for_exit(1m) == 141
  })
}

fn damaged() -> List<u8> {
  readout("/ABC5X", "1.8.0(0007.0*kWh)\r\n!\r\n").replace("7", "8")
}

test "--csv has a row for each value, under its register's address" with scenarios {
  first = "F.F(00)\r\n1.8.0(0012.50*kWh)\r\n1.6.0(02.5*kW)(27-01-06 12:15)\r\n(01.9*kW)\r\nC.1.0()\r\n!\r\n"
  capture = readout("/LGZ4ZMD", first) + readout("/ABC5X", "(7)(8*V)\r\n1.8.0(001)\r\n!\r\n")
  stdout = lines([
    values_header,
    "standard input,1,/LGZ4ZMD,F.F,1,00,",
    "standard input,1,/LGZ4ZMD,1.8.0,1,0012.50,kWh",
    "standard input,1,/LGZ4ZMD,1.6.0,1,02.5,kW",
    "standard input,1,/LGZ4ZMD,1.6.0,2,27-01-06 12:15,",
    "standard input,1,/LGZ4ZMD,1.6.0,3,01.9,kW",
    "standard input,1,/LGZ4ZMD,C.1.0,1,,",
    "standard input,2,/ABC5X,,1,7,",
    "standard input,2,/ABC5X,,2,8,V",
    "standard input,2,/ABC5X,1.8.0,1,001,",
  ])
  with_tool(() => {
    expect run_command(each("--csv", "--csv --csv -"), input: capture) == CommandResult { stdout }
  })
}

test "--csv has one header for all its captures, and no row for a refused message" with scenarios {
  with_tool(() => {
    write_file("a,b.cap", readout(`/ABC5 3/4" V1,2`, "6.8(0012,50*MWh)\r\n0.0.0( 12 )\r\n!\r\n"))
    write_file("c.cap", damaged() + readout("/ABC5X", "C.1.0(say \"hi\")\r\n!\r\n"))
    expect run_command("--csv a,b.cap c.cap") == CommandResult {
      exit_code: 1,
      stdout: lines([
        values_header,
        `"a,b.cap",1,"/ABC5 3/4"" V1,2",6.8,1,"0012,50",MWh`,
        `"a,b.cap",1,"/ABC5 3/4"" V1,2",0.0.0,1, 12 ,`,
        `c.cap,2,/ABC5X,C.1.0,1,"say ""hi""",`,
      ]),
      stderr: problems("c.cap", [
        "message 1 at byte 0 from /ABC5X: refused: "
          + "the check character is 0x7d, but the data gives 0x72",
      ]),
    }
  })
}

test "--csv prints its header even if no row follows" with scenarios {
  stdout = lines([values_header])
  with_tool(() => {
    expect run_command("--csv", input: readout("/ABC5", "!\r\n")) == CommandResult { stdout }
    expect run_command("--csv gone") == CommandResult {
      exit_code: 2,
      stdout,
      stderr: problems(`"gone"`, ["no such file or folder"]),
    }
  })
}

test "a line break in a file's name doesn't break its row" with scenarios {
  with_tool(() => {
    write_file("a\r\nb", good())
    expect run_command("--csv 'a\r\nb'")
      == CommandResult { stdout: lines([values_header, "a\u{fffd}\u{fffd}b,1,/ISK5,F.F,1,00,x"]) }
  })
}

fn readout_of(meter: Str, data: [Str]) -> List<u8> {
  readout(meter, "{data.join("\r\n")}\r\n!\r\n")
}

test "--pick finds a register however each meter writes it" with scenarios {
  first = readout_of("/ISk5MT174-0001", [
    "1-0:0.0.0*255(00471100)",
    "1-0:1.8.0*01(0000900.0*kWh)",
    "1-0:1.8.0*255(0001000.0*kWh)",
    "1-0:1.6.0*255(02.50*kW)(2701061215)",
  ])
  second = readout_of("/LGZ4ZMD", [
    "1.6.0(1.0*kW)(26-12-24 18:00)",
    "11.8.0(5*kWh)",
    "1.8.0(012.3*MWh)",
    "1.8.0&01(011.0*MWh)",
    "0.0.0(0815)",
  ])
  third = readout_of("/EMH5LZQJ", ["1-1:0.0.0(99)", "1-1:1.8.0(77)", "1-1:1.6.0(0.0*kW)()"])
  with_tool(() => {
    write_file("a.cap", first)
    write_file("b.cap", second + third)
    expect run_command("--pick 0.0.0,1.8.0,1.6.0,1.6.0/2 a.cap b.cap") == CommandResult {
      stdout: lines([
        "capture,message,meter,0.0.0,0.0.0 unit,1.8.0,1.8.0 unit,"
          + "1.6.0,1.6.0 unit,1.6.0/2,1.6.0/2 unit",
        "a.cap,1,/ISk5MT174-0001,00471100,,0001000.0,kWh,02.50,kW,2701061215,",
        "b.cap,1,/LGZ4ZMD,0815,,012.3,MWh,1.0,kW,26-12-24 18:00,",
        "b.cap,2,/EMH5LZQJ,99,,77,,0.0,kW,,",
      ]),
    }
  })
}

test "a missing name is reported, and isn't filled in from another readout" with scenarios {
  capture = readout_of("/ABC5X", ["1.8.0(10*kWh)(2701060000)", "1.8.0*01(09*kWh)"])
    + readout_of("/ABC5Y", ["1-1:1.8.0*01(19*kWh)"])
    + readout_of("/ABC5Z", ["1.8.0(30*kWh)", "1.8.0*01(29*kWh)"])
  with_tool(() => {
    expect run_command("--pick '1.8.0,1.8.0*01,1.8.0/2'", input: capture) == CommandResult {
      exit_code: 1,
      stdout: lines([
        "capture,message,meter,1.8.0,1.8.0 unit,1.8.0*01,1.8.0*01 unit,1.8.0/2,1.8.0/2 unit",
        "standard input,1,/ABC5X,10,kWh,09,kWh,2701060000,",
        "standard input,2,/ABC5Y,,,19,kWh,,",
        "standard input,3,/ABC5Z,30,kWh,29,kWh,,",
      ]),
      stderr: problems("standard input", [
        "message 2 at byte 59 from /ABC5Y: missing: 1.8.0",
        "message 2 at byte 59 from /ABC5Y: missing: 1.8.0/2",
        "message 3 at byte 95 from /ABC5Z: missing: 1.8.0/2",
      ]),
    }
  })
}

test "an ambiguous name is reported, and a repeat isn't" with scenarios {
  capture = readout_of("/EMH5LZQJ", [
    "C.1.0(0042)",
    "0.9.1(120000)",
    "1-1:1.8.0(11.0*kWh)",
    "1-2:1.8.0*255(22.0*kWh)",
    "C.1.0(0042)",
    "0.9.1(120007)",
  ])
  with_tool(() => {
    expect run_command("--csv --pick 1.8.0,1-2:1.8.0,C.1.0,0.9.1", input: capture)
      == CommandResult {
        exit_code: 1,
        stdout: lines([
          "capture,message,meter,1.8.0,1.8.0 unit,1-2:1.8.0,1-2:1.8.0 unit,"
            + "C.1.0,C.1.0 unit,0.9.1,0.9.1 unit",
          "standard input,1,/EMH5LZQJ,,,22.0,kWh,0042,,,",
        ]),
        stderr: problems("standard input", [
          "message 1 at byte 0 from /EMH5LZQJ: ambiguous: 1.8.0",
          "message 1 at byte 0 from /EMH5LZQJ: ambiguous: 0.9.1",
        ]),
      }
  })
}

test "--pick prints its header even if no row follows" with scenarios {
  with_tool(() => {
    write_file("bad.cap", damaged())
    expect run_command("--pick 1.8.0 gone.cap bad.cap") == CommandResult {
      exit_code: 2,
      stdout: "capture,message,meter,1.8.0,1.8.0 unit\n",
      stderr: problems(`"gone.cap"`, ["no such file or folder"]) + problems("bad.cap", [
        "message 1 at byte 0 from /ABC5X: refused: "
          + "the check character is 0x7d, but the data gives 0x72",
      ]),
    }
  })
}

test "a name heads its columns as it was typed, each time that it's given" with scenarios {
  stdout = lines([
    `capture,message,meter,"a""/01","a""/01 unit","a""/01","a""/01 unit"`,
    `standard input,1,/ABC5,"1,5","""","1,5",""""`,
  ])
  with_tool(() => {
    expect run_command(`--pick 'a"/01,a"/01'`, input: readout("/ABC5", `a"(1,5*")!`))
      == CommandResult { stdout }
  })
}

fn expect_wrong(arguments: Str, reason: Str) {
  outcome = run_command(arguments, input: good())
  expect outcome.exit_code == 2 and outcome.stdout == ""
  expect outcome.stderr.contains(reason)
}

test "a wrong --pick gives no output" with scenarios {
  with_tool(() => {
    expect_wrong("--pick 1.8.0,1.6.0/0", "a whole number from 1 up")
    expect_wrong("--pick 1.8.0,", "a name has no address")
    expect_wrong("--csv --pick ''", "a name has no address")
    expect_wrong("--pick é", "isn't printable ASCII")
    expect_wrong("--pick F.F --pick=F.F", "--pick was given twice")
    expect_wrong("--pick", "needs a value")
  })
}

const lgz_mismatch = "from /LGZ4ZMD: refused: the check character is 0x79, but the data gives"

test "a repeat is shown, and the damaged message before it is still reported" with scenarios {
  with_tool(() => {
    expect run_command("", input: lgz.bytes().replace("12.", "13.") + lgz.repeat())
      == CommandResult {
        exit_code: 1,
        stdout: lgz.shown("standard input", 2, 54),
        stderr: problems("standard input", ["message 1 at byte 0 {lgz_mismatch} 0x78"]),
      }
  })
}

test "a good message and its repeat are both shown, each with its own readings" with scenarios {
  later = Sample {
    ..lgz,
    data: lgz.data.replace("12.50", "12.51"),
    rows: lgz.rows.replace("12.50", "12.51"),
  }

  capture = concat([lgz.bytes(), "\r\n\u{15}\0 ", later.block()])
  stdout = lgz.shown("standard input", 1, 0) + later.shown("standard input", 2, 58)
  with_tool(() => {
    expect run_command("", input: capture) == CommandResult { stdout }
  })
}

test "a damaged repeat is refused under its meter's name" with scenarios {
  with_tool(() => {
    expect run_command("", input: lgz.bytes() + lgz.repeat().replace("12.", "13."))
      == CommandResult {
        exit_code: 1,
        stdout: lgz.shown("standard input", 1, 0),
        stderr: problems("standard input", ["message 2 at byte 54 {lgz_mismatch} 0x78"]),
      }
  })
}

test "--csv has the rows of a repeat of a repeat" with scenarios {
  capture = concat([
    "/?!\r\n/LGZ4ZMD\r\n\u{6}040\r\n",
    lgz.block().replace("12.", "13."),
    lgz.repeat().replace("47", "43"),
    lgz.repeat(),
    "/?!\r\n/ISK5MT174\r\n\u{6}050\r\n",
    isk.block(),
  ])
  with_tool(() => {
    expect run_command("--csv", input: capture) == CommandResult {
      exit_code: 1,
      stdout: lines([
        values_header,
        "standard input,3,/LGZ4ZMD,0.0.0,1,00471100,",
        "standard input,3,/LGZ4ZMD,1.8.0,1,0012.50,kWh",
        "standard input,4,/ISK5MT174,0.0.0,1,0815,",
        "standard input,4,/ISK5MT174,1.8.0,1,007.0,kWh",
      ]),
      stderr: problems("standard input", [
        "message 1 at byte 5 {lgz_mismatch} 0x78",
        "message 2 at byte 65 {lgz_mismatch} 0x7d",
      ]),
    }
  })
}

test "--pick has a repeat's row under the latest meter" with scenarios {
  capture = lgz.bytes() + isk.bytes().replace("007", "006") + isk.repeat()
  with_tool(() => {
    expect run_command("--pick 0.0.0,1.8.0", input: capture) == CommandResult {
      exit_code: 1,
      stdout: lines([
        "capture,message,meter,0.0.0,0.0.0 unit,1.8.0,1.8.0 unit",
        "standard input,1,/LGZ4ZMD,00471100,,0012.50,kWh",
        "standard input,3,/ISK5MT174,0815,,007.0,kWh",
      ]),
      stderr: problems("standard input", [
        "message 2 at byte 53 from /ISK5MT174: refused: "
          + "the check character is 0x77, but the data gives 0x76",
      ]),
    }
  })
}

test "a capture's first block is no repeat, and nor is the one after it" with scenarios {
  with_tool(() => {
    write_file("a.cap", lgz.bytes())
    write_file("b.cap", isk.repeat() + isk.repeat())
    expect run_command("a.cap b.cap") == CommandResult {
      exit_code: 1,
      stdout: lgz.shown("a.cap", 1, 0),
      stderr: problems("b.cap", [
        "at byte 0: skipped 1 byte outside any message",
        "message 1 at byte 1: refused: no identification line",
        "at byte 38: skipped 1 byte outside any message",
        "message 2 at byte 39: refused: no identification line",
      ]),
    }
  })
}

test "a NAK before a readout that has its own line is stray" with scenarios {
  with_tool(() => {
    expect run_command("", input: concat([lgz.bytes(), "\u{15}", isk.bytes()])) == CommandResult {
      exit_code: 1,
      stdout: lgz.shown("standard input", 1, 0) + isk.shown("standard input", 2, 54),
      stderr: problems("standard input", ["at byte 53: skipped 1 byte outside any message"]),
    }
  })
}

test "a block after two NAKs, or after a message that was cut off, is no repeat" with scenarios {
  capture = concat([
    lgz.bytes().replace("12.", "13."),
    "\u{15}",
    lgz.repeat(),
    "/ISK5MT174\r\n\u{2}0.0.0(0815)\r\n1.8.0(",
    isk.repeat(),
  ])
  with_tool(() => {
    expect run_command("", input: capture) == CommandResult {
      exit_code: 1,
      stderr: problems("standard input", [
        "message 1 at byte 0 {lgz_mismatch} 0x78",
        "at byte 53: skipped 2 bytes outside any message",
        "message 2 at byte 55: refused: no identification line",
        "message 3 at byte 98 from /ISK5MT174: refused: cut off before ETX",
        "message 4 at byte 131: refused: no identification line",
      ]),
    }
  })
}

test "one meter's repeat isn't shown under the name of a meter that was cut off" with scenarios {
  capture = run_together("/LGZ4\r\n\u{2}1.8.0(00", "/?!\r\n/ISK5MT174\r", seven_kwh.data)
    + seven_kwh.repeat()
  with_tool(() => {
    expect run_command("", input: capture) == CommandResult {
      exit_code: 1,
      stderr: problems("standard input", [
        "message 1 at byte 0 from /LGZ4: refused: "
          + "the check character is 0x53, but the data gives 0x19",
        "at byte 51: skipped 1 byte outside any message",
        "message 2 at byte 52: refused: no identification line",
      ]),
    }
  })
}

test "a second meter is noticed with no request, no slash or an unusual name" with scenarios {
  head = "/ISK5MT174\r\n\u{2}0.0.0(00471"
  no_request = run_together("{head}100)\r\n1.", "/LGZ4ZMD\r", isk.data)
  no_slash = run_together("{head}100)\r\n1.", "/?!\r\nLGZ4ZMD\r\n\u{6}050\r\n", isk.data)
  unusual = run_together(head, "/abc5\r\n", isk.data)
  with_tool(() => {
    write_file("a.cap", no_request + isk.repeat())
    write_file("b.cap", no_slash + isk.repeat())
    write_file("c.cap", unusual + isk.repeat() + seven_kwh.bytes())

    outcome = run_command("--csv a.cap b.cap c.cap")
    expect outcome.stdout == lines([values_header, "c.cap,3,/LGZ4ZMD,1.8.0,1,7,kWh"])
    expect outcome.exit_code == 1 and outcome.stderr.count("refused: no identification line") == 3
  })
}

// A readout in which `sent` arrives as `arrived`, and then its intact repeat.
fn repaired(meter: Str, reading: Str, sent: Str, arrived: Str) -> List<u8> {
  data = "{reading}\r\n!\r\n"
  readout(meter, data).replace(sent, arrived) + repeat_of(data)
}

test "a damaged reading with a slash doesn't lose its repeat" with scenarios {
  noise = each("\u{10}", "\0")
  capture = repaired("/LGZ4ZMD", "0.3.1(500*imp/KVARH)", "500", "5{noise}0")
    + repaired("/ISK5MT174", "C.1.6(FDF5)", "(", "/")
    + repaired("/ABC5X", "0.9.2(06/JAN 27)", "06", "0{noise}")
  with_tool(() => {
    outcome = run_command("--csv", input: capture)
    expect outcome.stdout == lines([
      values_header,
      "standard input,2,/LGZ4ZMD,0.3.1,1,500,imp/KVARH",
      "standard input,4,/ISK5MT174,C.1.6,1,FDF5,",
      "standard input,6,/ABC5X,0.9.2,1,06/JAN 27,",
    ])
    expect outcome.exit_code == 1 and outcome.stderr.lines().size == 3
    expect outcome.stderr.count("refused: the check character is") == 3
  })
}

const missing_mark = "refused: the closing ! is missing"

test "half a readout isn't shown, even if it passes its check" with scenarios {
  with_tool(
    () => expect_problem(
      "/LGZ4ZMD\r\n\u{2}F.F(05)\r\n\u{3}.",
      "message 1 at byte 0 from /LGZ4ZMD: {missing_mark}",
    )
  )
}

test "a good repeat of a block with no closing ! is shown" with scenarios {
  capture = readout("/LGZ4ZMD", "F.F(05)\r\n")
    + repeat_of("F.F(05)\r\nC.1.0(0042)\r\n{seven_kwh.data}")
    + readout("/ISK5MT174", "0.0.0(0815)\r\n1.8.0(007.0*kWh)\r\n")
  with_tool(() => {
    expect run_command("--csv", input: capture) == CommandResult {
      exit_code: 1,
      stdout: lines([
        values_header,
        "standard input,2,/LGZ4ZMD,F.F,1,05,",
        "standard input,2,/LGZ4ZMD,C.1.0,1,0042,",
        "standard input,2,/LGZ4ZMD,1.8.0,1,7,kWh",
      ]),
      stderr: problems("standard input", [
        "message 1 at byte 0 from /LGZ4ZMD: {missing_mark}",
        "message 3 at byte 65 from /ISK5MT174: {missing_mark}",
      ]),
    }
  })
}

test "noise before STX is reported, and loses neither a readout nor a repeat" with scenarios {
  capture = concat([
    "/LGZ4ZMD\r\n\u{6}040\r\n\u{7f}",
    seven_kwh.block(),
    "/ISK5MT174\r\n\u{7}050\r\n",
    isk.block().replace("007", "006"),
    isk.repeat(),
  ])
  with_tool(() => {
    expect run_command("", input: capture) == CommandResult {
      exit_code: 1,
      stdout: seven_kwh.shown("standard input", 1, 0) + isk.shown("standard input", 3, 93),
      stderr: problems("standard input", [
        "at byte 16: skipped 1 byte between a meter's line and STX",
        "at byte 49: skipped 4 bytes between a meter's line and STX",
        "message 2 at byte 37 from /ISK5MT174: refused: "
          + "the check character is 0x77, but the data gives 0x76",
      ]),
    }
  })
}

test "an acknowledgement that's echoed isn't a problem" with scenarios {
  capture = concat(["/?!\r\n/LGZ4ZMD\r\n\u{6}040\r\n\u{6}040\r\n", seven_kwh.block()])
  with_tool(() => {
    expect run_command("", input: capture)
      == CommandResult { stdout: seven_kwh.shown("standard input", 1, 5) }
  })
}

test "five bytes, three letters, a slash or a NAK leave a block with no line" with scenarios {
  capture = concat([
    "/ABC5A\r\n\u{7f}x\r\n\u{6}040\r\nx~",
    data_block("1.8.0(1*kWh)\r\n!\r\n"),
    "/ABC5B\r\n{"\u{7f}".repeat(5)}",
    data_block("1.8.0(2*kWh)\r\n!\r\n"),
    "/ABC5C\r\nLGZ4\r\n",
    data_block("1.8.0(3*kWh)\r\n!\r\n"),
    "/ABC5D\r\n/",
    data_block("1.8.0(4*kWh)\r\n!\r\n"),
    "/ABC5E\r\n\u{15}",
    data_block("1.8.0(5*kWh)\r\n!\r\n"),
  ])
  with_tool(() => {
    outcome = run_command("--pick 1.8.0", input: capture)
    expect outcome.stdout
      == lines(["capture,message,meter,1.8.0,1.8.0 unit", "standard input,1,/ABC5A,1,kWh"])
    expect outcome.exit_code == 1 and outcome.stderr.count("refused: no identification line") == 4
  })
}
