// What the command does with a block that is sent again after NAK.
import server/scenarios { CommandResult, run_command, write_file }
import ./helpers { Sample, isk, lgz, lines, problems, seven_kwh, values_header, with_tool }
import /src/samples { readout, repeat_of, run_together }

const lgz_mismatch = "from /LGZ4ZMD: refused: the check character is 0x79, but the data gives"

// A readout in which `sent` arrives as `arrived`, and then its intact repeat.
fn repaired(meter: Str, reading: Str, sent: Str, arrived: Str) -> List<u8> {
  data = "{reading}\r\n!\r\n"
  readout(meter, data).replace(sent, arrived) + repeat_of(data)
}

test "a repeat is shown, and the damaged message before it is still reported" with scenarios {
  with_tool(() => {
    expect run_command("", input: lgz.bytes().replace("12.", "13.") + lgz.repeat())
      == CommandResult {
        exit_code: 1,
        stdout: lgz.shown("standard input", 2, 54),
        stderr: problems("standard input", ["message 1 at byte 0 {lgz_mismatch} 0x78"]),
      }
  })
}

test "a good message and its repeat are both shown, each with its own readings" with scenarios {
  later = Sample {
    ..lgz,
    data: lgz.data.replace("12.50", "12.51"),
    rows: lgz.rows.replace("12.50", "12.51"),
  }

  capture = concat([lgz.bytes(), "\r\n\u{15}\0 ", later.block()])
  stdout = lgz.shown("standard input", 1, 0) + later.shown("standard input", 2, 58)
  with_tool(() => {
    expect run_command("", input: capture) == CommandResult { stdout }
  })
}

test "a damaged repeat is refused under its meter's name" with scenarios {
  with_tool(() => {
    expect run_command("", input: lgz.bytes() + lgz.repeat().replace("12.", "13."))
      == CommandResult {
        exit_code: 1,
        stdout: lgz.shown("standard input", 1, 0),
        stderr: problems("standard input", ["message 2 at byte 54 {lgz_mismatch} 0x78"]),
      }
  })
}

test "a good repeat of a block with no closing ! is shown" with scenarios {
  capture = readout("/LGZ4ZMD", "F.F(05)\r\n")
    + repeat_of("F.F(05)\r\nC.1.0(0042)\r\n{seven_kwh.data}")
    + readout("/ISK5MT174", "0.0.0(0815)\r\n1.8.0(007.0*kWh)\r\n")
  with_tool(() => {
    expect run_command("--csv", input: capture) == CommandResult {
      exit_code: 1,
      stdout: lines([
        values_header,
        "standard input,2,/LGZ4ZMD,F.F,1,05,",
        "standard input,2,/LGZ4ZMD,C.1.0,1,0042,",
        "standard input,2,/LGZ4ZMD,1.8.0,1,7,kWh",
      ]),
      stderr: problems("standard input", [
        "message 1 at byte 0 from /LGZ4ZMD: refused: the closing ! is missing",
        "message 3 at byte 65 from /ISK5MT174: refused: the closing ! is missing",
      ]),
    }
  })
}

test "a damaged reading with a slash doesn't lose its repeat" with scenarios {
  noise = each("\u{10}", "\0")
  capture = repaired("/LGZ4ZMD", "0.3.1(500*imp/KVARH)", "500", "5{noise}0")
    + repaired("/ISK5MT174", "C.1.6(FDF5)", "(", "/")
    + repaired("/ABC5X", "0.9.2(06/JAN 27)", "06", "0{noise}")
  with_tool(() => {
    outcome = run_command("--csv", input: capture)
    expect outcome.stdout == lines([
      values_header,
      "standard input,2,/LGZ4ZMD,0.3.1,1,500,imp/KVARH",
      "standard input,4,/ISK5MT174,C.1.6,1,FDF5,",
      "standard input,6,/ABC5X,0.9.2,1,06/JAN 27,",
    ])
    expect outcome.exit_code == 1 and outcome.stderr.lines().size == 3
    expect outcome.stderr.count("refused: the check character is") == 3
  })
}

test "--csv has the rows of a repeat of a repeat" with scenarios {
  capture = concat([
    "/?!\r\n/LGZ4ZMD\r\n\u{6}040\r\n",
    lgz.block().replace("12.", "13."),
    lgz.repeat().replace("47", "43"),
    lgz.repeat(),
    "/?!\r\n/ISK5MT174\r\n\u{6}050\r\n",
    isk.block(),
  ])
  with_tool(() => {
    expect run_command("--csv", input: capture) == CommandResult {
      exit_code: 1,
      stdout: lines([
        values_header,
        "standard input,3,/LGZ4ZMD,0.0.0,1,00471100,",
        "standard input,3,/LGZ4ZMD,1.8.0,1,0012.50,kWh",
        "standard input,4,/ISK5MT174,0.0.0,1,0815,",
        "standard input,4,/ISK5MT174,1.8.0,1,007.0,kWh",
      ]),
      stderr: problems("standard input", [
        "message 1 at byte 5 {lgz_mismatch} 0x78",
        "message 2 at byte 65 {lgz_mismatch} 0x7d",
      ]),
    }
  })
}

test "--pick has a repeat's row under the latest meter" with scenarios {
  capture = lgz.bytes() + isk.bytes().replace("007", "006") + isk.repeat()
  with_tool(() => {
    expect run_command("--pick 0.0.0,1.8.0", input: capture) == CommandResult {
      exit_code: 1,
      stdout: lines([
        "capture,message,meter,0.0.0,0.0.0 unit,1.8.0,1.8.0 unit",
        "standard input,1,/LGZ4ZMD,00471100,,0012.50,kWh",
        "standard input,3,/ISK5MT174,0815,,007.0,kWh",
      ]),
      stderr: problems("standard input", [
        "message 2 at byte 53 from /ISK5MT174: refused: "
          + "the check character is 0x77, but the data gives 0x76",
      ]),
    }
  })
}

test "a capture's first block is no repeat, and nor is the one after it" with scenarios {
  with_tool(() => {
    write_file("a.cap", lgz.bytes())
    write_file("b.cap", isk.repeat() + isk.repeat())
    expect run_command("a.cap b.cap") == CommandResult {
      exit_code: 1,
      stdout: lgz.shown("a.cap", 1, 0),
      stderr: problems("b.cap", [
        "at byte 0: skipped 1 byte outside any message",
        "message 1 at byte 1: refused: no identification line",
        "at byte 38: skipped 1 byte outside any message",
        "message 2 at byte 39: refused: no identification line",
      ]),
    }
  })
}

test "a NAK before a readout that has its own line is stray" with scenarios {
  with_tool(() => {
    expect run_command("", input: concat([lgz.bytes(), "\u{15}", isk.bytes()])) == CommandResult {
      exit_code: 1,
      stdout: lgz.shown("standard input", 1, 0) + isk.shown("standard input", 2, 54),
      stderr: problems("standard input", ["at byte 53: skipped 1 byte outside any message"]),
    }
  })
}

test "a block after two NAKs, or after a message that was cut off, is no repeat" with scenarios {
  capture = concat([
    lgz.bytes().replace("12.", "13."),
    "\u{15}",
    lgz.repeat(),
    "/ISK5MT174\r\n\u{2}0.0.0(0815)\r\n1.8.0(",
    isk.repeat(),
  ])
  with_tool(() => {
    expect run_command("", input: capture) == CommandResult {
      exit_code: 1,
      stderr: problems("standard input", [
        "message 1 at byte 0 {lgz_mismatch} 0x78",
        "at byte 53: skipped 2 bytes outside any message",
        "message 2 at byte 55: refused: no identification line",
        "message 3 at byte 98 from /ISK5MT174: refused: cut off before ETX",
        "message 4 at byte 131: refused: no identification line",
      ]),
    }
  })
}

test "one meter's repeat isn't shown under the name of a meter that was cut off" with scenarios {
  capture = run_together("/LGZ4\r\n\u{2}1.8.0(00", "/?!\r\n/ISK5MT174\r", seven_kwh.data)
    + seven_kwh.repeat()
  with_tool(() => {
    expect run_command("", input: capture) == CommandResult {
      exit_code: 1,
      stderr: problems("standard input", [
        "message 1 at byte 0 from /LGZ4: refused: "
          + "the check character is 0x53, but the data gives 0x19",
        "at byte 51: skipped 1 byte outside any message",
        "message 2 at byte 52: refused: no identification line",
      ]),
    }
  })
}

test "a second meter is noticed with no request, no slash or an unusual name" with scenarios {
  head = "/ISK5MT174\r\n\u{2}0.0.0(00471"
  no_request = run_together("{head}100)\r\n1.", "/LGZ4ZMD\r", isk.data)
  no_slash = run_together("{head}100)\r\n1.", "/?!\r\nLGZ4ZMD\r\n\u{6}050\r\n", isk.data)
  unusual = run_together(head, "/abc5\r\n", isk.data)
  with_tool(() => {
    write_file("a.cap", no_request + isk.repeat())
    write_file("b.cap", no_slash + isk.repeat())
    write_file("c.cap", unusual + isk.repeat() + seven_kwh.bytes())

    outcome = run_command("--csv a.cap b.cap c.cap")
    expect outcome.stdout == lines([values_header, "c.cap,3,/LGZ4ZMD,1.8.0,1,7,kWh"])
    expect outcome.exit_code == 1 and outcome.stderr.count("refused: no identification line") == 3
  })
}

test "a unit that lost its ) may be another meter, but the meter's own line isn't" with scenarios {
  capture = repaired("/ISK5", "C.3(500*imp/kWh)", ")", "5")
    + run_together("/LGZ4ZMD\r\n\u{2}1.8.", "/LGZ4ZMD\r\n", seven_kwh.data)
    + seven_kwh.repeat()
  with_tool(() => {
    expect run_command("--csv", input: capture) == CommandResult {
      exit_code: 1,
      stdout: lines([values_header, "standard input,4,/LGZ4ZMD,1.8.0,1,7,kWh"]),
      stderr: problems("standard input", [
        "message 1 at byte 0 from /ISK5: refused: "
          + "the check character is 0x6d, but the data gives 0x71",
        "at byte 31: skipped 1 byte outside any message",
        "message 2 at byte 32: refused: no identification line",
        "message 3 at byte 56 from /LGZ4ZMD: refused: "
          + "the check character is 0x53, but the data gives 0x44",
      ]),
    }
  })
}
