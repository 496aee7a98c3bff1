// What the command reports of refused messages and stray bytes.
import server/scenarios { CommandResult, run_command, write_file }
import ./helpers { good, lines, problems, seven_kwh, tiny, values_header, with_tool }
import /src/samples { data_block, readout }

fn expect_problem(capture: [u8], problem: Str) {
  expect run_command("", input: capture)
    == CommandResult { exit_code: 1, stderr: problems("standard input", [problem]) }
}

test "each problem has its own words" with scenarios {
  refused = "message 1 at byte 0 from /ISK5: refused"
  with_tool(() => {
    expect_problem("", "no readout found")
    expect_problem(good()[..22], "{refused}: cut off before ETX")
    expect_problem(good()[..23], "{refused}: cut off before the check character")
    expect_problem(data_block("a(1)"), "message 1 at byte 0: refused: no identification line")
    expect_problem(
      readout("/ISK5", "a(1)b(2"),
      "{refused}: byte 15: expected a closing parenthesis",
    )
  })
}

test "a message that fails its check is reported, and the others are shown" with scenarios {
  with_tool(() => {
    write_file("in", concat([good(), good().replace("00", "01"), good()]))
    expect run_command("in") == CommandResult {
      exit_code: 1,
      stdout: tiny.shown("in", 1, 0) + tiny.shown("in", 3, 50),
      stderr: problems("in", [
        "message 2 at byte 25 from /ISK5: refused: "
          + "the check character is 0x5f, but the data gives 0x5e",
      ]),
    }
  })
}

test "a capture that's one byte short isn't taken for two readouts" with scenarios {
  first = readout("/ABC5", "C.1(0`)\r\n!\r\n")
  expect first.last() == '/'
  with_tool(() => {
    write_file("in", concat([first[..first.size - 1], good()]))
    expect run_command("in") == CommandResult {
      exit_code: 1,
      stdout: tiny.shown("in", 2, 21),
      stderr: problems("in", [
        "message 1 at byte 0 from /ABC5: refused: cut off before the check character",
      ]),
    }
  })
}

test "the next readout keeps its slash, even if that would pass the first one's check"
    with scenarios {
  capture = concat(["/ABC5\r\n\u{2}C.1(00F*kW)\r\n!\r\n\u{3}", seven_kwh.bytes()])
  with_tool(() => {
    expect run_command("", input: capture) == CommandResult {
      exit_code: 1,
      stdout: seven_kwh.shown("standard input", 2, 25),
      stderr: problems("standard input", [
        "message 1 at byte 0 from /ABC5: refused: cut off before the check character",
      ]),
    }
  })
}

test "a block with an added NUL, or one that's cut off in a unit, gives no row" with scenarios {
  capture = concat([
    readout("/ABC5", "F.F(00)\r\n1.8.0(1\u{0}2*kWh)\r\n!\r\n"),
    "/ISK5\r\n\u{2}C.3(500*imp/kWh",
    seven_kwh.bytes(),
  ])
  with_tool(() => {
    expect run_command("--csv", input: capture) == CommandResult {
      exit_code: 1,
      stdout: lines([values_header, "standard input,3,/LGZ4ZMD,1.8.0,1,7,kWh"]),
      stderr: problems("standard input", [
        "message 1 at byte 0 from /ABC5: refused: byte 24: a byte that isn't printable ASCII",
        "message 2 at byte 38 from /ISK5: refused: cut off before ETX",
      ]),
    }
  })
}

test "half a readout isn't shown, even if it passes its check" with scenarios {
  with_tool(
    () => expect_problem(
      "/LGZ4ZMD\r\n\u{2}F.F(05)\r\n\u{3}.",
      "message 1 at byte 0 from /LGZ4ZMD: refused: the closing ! is missing",
    )
  )
}

test "a block that a false ETX cut short is refused, and its rest is stray" with scenarios {
  with_tool(() => {
    write_file("in", concat([readout("/ISK5", "a(1)"), "(2)!", [0x03], "x"]))
    expect run_command("in") == CommandResult {
      exit_code: 1,
      stderr: problems("in", [
        "message 1 at byte 0 from /ISK5: refused: the closing ! is missing",
        "at byte 14: skipped 6 bytes outside any message",
      ]),
    }
  })
}

test "the remains of readouts are reported, before and after a good one" with scenarios {
  with_tool(() => {
    write_file("in", concat([good()[8..], good(), "/LGZ4\r\n"]))
    expect run_command("in") == CommandResult {
      exit_code: 1,
      stdout: tiny.shown("in", 1, 17),
      stderr: problems("in", [
        "at byte 0: skipped 17 bytes outside any message",
        "at byte 42: skipped 7 bytes outside any message",
      ]),
    }
  })
}

test "requests, acknowledgements and filler aren't problems" with scenarios {
  capture = concat(["\0/?!\r\n/ISK5\r\n", [0x06], "050\r\n", good()[7..], "\r\n"])
  with_tool(() => {
    expect run_command("", input: capture)
      == CommandResult { stdout: tiny.shown("standard input", 1, 6) }
  })
}
