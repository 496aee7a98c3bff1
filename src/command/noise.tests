// What the command does with the bytes between a meter's line and STX.
import server/scenarios { CommandResult, run_command }
import ./helpers { isk, lines, problems, seven_kwh, with_tool }
import /src/samples { data_block }

test "noise before STX is reported, and loses neither a readout nor a repeat" with scenarios {
  capture = concat([
    "/LGZ4ZMD\r\n\u{6}040\r\n\u{7f}",
    seven_kwh.block(),
    "/ISK5MT174\r\n\u{7}050\r\n",
    isk.block().replace("007", "006"),
    isk.repeat(),
  ])
  with_tool(() => {
    expect run_command("", input: capture) == CommandResult {
      exit_code: 1,
      stdout: seven_kwh.shown("standard input", 1, 0) + isk.shown("standard input", 3, 93),
      stderr: problems("standard input", [
        "at byte 16: skipped 1 byte between a meter's line and STX",
        "at byte 49: skipped 4 bytes between a meter's line and STX",
        "message 2 at byte 37 from /ISK5MT174: refused: "
          + "the check character is 0x77, but the data gives 0x76",
      ]),
    }
  })
}

test "five bytes, three letters, a slash or a NAK leave a block with no line" with scenarios {
  capture = concat([
    "/ABC5A\r\n\u{7f}x\r\n\u{6}040\r\nx~",
    data_block("1.8.0(1*kWh)\r\n!\r\n"),
    "/ABC5B\r\n{"\u{7f}".repeat(5)}",
    data_block("1.8.0(2*kWh)\r\n!\r\n"),
    "/ABC5C\r\nLGZ4\r\n",
    data_block("1.8.0(3*kWh)\r\n!\r\n"),
    "/ABC5D\r\n/",
    data_block("1.8.0(4*kWh)\r\n!\r\n"),
    "/ABC5E\r\n\u{15}",
    data_block("1.8.0(5*kWh)\r\n!\r\n"),
  ])
  with_tool(() => {
    outcome = run_command("--pick 1.8.0", input: capture)
    expect outcome.stdout
      == lines(["capture,message,meter,1.8.0,1.8.0 unit", "standard input,1,/ABC5A,1,kWh"])
    expect outcome.exit_code == 1 and outcome.stderr.count("refused: no identification line") == 4
  })
}

test "an acknowledgement that's echoed isn't a problem" with scenarios {
  capture = concat(["/?!\r\n/LGZ4ZMD\r\n\u{6}040\r\n\u{6}040\r\n", seven_kwh.block()])
  with_tool(() => {
    expect run_command("", input: capture)
      == CommandResult { stdout: seven_kwh.shown("standard input", 1, 5) }
  })
}

test "acknowledgements that differ aren't a problem" with scenarios {
  capture = concat(["/?00471100!\r\n/LGZ4ZMD\r\n\u{6}040\r\n\u{6}000\r\n", seven_kwh.block()])
  with_tool(() => {
    expect run_command("", input: capture)
      == CommandResult { stdout: seven_kwh.shown("standard input", 1, 13) }
  })
}
