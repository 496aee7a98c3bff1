// What the command prints with --csv.
import server/scenarios { CommandResult, run_command, write_file }
import ./helpers { damaged, good, lines, problems, values_header, with_tool }
import /src/samples { readout }

test "--csv has a row for each value, under its register's address" with scenarios {
  first = "F.F(00)\r\n1.8.0(0012.50*kWh)\r\n1.6.0(02.5*kW)(27-01-06 12:15)\r\n(01.9*kW)\r\nC.1.0()\r\n!\r\n"
  capture = readout("/LGZ4ZMD", first) + readout("/ABC5X", "(7)(8*V)\r\n1.8.0(001)\r\n!\r\n")
  stdout = lines([
    values_header,
    "standard input,1,/LGZ4ZMD,F.F,1,00,",
    "standard input,1,/LGZ4ZMD,1.8.0,1,0012.50,kWh",
    "standard input,1,/LGZ4ZMD,1.6.0,1,02.5,kW",
    "standard input,1,/LGZ4ZMD,1.6.0,2,27-01-06 12:15,",
    "standard input,1,/LGZ4ZMD,1.6.0,3,01.9,kW",
    "standard input,1,/LGZ4ZMD,C.1.0,1,,",
    "standard input,2,/ABC5X,,1,7,",
    "standard input,2,/ABC5X,,2,8,V",
    "standard input,2,/ABC5X,1.8.0,1,001,",
  ])
  with_tool(() => {
    expect run_command(each("--csv", "--csv --csv -"), input: capture) == CommandResult { stdout }
  })
}

test "--csv has one header for all its captures, and no row for a refused message" with scenarios {
  with_tool(() => {
    write_file("a,b.cap", readout(`/ABC5 3/4" V1,2`, "6.8(0012,50*MWh)\r\n0.0.0( 12 )\r\n!\r\n"))
    write_file("c.cap", damaged() + readout("/ABC5X", "C.1.0(say \"hi\")\r\n!\r\n"))
    expect run_command("--csv a,b.cap c.cap") == CommandResult {
      exit_code: 1,
      stdout: lines([
        values_header,
        `"a,b.cap",1,"/ABC5 3/4"" V1,2",6.8,1,"0012,50",MWh`,
        `"a,b.cap",1,"/ABC5 3/4"" V1,2",0.0.0,1, 12 ,`,
        `c.cap,2,/ABC5X,C.1.0,1,"say ""hi""",`,
      ]),
      stderr: problems("c.cap", [
        "message 1 at byte 0 from /ABC5X: refused: "
          + "the check character is 0x7d, but the data gives 0x72",
      ]),
    }
  })
}

test "--csv prints its header even if no row follows" with scenarios {
  stdout = lines([values_header])
  with_tool(() => {
    expect run_command("--csv", input: readout("/ABC5", "!\r\n")) == CommandResult { stdout }
    expect run_command("--csv gone") == CommandResult {
      exit_code: 2,
      stdout,
      stderr: problems(`"gone"`, ["no such file or folder"]),
    }
  })
}

test "a line break in a file's name doesn't break its row" with scenarios {
  with_tool(() => {
    write_file("a\r\nb", good())
    expect run_command("--csv 'a\r\nb'")
      == CommandResult { stdout: lines([values_header, "a\u{fffd}\u{fffd}b,1,/ISK5,F.F,1,00,x"]) }
  })
}

test "a check character that looks like STX, ETX, NAK, a slash or NUL costs no row" with scenarios {
  capture = concat([
    "/ABC5M1\r\n\u{2}C.1(1000*V)\r\n!\r\n\u{3}\u{2}",
    "/ABC5M2\r\n\u{2}C.1(1001*V)\r\n!\r\n\u{3}\u{3}",
    "/ABC5M3\r\n\u{2}C.1(108E*kW)\r\n!\r\n\u{3}\u{15}",
    "/ABC5M4\r\n\u{2}C.1(00F*kW)\r\n!\r\n\u{3}/",
    "/ABC5M5\r\n\u{2}C.1(1000*kWh)\r\n!\r\n\u{3}\0",
  ])
  stdout = lines([
    values_header,
    "standard input,1,/ABC5M1,C.1,1,1000,V",
    "standard input,2,/ABC5M2,C.1,1,1001,V",
    "standard input,3,/ABC5M3,C.1,1,108E,kW",
    "standard input,4,/ABC5M4,C.1,1,00F,kW",
    "standard input,5,/ABC5M5,C.1,1,1000,kWh",
  ])
  with_tool(() => {
    expect run_command("--csv", input: capture) == CommandResult { stdout }
  })
}
