// Tests the command line, files and streams. The tests of what the command prints are in command/.
import server/scenarios { CommandResult, run_command, start_command, write_file }
import ./command/helpers { Sample, good, problems, seven_kwh, tiny, with_tool }

fn expect_wrong(arguments: Str, reason: Str) {
  outcome = run_command(arguments, input: good())
  expect outcome.exit_code == 2 and outcome.stdout == ""
  expect outcome.stderr.contains(reason)
}

test "help, and a wrong option" with scenarios {
  with_tool(() => {
    expect run_command("--help").stdout.contains("usage")
    expect run_command("--fast").exit_code == 2
  })
}

test "a wrong --pick gives no output" with scenarios {
  with_tool(() => {
    expect_wrong("--pick 1.8.0,1.6.0/0", "a whole number from 1 up")
    expect_wrong("--pick 1.8.0,", "a name has no address")
    expect_wrong("--csv --pick ''", "a name has no address")
    expect_wrong("--pick é", "isn't printable ASCII")
    expect_wrong("--pick F.F --pick=F.F", "--pick was given twice")
    expect_wrong("--pick", "needs a value")
  })
}

test "files and standard input are decoded in the order that they're named" with scenarios {
  piped = Sample { ..seven_kwh, meter: "/ISK5" }
  with_tool(() => {
    write_file("a.cap", seven_kwh.bytes())
    write_file("empty.cap", "")
    expect run_command("a.cap empty.cap -", input: piped.bytes()) == CommandResult {
      exit_code: 1,
      stdout: seven_kwh.shown("a.cap", 1, 0) + piped.shown("standard input", 1, 0),
      stderr: problems("empty.cap", ["no readout found"]),
    }
  })
}

test "a bad file doesn't stop the others, and sets the exit code" with scenarios {
  with_tool(() => {
    write_file("good", good())
    write_file("empty", "")
    expect run_command("good missing empty good") == CommandResult {
      exit_code: 2,
      stdout: tiny.shown("good", 1, 0).repeat(2),
      stderr: problems(`"missing"`, ["no such file or folder"])
        + problems("empty", ["no readout found"]),
    }
  })
}

test "a reader that goes away ends the tool with 141" with scenarios {
  with_tool(() => {
    write_file("in", good())
    process = start_command("in")
    process.close_output()
    expect process.wait_for_exit(1m) == 141
  })
}
