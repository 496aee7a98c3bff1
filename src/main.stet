// readout [FILE...]
//
// Prints a table for each good readout in the captures, and reports the rest on standard error.
import cli
import io
import printf
import system
import ./report

// Decodes captured IEC 62056-21 meter readouts into tables of registers. Reads standard input if
// there's no FILE, or if FILE is -.
data Options { files: List<cli.FileOrDash> }

Options is cli.Cli { files as "FILE" }

const all_decoded: u8 = 0
const capture_damaged: u8 = 1
const capture_unreadable: u8 = 2
const output_lost: u8 = 3

fn complain(exit_code: u8, message: Str) -> u8 {
  io.report(exit_code, "readout: {system.unquoted_line(message)}")
}

// Returns the exit code for this capture, and fails only if output was lost.
fn print_capture(file: cli.File?) -> u8 {
  capture = io.reader_or_stdin(file?.path()).read_all() catch e {
    return complain(capture_unreadable, "{e}")
  }

  name = printf.replace_control_chars(file?.text() else "standard input")
  var exit_code = all_decoded
  io.with_stdout(
    add => for item in report.describe(capture) {
      match item {
        :readout(heading, table) => add("{name}: {heading}\n{table}\n")
        :problem(_, problem) => exit_code = complain(capture_damaged, "{name}: {problem}")
      }
    }
  )

  exit_code
}

// Goes on past a bad capture, and returns the gravest exit code.
fn print_captures(files: [cli.FileOrDash]) -> u8 {
  if files.is_empty() { return print_capture(none) }

  var exit_code = all_decoded
  for file in files { exit_code = max(exit_code, print_capture(file.file())) }
  exit_code
}

fn main() -> u8 {
  options = cli.read<Options>("readout") catch e { return cli.report(e) }
  print_captures(options.files) catch e { complain(output_lost, "the output is incomplete: {e}") }
}
