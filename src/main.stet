// readout [--csv] [--pick NAMES] [FILE...]
//
// Prints the good readouts in the captures as tables or CSV, and reports the rest on standard
// error.
import cli
import io
import printf
import system
import ./layout { Layout, Piece, are_writable, arrange, has_problem }
import ./picks
import ./report
import ./sheet { Cell }

// Decodes captured IEC 62056-21 meter readouts into tables of registers. Reads standard input if
// there's no FILE, or if FILE is -.
data Options {
  files: List<cli.FileOrDash>,
  csv: Bool,    // print CSV, with a row for each value
  pick: Text?,  // print CSV, with a row for each readout: --pick 1.8.0,1.6.0/2
}

Options is cli.Cli { files as "FILE", pick as "--pick NAMES" }

fn read_command_line() -> (List<cli.FileOrDash>, Layout) {
  options = cli.read<Options>("readout", reject_repeats: true)
  if options.pick is some(text) {
    names = picks.parse_names(text) catch bad {
      fail cli.invalid("readout", "--pick: {bad.message}")
    }

    return (options.files, :picked(names))
  }

  (options.files, if options.csv { :values } else { :tables })
}

const all_decoded: u8 = 0
const capture_damaged: u8 = 1
const value_not_found: u8 = 1
const capture_unreadable: u8 = 2
const output_lost: u8 = 3

fn complain(exit_code: u8, message: Str) -> u8 {
  io.report(exit_code, "readout: {system.unquoted_line(message)}")
}

spec fn output_for(name: [u8], piece: Piece) -> [u8] {
  match piece {
    :table(heading, table) => name + ": ".bytes + heading.bytes + ['\n'] + table.bytes + ['\n']
    :row(cells) => sheet.format_line_spec([:text(name)] + cells)
    :problem(_) | :unresolved(_, _, _) => []
  }
}

fn print_header(titles: [Text]) {
  proved require sheet.is_writable(titles.map(title => Cell.text(title)))
  claim if succeeds {
    io.printed() == sheet.format_line_spec(titles.map(title => Cell.text(title)))
  }

  io.with_stdout(add => add(sheet.format_line(titles.map(title => Cell.text(title)))))
}

// Returns the exit code for these pieces, and fails only if output was lost.
fn print_pieces(name: Str, pieces: [Piece]) -> u8 {
  proved require sheet.is_one_line(name.bytes) and are_writable(pieces)
  claim if succeeds {
    result == if has_problem(pieces) { 1 } else { 0 }
  }

  claim if succeeds {
    io.printed() == pieces.flat_map(piece => output_for(name.bytes, piece))
  }

  claim if succeeds {
    io.report.calls.size == pieces.count(piece => piece is :problem(_) | :unresolved(_, _, _))
  }

  var exit_code = all_decoded
  io.with_stdout(
    add => for piece in pieces {
      match piece {
        :table(heading, table) => add("{name}: {heading}\n{table}\n")
        :row(cells) => add(sheet.format_line([Cell.text(name)] + cells))
        :problem(problem) => exit_code = complain(capture_damaged, "{name}: {problem}")
        :unresolved(heading, reason, picked) =>
          exit_code = complain(value_not_found, "{name}: {heading}: {reason.name}: {picked}")
      }
    }
  )

  exit_code
}

// Returns the exit code for this capture, and fails only if output was lost.
fn print_capture(file: cli.File?, layout: Layout) -> u8 {
  claim print_pieces.calls.size <= 1
  claim if succeeds {
    (result == 2 and (io.reader_or_stdin failed _ or io.Reader.read_all failed _))
      or any io.Reader.read_all(_) returned capture {
        any print_pieces(_, pieces) returned code {
          pieces == arrange(report.describe(capture), layout) and result == code
        }
      }
  }

  capture = io.reader_or_stdin(file?.path()).read_all() catch e {
    return complain(capture_unreadable, "{e}")
  }

  name = printf.replace_control_chars(file?.text() else "standard input")
  print_pieces(name, arrange(report.describe(capture), layout))
}

// Goes on past a bad capture, and returns the gravest exit code.
fn print_captures(files: [cli.FileOrDash], layout: Layout) -> u8 {
  // CSV has one header, ahead of every row, and tables have none.
  claim print_header.calls.size == if layout is :tables { 0 } else { 1 }
  claim before print_capture(_, used) {
    used == layout and (layout is :tables or print_header returned _)
  }

  claim if succeeds { print_capture.calls.size == max(files.size, 1) }
  claim if succeeds {
    print_capture never failed and every print_capture(_, _) returned code { code <= result }
  }

  claim if succeeds {
    any print_capture(_, _) returned code { code == result }
  }

  if layout.titles() is some(titles) { print_header(titles) }
  if files.is_empty() { return print_capture(none, layout) }

  var exit_code = all_decoded
  for file in files {
    exit_code = max(exit_code, print_capture(file.file(), layout))
  }

  exit_code
}

fn main() -> u8 {
  claim never uses Stdout except [print_header, print_pieces, cli.read, cli.report]
  claim cli.report called
    or print_captures failed _
    or any print_captures(_, _) returned code { code == result }
  claim if result == 0 { print_captures returned 0 or cli.report called }
  claim cli.report called == (cli.read failed _ or picks.parse_names failed _)
  claim if cli.report called { print_captures never called }
  claim if result == 0 {
    print_capture never failed and every print_capture(_, _) returned code { code == 0 }
  }

  (files, layout) = read_command_line() catch e { return cli.report(e) }
  print_captures(files, layout) catch e { complain(output_lost, "the output is incomplete: {e}") }
}
