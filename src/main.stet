// scorelog [FILE]
//
// Reads a scorer's log from the file or from standard input, and prints the game record.
import cli
import io
import system
import ./lines { Mistakes }
import ./record

// Rebuilds a wheelchair rugby game from a scorer's log, checks each lineup against the
// classification limit, and prints the game record. Exits with 0 if every lineup is legal, 1 if
// one is over the limit, 2 if the log has mistakes or can't be read, and 3 if output was lost.
data Options {
  file: cli.FileOrDash?,  // the log, or standard input if there's none
}

Options is cli.Cli { file as "FILE" }

fn read_input(file: cli.FileOrDash?) -> List<u8> {
  path = if file is some(named) { named.path() } else { none }
  io.reader_or_stdin(path).read_all()
}

fn report(exit_code: u8, message: Str) -> u8 {
  io.report(exit_code, "scorelog: {system.unquoted_line(message)}")
}

fn report_mistakes(mistakes: Mistakes) -> u8 {
  for mistake in mistakes.all {
    place = if mistake.line is some(number) { "line {number}: " } else { "" }
    _ = report(2, place + mistake.message)
  }

  2
}

fn main() -> u8 {
  // Once the input is read, all that's printed is its record, and the exit code is its verdict.
  claim every read_input(_) returned input {
    if record.of(input) returns made {
      result == 3
        or (io.printed() == made.text.bytes and result == if made.is_over_limit { 1 } else { 0 })
    } else {
      result == 2 and io.printed() == []
    }
  }

  claim read_input called or cli.read<Options> failed _
  claim if read_input failed _ { result == 2 and io.printed() == [] }
  claim (result == 3) == (io.with_stdout failed _)

  options = cli.read<Options>("scorelog") catch e { return cli.report(e) }
  input = read_input(options.file) catch e { return report(2, "{e}") }
  result = record.of(input) catch mistakes { return report_mistakes(mistakes) }
  io.with_stdout(add => add(result.text)) catch e {
    return report(3, "the record is incomplete: {e.text()}")
  }

  if result.is_over_limit { 1 } else { 0 }
}
