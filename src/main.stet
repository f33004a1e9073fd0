// scorelog [FILE]
// scorelog --circuit FILE...
//
// Reads a scorer's log from the file or from standard input, and prints the game record. With
// --circuit, it reads a log for each game, and prints one report on them all.
import cli
import io
import system
import ./circuit
import ./fixture { Fixture }
import ./lines { Mistakes }
import ./record

// Rebuilds a wheelchair rugby game from a scorer's log, checks each lineup against the
// classification limit, and prints the game record. Exits with 0 if every lineup is legal, 1 if
// one is over the limit, 2 if the log has mistakes or can't be read, and 3 if output was lost.
data Options {
  files: List<cli.FileOrDash>,  // the log, or standard input if there's none
  circuit: Bool,                // add up a whole circuit, from one FILE for each game
}
  where circuit or files.size <= 1, "too many arguments for [FILE]: expected at most 1",
    not circuit or files.size >= 1, "--circuit needs at least one FILE"

Options is cli.Cli { files as "FILE" }

fn read_input(file: cli.FileOrDash?) -> List<u8> {
  path = if file is some(named) { named.path() } else { none }
  io.reader_or_stdin(path).read_all()
}

// Prints the message on standard error, and returns the exit code.
fn print_error(exit_code: u8, message: Str) -> u8 {
  io.report(exit_code, "scorelog: {system.unquoted_line(message)}")
}

fn print_mistakes(mistakes: Mistakes, prefix: Str = "") -> u8 {
  for mistake in mistakes.all {
    place = if mistake.line is some(number) { "line {number}: " } else { "" }
    _ = print_error(2, prefix + place + mistake.message)
  }

  2
}

// Prints the text, and returns the exit code.
fn finish(text: Str, is_over_limit: Bool) -> u8 {
  io.with_stdout(add => add(text)) catch e {
    return print_error(3, "the record is incomplete: {e.text()}")
  }

  if is_over_limit { 1 } else { 0 }
}

// Reports each log that has mistakes or can't be read, and returns the others.
fn read_fixtures(files: [cli.FileOrDash]) -> List<Fixture> {
  claim (result.size < files.size) == (read_input failed _ or fixture.read failed _)

  var fixtures = List<Fixture>()
  for at, file in files {
    invariant fixtures.size <= at
    invariant (fixtures.size < at) == (read_input failed _ or fixture.read failed _)

    fixtures.push(fixture.read(file.text(), read_input(file))) catch e {
      _ = match e {
        io.Error(error) => print_error(2, error.unquoted())
        Mistakes(mistakes) => print_mistakes(mistakes, "{file.text()}: ")
      }
    }
  }

  fixtures
}

fn run_circuit(files: [cli.FileOrDash]) -> u8 {
  // There's a report just if every log is read and no game is repeated. Nothing else is printed.
  claim any read_fixtures(_) returned accepted {
    if accepted.size == files.size and fixture.repeats(accepted).is_empty() {
      result == 3
        or (io.printed() == circuit.report(accepted).bytes
          and result == if accepted.any(one => one.is_over_limit()) { 1 } else { 0 })
    } else {
      result == 2 and io.printed() == []
    }
  }

  fixtures = read_fixtures(files)
  repeats = fixture.repeats(fixtures)
  for repeat in repeats {
    _ = print_error(
      2,
      "{repeat.again}: this is the same game as {repeat.first}. Give each game once",
    )
  }

  if fixtures.size < files.size or not repeats.is_empty() { return 2 }
  finish(circuit.report(fixtures), fixtures.any(one => one.is_over_limit()))
}

fn main() -> u8 {
  // Once one game is read, all that's printed is its record, and the exit code is its verdict.
  claim if run_circuit never called {
    every read_input(_) returned input {
      if record.of(input) returns made {
        result == 3
          or (io.printed() == made.text.bytes and result == if made.is_over_limit { 1 } else { 0 })
      } else {
        result == 2 and io.printed() == []
      }
    }
  }

  claim read_input called or cli.read<Options> failed _
  claim if read_input failed _ { result == 2 and io.printed() == [] }
  claim (result == 3) == (io.with_stdout failed _)
  claim every cli.read<Options> returned chosen { (run_circuit called) == chosen.circuit }
  claim every run_circuit(_) returned exit_code { result == exit_code }
  claim io.with_stdout.calls.size <= 1

  options = cli.read<Options>("scorelog") catch e { return cli.report(e) }
  if options.circuit { return run_circuit(options.files) }

  input = read_input(options.files.first()) catch e { return print_error(2, "{e}") }
  result = record.of(input) catch mistakes { return print_mistakes(mistakes) }
  finish(result.text, result.is_over_limit)
}
