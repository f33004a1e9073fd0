// Runs the real main on a simulated machine. The tests here are of the command line and the exit
// codes. Those of what it prints are in cases/, with a file for each subject.
import server/scenarios { CommandResult, run_command, start_command }
import ./cases/logs { legal_game, one_goal }
import ./helpers { opening }

with scenarios

// The machine has one file, game.txt, which is a legal game.
pub fn with_tool(scene: fn()) {
  scenarios.run(main, autostart: false, files: [("game.txt", legal_game)], scene)
}

// Gives this log to the tool on standard input.
pub fn expect_game(log: Str, expected: CommandResult) {
  with_tool(() => { expect run_command("", input: log) == expected })
}

// Runs --circuit on these files, in this order.
pub fn expect_circuit(files: [(Str, [u8])], expected: CommandResult) {
  scenarios.run(main, autostart: false, files: files, () => {
    expect run_command("--circuit " + files.map(file => copy file.0).join(" ")) == expected
  })
}

const expected_outputs = embed "cases/expected/"

// A run that prints this file of cases/expected/, and no message.
pub fn prints(name: Str, exit_code: Int = 0) -> CommandResult {
  (_, output) = expected_outputs.first_where(file => file.0 == name) else panic("there's no {name}")
  CommandResult { exit_code, stdout: output.utf8_lossy() }
}

// A run that gives this one message, and prints nothing else.
pub fn refused(message: Str) -> CommandResult {
  CommandResult { exit_code: 2, stderr: "scorelog: {message}\n" }
}

test "a legal game exits with 0, from a file or from standard input" {
  with_tool(() => {
    expected = CommandResult { stdout: record.of(legal_game).text }
    expect run_command("game.txt") == expected
    expect run_command("", input: legal_game) == expected
    expect run_command("-", input: legal_game) == expected
  })
}

test "a game with a breach gets its record, and exits with 1" {
  input = opening + "P1 5:00 sub B off 1 on 5\nP4 0:00 end\n"
  expect_game(input, CommandResult { exit_code: 1, stdout: record.of(input).text })
}

test "a log with mistakes gets no record, and exits with 2" {
  expect_game(opening + "P1 5:00 goal C\nP1 4:00 end now", CommandResult {
    exit_code: 2,
    stderr: "scorelog: line 21: expected A or B, but found 'C'\n"
      + "scorelog: line 22: expected the end of the line, but found 'now'\n",
  })

  expect_game("", CommandResult {
    exit_code: 2,
    stderr: "scorelog: the header has no line such as 'limit 8.0'\n",
  })
}

test "a missing file exits with 2" {
  with_tool(() => {
    expect run_command("x")
      == CommandResult { exit_code: 2, stderr: "scorelog: \"x\": no such file or folder\n" }
  })
}

test "a reader that goes away ends the tool with 141" {
  with_tool(() => {
    process = start_command("game.txt")
    process.close_output()
    expect process.wait_for_exit(1m) == 141
  })
}

test "only a circuit takes several files, and it needs one" {
  with_tool(() => {
    expect run_command("--circuit") == refused("--circuit needs at least one FILE (see --help)")
    expect run_command("game.txt game.txt")
      == refused("too many arguments for [FILE]: expected at most 1 (see --help)")
  })
}

test "a circuit exits with 1 if any game is over the limit" {
  legal = fixture.read("game.txt", legal_game)
  with_tool(() => {
    expect run_command("--circuit game.txt") == CommandResult { stdout: circuit.report([legal]) }
    expect run_command("--circuit - game.txt", input: one_goal) == CommandResult {
      exit_code: 1,
      stdout: circuit.report([fixture.read("-", one_goal), legal]),
    }
  })
}
