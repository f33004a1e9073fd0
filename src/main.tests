// These tests run the real main on a simulated machine.
import server/scenarios { CommandResult, run_command, start_command }
import ./helpers { opening }

const legal_game = opening + "P1 5:00 goal A 1\nP4 0:00 end\n"
const example_log: [u8] = embed "../examples/final.txt"
const example_record: [u8] = embed "../examples/final.record.txt"

fn with_tool(scene: fn()) {
  scenarios.run(main, autostart: false, files: [("game.txt", legal_game)], scene)
}

test "a legal game exits with 0, from a file or from standard input" with scenarios {
  with_tool(() => {
    expected = CommandResult { stdout: record.of(legal_game).text }
    expect run_command("game.txt") == expected
    expect run_command("", input: legal_game) == expected
    expect run_command("-", input: legal_game) == expected
  })
}

test "a game with a breach gets its record, and exits with 1" with scenarios {
  input = opening + "P1 5:00 sub B off 1 on 5\nP4 0:00 end\n"
  with_tool(() => {
    expect run_command("", input: input)
      == CommandResult { exit_code: 1, stdout: record.of(input).text }
  })
}

test "the example game gives the example record" with scenarios {
  with_tool(() => {
    expect run_command("", input: example_log.utf8_lossy())
      == CommandResult { exit_code: 1, stdout: example_record.utf8_lossy() }
  })
}

test "a log with mistakes gets no record, and exits with 2" with scenarios {
  with_tool(() => {
    expect run_command("", input: opening + "P1 5:00 goal C\nP1 4:00 end now") == CommandResult {
      exit_code: 2,
      stderr: "scorelog: line 21: expected A or B, but found 'C'\n"
        + "scorelog: line 22: expected the end of the line, but found 'now'\n",
    }

    expect run_command("", input: "") == CommandResult {
      exit_code: 2,
      stderr: "scorelog: the header has no line such as 'limit 8.0'\n",
    }
  })
}

test "a mistyped word can't send commands to the terminal" with scenarios {
  with_tool(() => {
    expect run_command("", input: opening + "P1 5:00 goal \u{1b}c") == CommandResult {
      exit_code: 2,
      stderr: "scorelog: line 21: expected A or B, but found '\\x1bc'\n",
    }
  })
}

test "a missing file exits with 2" with scenarios {
  with_tool(() => {
    expect run_command("x")
      == CommandResult { exit_code: 2, stderr: "scorelog: \"x\": no such file or folder\n" }
  })
}

test "a reader that goes away ends the tool with 141" with scenarios {
  with_tool(() => {
    process = start_command("game.txt")
    process.close_output()
    expect process.wait_for_exit(1m) == 141
  })
}

// The first 14 lines of a log. Team A starts with 8.5 points, which is over the limit.
const over_by_half = """
  limit 8.0
  allowance female 0.5
  team A
  player A 1 1.5 Jo
  player A 2 2.0
  player A 3 2.0
  player A 4 3.0
  start A 1 2 3 4
  team B
  player B 1 2.0
  player B 2 2.0
  player B 3 2.0
  player B 4 2.0
  start B 1 2 3 4

  """

fn refused(message: Str) -> CommandResult {
  CommandResult { exit_code: 2, stderr: "scorelog: {message}\n" }
}

test "a goal that's typed twice is refused" with scenarios {
  input = over_by_half + "P1 7:31 goal A 4\nP1 7:31 penalty B 2\nP1 7:31 goal a 3\nP4 0:00 end\n"
  with_tool(() => {
    expect run_command("", input: input) == refused(
      "line 17: A already has a goal at P1 7:31, from line 15. "
        + "Type 'void 17', or fix the clock if this is another goal"
    )
  })
}

const five_goals_record = """
  A 4, B 1
  Final, 32:00 played

  Team  P1  P2  P3  P4
  A      2   2   0   0
  B      1   0   0   0

  == Limit: 8.0 plus allowances ==
  These lineups played OVER the limit:
  Team  From     Lineup   Points  Allowed   Time  For  Against  +/-
  A     P1 8:00  1 2 3 4     8.5      8.0  32:00    4        1   +3

  == A: lineups ==
  Lineup   Points  Allowed   Time  For  Against  +/-
  1 2 3 4     8.5      8.0  32:00    4        1   +3  OVER
  Total                     32:00    4        1   +3

  == A: players ==
  No.  Name  Class  Allowance   Time  In box  Goals  +/-
    1  Jo      1.5             32:00              0   +3
    2          2.0             32:00              1   +3
    3          2.0             32:00              0   +3
    4          3.0             32:00              2   +3

  == B: lineups ==
  Lineup   Points  Allowed   Time  For  Against  +/-
  1 2 3 4     8.0      8.0  32:00    1        4   -3
  Total                     32:00    1        4   -3

  == B: players ==
  No.  Name  Class  Allowance   Time  In box  Goals  +/-
    1          2.0             32:00              1   -3
    2          2.0             32:00              0   -3
    3          2.0             32:00              0   -3
    4          2.0             32:00              0   -3

  == Play by play ==
  P1  7:31  1-0  goal A 4
  P1  7:31  1-1  goal B 1
  P1  0:00  2-1  goal A
  P2  8:00  3-1  goal A 2
  P2  7:31  4-1  goal A 4
  P4  0:00  4-1  end

  == Corrections ==
  Line 17 voided line 16, 'P1 7:31 goal A 4'

  """

test "a goal isn't repeated by a voided one, the other team's or another period's" with scenarios {
  input = over_by_half
    + "P1 7:31 goal A 4\nP1 7:31 goal A 4\nvoid 16\nP1 7:31 goal B 1\nP1 0:00 goal A\n"
    + "P2 8:00 goal A 2\nP2 7:31 goal A 4\nP4 0:00 end\n"
  with_tool(() => {
    expect run_command("", input: input)
      == CommandResult { exit_code: 1, stdout: five_goals_record }
  })
}

const one_goal = over_by_half + "P1 7:31 goal A 4\nP4 0:00 end\n"

test "a number that has lost its decimal point is refused" with scenarios {
  tagged = one_goal.replace("female 0.5", "female 0.5 for 0.5-1.5").replace("Jo", "Jo +female")
  with_tool(() => {
    expect run_command("", input: one_goal.replace("limit 8.0", "limit 80"))
      == refused("line 1: expected a limit of at most 18.0, such as 8.0, but found '80'")
    expect run_command("", input: tagged + "fix 2 allowance female 2.5 for 0.5-1.5\n")
      == refused("line 17: expected an allowance of at most 2.0, such as 0.5, but found '2.5'")
    expect run_command("", input: one_goal.replace("1.5 Jo", "15 Jo"))
      == refused("line 4: expected a class of at most 4.5, such as 1.5, but found '15'")
  })
}

test "part of a player's line isn't taken for the name" with scenarios {
  (typed, message) = each(
    (
      "1 .5 Jo",
      "a name can't begin with '.5': type the class as one word, such as 1.5, and then the name",
    ),
    (
      "1.5 Jo Female",
      "'Female' is a tag: type +Female, or if it's part of the name, spell it another way",
    ),
    (
      "1.5 Jo #not +female this year",
      "'#not' can't be in a name: for a comment, type a plain space on each side of the #",
    ),
  )
  with_tool(() => {
    expect run_command("", input: one_goal.replace("1.5 Jo", typed)) == refused("line 4: {message}")
  })
}

const junior_record = """
  Match #3
  A 1, Junior Bears 0
  Final, 32:00 played

  Team  P1  P2  P3  P4
  A      1   0   0   0
  B      0   0   0   0

  == Limit: 18.0 plus allowances, capped at 18.0 ==
  Every lineup that played was within its limit.

  == A: lineups ==
  Lineup   Points  Allowed   Time  For  Against  +/-
  1 2 3 4    11.5     18.0  32:00    1        0   +1
  Total                     32:00    1        0   +1

  == A: players ==
  No.  Name               Class  Allowance   Time  In box  Goals  +/-
    1  Junior Silva         4.5        2.0  32:00              0   +1
    2  Juniors Silva 2nd    2.0             32:00              0   +1
    3                       2.0             32:00              0   +1
    4                       3.0             32:00              1   +1

  == Junior Bears: lineups ==
  Lineup   Points  Allowed   Time  For  Against  +/-
  1 2 3 4     8.0     18.0  32:00    0        1   -1
  Total                     32:00    0        1   -1

  == Junior Bears: players ==
  No.  Name  Class  Allowance   Time  In box  Goals  +/-
    1          2.0             32:00              0   -1
    2          2.0             32:00              0   -1
    3          2.0             32:00              0   -1
    4          2.0             32:00              0   -1

  == Play by play ==
  P1  7:31  1-0  goal A 4
  P4  0:00  1-0  end

  == Corrections ==
  Line 19 changed line 1 from 'limit 180' to 'limit 18'

  """

test "numbers on their bounds, and names that only look like slips, are accepted" with scenarios {
  input = one_goal
      .replace("limit 8.0", "limit 180")
      .replace("female 0.5", "junior 2.0 for 0.5-4.5")
      .replace("1.5 Jo", "4.5 Junior Silva +junior  # not 45")
      .replace("A 2 2.0", "A 2 2.0 Juniors Silva 2nd")
      .replace("team B", "team B Junior Bears")
    + "game Match #3\ncap 18.0\nfix 1 limit 18\n"
  with_tool(() => {
    expect run_command("", input: input) == CommandResult { stdout: junior_record }
  })
}

// Runs --circuit on these files, in this order.
fn expect_circuit(files: [(Str, [u8])], expected: CommandResult) {
  scenarios.run(main, autostart: false, files: files, () => {
    expect run_command("--circuit " + files.map(file => copy file.0).join(" ")) == expected
  })
}

test "only a circuit takes several files, and it needs one" with scenarios {
  with_tool(() => {
    expect run_command("--circuit") == refused("--circuit needs at least one FILE (see --help)")
    expect run_command("game.txt game.txt")
      == refused("too many arguments for [FILE]: expected at most 1 (see --help)")
  })
}

test "a circuit exits with 1 if any game is over the limit" with scenarios {
  legal = fixture.read("game.txt", legal_game)
  with_tool(() => {
    expect run_command("--circuit game.txt") == CommandResult { stdout: circuit.report([legal]) }
    expect run_command("--circuit - game.txt", input: one_goal) == CommandResult {
      exit_code: 1,
      stdout: circuit.report([fixture.read("-", one_goal), legal]),
    }
  })
}

test "a circuit gives the messages of every log that has mistakes, in order" with scenarios {
  expect_circuit(
    [("c.txt", opening + "P1 5:00 goal C\nP1 4:00 end now"), ("b.txt", one_goal), ("a.txt", "")],
    CommandResult {
      exit_code: 2,
      stderr: "scorelog: c.txt: line 21: expected A or B, but found 'C'\n"
        + "scorelog: c.txt: line 22: expected the end of the line, but found 'now'\n"
        + "scorelog: a.txt: the header has no line such as 'limit 8.0'\n",
    },
  )
}

test "a circuit goes on to the other logs after one that can't be read" with scenarios {
  with_tool(() => {
    expect run_command("--circuit x game.txt -", input: "") == CommandResult {
      exit_code: 2,
      stderr: "scorelog: x: no such file or folder\n"
        + "scorelog: -: the header has no line such as 'limit 8.0'\n",
    }
  })
}

test "each repeat of a game is named with its first file, after any mistakes" with scenarios {
  expect_circuit(
    [("a", one_goal), ("b", legal_game), ("c", one_goal), ("d", ""), ("e", one_goal)],
    CommandResult {
      exit_code: 2,
      stderr: "scorelog: d: the header has no line such as 'limit 8.0'\n"
        + "scorelog: c: this is the same game as a. Give each game once\n"
        + "scorelog: e: this is the same game as a. Give each game once\n",
    },
  )
}

test "a file can't be given twice" with scenarios {
  with_tool(() => {
    expect run_command("--circuit game.txt game.txt")
      == refused("game.txt: this is the same game as game.txt. Give each game once")
  })
}
