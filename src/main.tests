// These tests run the real main on a simulated machine.
import server/scenarios { CommandResult, run_command, start_command }
import ./cases/rosters {
  elks, even_team, foxes, hawk_starters, hawks, owl_starters, owls, with_first_names, without_names,
}
import ./helpers { opening }

with scenarios

const legal_game = opening + "P1 5:00 goal A 1\nP4 0:00 end\n"
const example_log: [u8] = embed "../examples/final.txt"
const example_record: [u8] = embed "../examples/final.record.txt"
const expected_outputs = embed "cases/expected/"

// A run that prints this file of cases/expected/, and no message.
fn prints(name: Str, exit_code: Int = 0) -> CommandResult {
  (_, output) = expected_outputs.first_where(file => file.0 == name) else panic("there's no {name}")
  CommandResult { exit_code, stdout: output.utf8_lossy() }
}

fn with_tool(scene: fn()) {
  scenarios.run(main, autostart: false, files: [("game.txt", legal_game)], scene)
}

// Gives this log to the tool on standard input.
fn expect_game(log: Str, expected: CommandResult) {
  with_tool(() => { expect run_command("", input: log) == expected })
}

test "a legal game exits with 0, from a file or from standard input" {
  with_tool(() => {
    expected = CommandResult { stdout: record.of(legal_game).text }
    expect run_command("game.txt") == expected
    expect run_command("", input: legal_game) == expected
    expect run_command("-", input: legal_game) == expected
  })
}

test "a game with a breach gets its record, and exits with 1" {
  input = opening + "P1 5:00 sub B off 1 on 5\nP4 0:00 end\n"
  expect_game(input, CommandResult { exit_code: 1, stdout: record.of(input).text })
}

test "the example game gives the example record" {
  expect_game(example_log.utf8_lossy(), CommandResult {
    exit_code: 1,
    stdout: example_record.utf8_lossy(),
  })
}

test "a log with mistakes gets no record, and exits with 2" {
  expect_game(opening + "P1 5:00 goal C\nP1 4:00 end now", CommandResult {
    exit_code: 2,
    stderr: "scorelog: line 21: expected A or B, but found 'C'\n"
      + "scorelog: line 22: expected the end of the line, but found 'now'\n",
  })

  expect_game("", CommandResult {
    exit_code: 2,
    stderr: "scorelog: the header has no line such as 'limit 8.0'\n",
  })
}

test "a mistyped word can't send commands to the terminal" {
  expect_game(opening + "P1 5:00 goal \u{1b}c", CommandResult {
    exit_code: 2,
    stderr: "scorelog: line 21: expected A or B, but found '\\x1bc'\n",
  })
}

test "a missing file exits with 2" {
  with_tool(() => {
    expect run_command("x")
      == CommandResult { exit_code: 2, stderr: "scorelog: \"x\": no such file or folder\n" }
  })
}

test "a reader that goes away ends the tool with 141" {
  with_tool(() => {
    process = start_command("game.txt")
    process.close_output()
    expect process.wait_for_exit(1m) == 141
  })
}

// The first 14 lines of a log. Team A starts with 8.5 points, which is over the limit.
const over_by_half = """
  limit 8.0
  allowance female 0.5
  team A
  player A 1 1.5 Jo
  player A 2 2.0
  player A 3 2.0
  player A 4 3.0
  start A 1 2 3 4
  team B
  player B 1 2.0
  player B 2 2.0
  player B 3 2.0
  player B 4 2.0
  start B 1 2 3 4

  """

fn refused(message: Str) -> CommandResult {
  CommandResult { exit_code: 2, stderr: "scorelog: {message}\n" }
}

test "a goal that's typed twice is refused" {
  input = over_by_half + "P1 7:31 goal A 4\nP1 7:31 penalty B 2\nP1 7:31 goal a 3\nP4 0:00 end\n"
  expect_game(
    input,
    refused(
      "line 17: A already has a goal at P1 7:31, from line 15. "
        + "Type 'void 17', or fix the clock if this is another goal"
    ),
  )
}

test "a goal isn't repeated by a voided one, the other team's or another period's" {
  input = over_by_half
    + "P1 7:31 goal A 4\nP1 7:31 goal A 4\nvoid 16\nP1 7:31 goal B 1\nP1 0:00 goal A\n"
    + "P2 8:00 goal A 2\nP2 7:31 goal A 4\nP4 0:00 end\n"
  expect_game(input, prints("five_goals.record.txt", exit_code: 1))
}

const one_goal = over_by_half + "P1 7:31 goal A 4\nP4 0:00 end\n"

test "a number that has lost its decimal point is refused" {
  tagged = one_goal.replace("female 0.5", "female 0.5 for 0.5-1.5").replace("Jo", "Jo +female")
  expect_game(
    one_goal.replace("limit 8.0", "limit 80"),
    refused("line 1: expected a limit of at most 18.0, such as 8.0, but found '80'"),
  )
  expect_game(
    tagged + "fix 2 allowance female 2.5 for 0.5-1.5\n",
    refused("line 17: expected an allowance of at most 2.0, such as 0.5, but found '2.5'"),
  )
  expect_game(
    one_goal.replace("1.5 Jo", "15 Jo"),
    refused("line 4: expected a class of at most 4.5, such as 1.5, but found '15'"),
  )
}

test "part of a player's line isn't taken for the name" {
  (typed, message) = each(
    (
      "1 .5 Jo",
      "a name can't begin with '.5': type the class as one word, such as 1.5, and then the name",
    ),
    (
      "1.5 Jo Female",
      "'Female' is a tag: type +Female, or if it's part of the name, spell it another way",
    ),
    (
      "1.5 Jo #not +female this year",
      "'#not' can't be in a name: for a comment, type a plain space on each side of the #",
    ),
  )
  expect_game(one_goal.replace("1.5 Jo", typed), refused("line 4: {message}"))
}

test "numbers on their bounds, and names that only look like slips, are accepted" {
  input = one_goal
      .replace("limit 8.0", "limit 180")
      .replace("female 0.5", "junior 2.0 for 0.5-4.5")
      .replace("1.5 Jo", "4.5 Junior Silva +junior  # not 45")
      .replace("A 2 2.0", "A 2 2.0 Juniors Silva 2nd")
      .replace("team B", "team B Junior Bears")
    + "game Match #3\ncap 18.0\nfix 1 limit 18\n"
  expect_game(input, prints("junior.record.txt"))
}

// Runs --circuit on these files, in this order.
fn expect_circuit(files: [(Str, [u8])], expected: CommandResult) {
  scenarios.run(main, autostart: false, files: files, () => {
    expect run_command("--circuit " + files.map(file => copy file.0).join(" ")) == expected
  })
}

test "only a circuit takes several files, and it needs one" {
  with_tool(() => {
    expect run_command("--circuit") == refused("--circuit needs at least one FILE (see --help)")
    expect run_command("game.txt game.txt")
      == refused("too many arguments for [FILE]: expected at most 1 (see --help)")
  })
}

test "a circuit exits with 1 if any game is over the limit" {
  legal = fixture.read("game.txt", legal_game)
  with_tool(() => {
    expect run_command("--circuit game.txt") == CommandResult { stdout: circuit.report([legal]) }
    expect run_command("--circuit - game.txt", input: one_goal) == CommandResult {
      exit_code: 1,
      stdout: circuit.report([fixture.read("-", one_goal), legal]),
    }
  })
}

test "a circuit gives the messages of every log that has mistakes, in order" {
  expect_circuit(
    [("c.txt", opening + "P1 5:00 goal C\nP1 4:00 end now"), ("b.txt", one_goal), ("a.txt", "")],
    CommandResult {
      exit_code: 2,
      stderr: "scorelog: c.txt: line 21: expected A or B, but found 'C'\n"
        + "scorelog: c.txt: line 22: expected the end of the line, but found 'now'\n"
        + "scorelog: a.txt: the header has no line such as 'limit 8.0'\n",
    },
  )
}

test "a circuit goes on to the other logs after one that can't be read" {
  with_tool(() => {
    expect run_command("--circuit x game.txt -", input: "") == CommandResult {
      exit_code: 2,
      stderr: "scorelog: x: no such file or folder\n"
        + "scorelog: -: the header has no line such as 'limit 8.0'\n",
    }
  })
}

test "each repeat of a game is named with its first file, after any mistakes" {
  expect_circuit(
    [("a", one_goal), ("b", legal_game), ("c", one_goal), ("d", ""), ("e", one_goal)],
    CommandResult {
      exit_code: 2,
      stderr: "scorelog: d: the header has no line such as 'limit 8.0'\n"
        + "scorelog: c: this is the same game as a. Give each game once\n"
        + "scorelog: e: this is the same game as a. Give each game once\n",
    },
  )
}

test "a file can't be given twice" {
  with_tool(() => {
    expect run_command("--circuit game.txt game.txt")
      == refused("game.txt: this is the same game as game.txt. Give each game once")
  })
}

const day1 = "limit 8.0\n"
  + hawks
  + owls
  + "P1 7:31 goal HAW 7\nP1 4:12 penalty HAW 4\nP1 3:58 goal OWL 8\n"
  + "P3 8:00 sub HAW off 4 on 9\nP4 1:00 goal HAW 9\nP4 0:00 end\n"

const day2 = "limit 8.0\n"
  + foxes
  + hawks.replace("HAW", "haw")
  + "P1 6:00 goal FOX 1\nP2 5:00 goal FOX 2\nP2 4:00 penalty haw 4\n"
  + "P4 2:00 sub haw off 4 on 9\nfix 16 P2 5:00 goal haw 7\nOT1 1:10 goal haw 11\n"
  + "OT1 0:00 end\n"

test "a circuit adds up a team's games, with its code in either case" {
  expect_circuit([("day1.txt", day1), ("day2.txt", day2)], prints("two_days.report.txt"))
}

test "level teams are ranked by the game between them" {
  a = "limit 8.0\n"
    + hawks
    + elks
    + "P1 7:50 goal HAW\nP1 7:40 goal HAW\nP1 7:30 goal HAW\nP1 7:20 goal HAW\n"
    + "P1 7:10 goal HAW\nP4 0:00 end\n"
  b = "limit 8.0\n"
    + owls
    + hawks
    + "P1 7:50 goal OWL\nP1 7:40 goal OWL\nP2 7:50 goal HAW\nP4 0:00 end\n"
  c = "limit 8.0\n"
    + hawks
    + foxes
    + "P1 7:50 goal HAW\nP1 7:40 goal HAW\nP1 7:30 goal HAW\nP4 0:00 end\n"
  d = "limit 8.0\n" + foxes + owls + "P1 7:50 goal FOX\nP4 0:00 end\n"
  e = "limit 8.0\n" + owls + elks + "P1 7:50 goal OWL\nP4 0:00 end\n"
  f = "limit 8.0\n"
    + foxes
    + elks
    + "P1 7:50 goal FOX\nP2 7:50 goal ELK\nP2 7:40 goal ELK\nP4 0:00 end\n"
  expect_circuit(
    [("a.txt", a), ("b.txt", b), ("c.txt", c), ("d.txt", d), ("e.txt", e), ("f.txt", f)],
    prints("round_robin.report.txt"),
  )
}

test "a circuit lists every breach, and counts only the finished games" {
  a = "limit 8.0\n"
    + hawks
    + owls
    + "P1 6:20 sub OWL off 6 on 14\nP1 5:05 goal OWL 14\nP1 4:45 sub OWL off 14 on 6\n"
    + "P3 2:00 end\n"
  b = "limit 8.0\n" + owls + foxes + "P1 7:00 sub OWL off 3 on 14\nP1 6:30 goal FOX 4\n"
  c = "periods 2 4:00\nlimit 8.5\n"
    + owls
    + hawks
    + "P1 4:00 sub OWL off 6 on 14\nP1 3:00 goal HAW 7\nP2 4:00 sub HAW off 11 on none\n"
    + "P2 0:00 end\n"
  expect_circuit(
    [("a.txt", a), ("b.txt", b), ("c.txt", c)],
    prints("breaches.report.txt", exit_code: 1),
  )
}

test "roster differences are only a notice" {
  sat = "limit 8.0\nallowance female 0.5\n"
    + hawks.replace(" Tom Reid", "")
    + owls.replace("Mori", "Mori +female")
    + "P1 7:50 goal HAW\nP2 7:50 goal OWL\nP4 0:00 end\n"
  sun = "limit 8.0\n"
    + owls.replace("Ian Ruiz", "Ivo Rossi")
    + hawks.replace("11 2.5", "11 2.0")
    + "P1 7:50 goal OWL\nP1 7:40 goal OWL\nP2 7:50 goal HAW\nP2 7:40 goal HAW\nP4 0:00 end\n"
  expect_circuit([("sat.txt", sat), ("sun.txt", sun)], prints("differences.report.txt"))
}

test "a game is OVER for a lineup that's on court and hasn't played yet" {
  now = "limit 8.0\n" + owls + elks + "P1 7:40 goal ELK 5\nP1 7:40 sub OWL off 6 on 14\n"
  expect_circuit([("now.txt", now)], prints("on_court.report.txt", exit_code: 1))
}

test "one impossible event leaves the whole circuit without a report" {
  b = "limit 8.0\n" + foxes + owls + "P1 7:00 goal OWL 14\nP4 0:00 end\n"
  expect_circuit([("a.txt", day1), ("b.txt", b)], refused("b.txt: line 15: 14 isn't on court"))
}

test "a corrected copy of a game is refused" {
  again = day1.replace("goal HAW 7", "goal HAW 4") + "fix 16 P1 7:31 goal HAW 7\n"
  expect_circuit(
    [("a.txt", day1), ("b.txt", day2), ("copy.txt", again)],
    refused("copy.txt: this is the same game as a.txt. Give each game once"),
  )
}

// The first 19 lines of the logs below, which have `lineup` lines.
const squads = "limit 8.0\nallowance female 0.5\n"
  + without_names(hawk_starters)
  + "player HAW 5 1.0 Lena +female\nplayer HAW 9 3.5\nplayer HAW 12 1.5\nplayer HAW 14 2.5\n"
  + without_names(owl_starters)
  + "player OWL 10 2.5\n"

const whole_changes_log = squads + """
  P1 7:31 goal HAW 7
  P1 5:00 lineup HAW 14 5 12 9
  P1 4:40 goal HAW 9
  P1 4:10 goal OWL 8
  P2 8:00 lineup HAW 2 9 11 12
  P2 3:00 goal HAW 11
  P3 8:00 lineup HAW 11 7 4 2
  P4 0:00 end

  """

test "lineup lines change several players at once" {
  expect_game(whole_changes_log, prints("whole_changes.record.txt"))
}

const mixed_log = squads + """
  P1 6:00 lineup HAW 4 7 9 11
  P1 6:00 sub HAW off 4 7 on 2 12
  P1 5:30 goal HAW 9
  P1 0:00 sub OWL off 1 on 10
  P2 8:00 lineup OWL 1 3 6 10
  P4 0:00 end

  """

test "lineup and sub lines are mixed at one stoppage" {
  expect_game(mixed_log, prints("mixed.record.txt"))
}

const restated_log = squads + """
  P1 0:00 lineup OWL 1 3 8 10
  P2 8:00 lineup OWL 10 8 3 1
  P2 7:00 goal OWL 10
  P2 6:00 lineup OWL 1 3 8 10
  P2 5:30 lineup OWL 1 3 6 8
  P4 0:00 end

  """

test "a lineup that's named again keeps its breach's From" {
  expect_game(restated_log, prints("restated.record.txt", exit_code: 1))
}

const mended_log = squads + """
  P1 6:00 lineup HAW 2 4 7 7
  P1 5:00 goal HAW 9
  fix 20 p1 6:00 LINEUP haw 09 NONE 7 2
  P1 3:00 lineup HAW 2 7 9 11
  insert after 21 P1 4:00 lineup OWL 10 6 3 1

  """

test "lineup lines are corrected like any other event" {
  expect_game(mended_log, prints("mended.record.txt", exit_code: 1))
}

test "a mistyped lineup is refused at its line" {
  (places, message) = each(
    ("2 9 11 9", "9 is named twice"),
    ("2 9 11", "a lineup has 4 places, not 3: write 'none' for an empty place"),
    ("2 9 11 8", "expected a number on HAW's roster, but found '8'"),
  )
  input = squads + "P1 7:31 goal HAW 7\nP1 6:00 lineup HAW {places}\nP4 0:00 end\n"
  expect_game(input, refused("line 21: {message}"))
}

test "a circuit's logs can have lineup lines" {
  expect_circuit(
    [("a.txt", whole_changes_log), ("b.txt", restated_log)],
    prints("lineups.report.txt", exit_code: 1),
  )
}

const brief_hawks = with_first_names(hawk_starters)
const brief_owls = with_first_names(owls)

test "a circuit says that one log has another limit" {
  sun = "limit 8.5\n"
    + brief_hawks
    + brief_owls
    + "P2 8:00 sub OWL off 6 on 14\nP2 5:00 goal OWL 14\nP4 0:00 end\n"
  sat = "limit 8\n"
    + brief_hawks.replace("Kofi", "Kofi Mensah")
    + brief_owls
    + "P1 7:31 goal HAW 7\nP4 0:00 end\n"
  expect_circuit([("sun.txt", sun), ("sat.txt", sat)], prints("two_limits.report.txt"))
}

test "a circuit says that one log has no cap, even if it's unfinished" {
  a = "limit 8.0\ncap 9.5\n" + brief_hawks + brief_owls + "P1 7:31 goal HAW 7\nP4 0:00 end\n"
  b = "limit 8.0\ncap 9.5\n" + brief_owls + brief_hawks + "P1 6:00 goal HAW 4\nP4 0:00 end\n"
  c = "limit 8.0\n" + brief_hawks + brief_owls + "P1 7:00 goal OWL 8\n"
  expect_circuit([("a.txt", a), ("b.txt", b), ("c.txt", c)], prints("missing_cap.report.txt"))
}

test "a goal that a miscounted fix repeats is refused with the line that it replaced" {
  expect_game(
    example_log.utf8_lossy() + "fix 43 P3 5:05 goal OWL 3\n",
    refused(
      "line 50: OWL already has a goal at P3 5:05, from line 42. "
        + "Line 50 replaced line 43, 'P3 4:45 sub OWL off 1 on 10'. "
        + "If that was the wrong line, type 'void 50'. "
        + "Otherwise type 'void 43', or fix the clock if this is another goal"
    ),
  )
}

test "a called-off game doesn't count, but one with a second or a goal does" {
  absent = even_team("ELK Ridge Elks", ["1 Bo", "2 Cy", "3 Di", "4 Ed"])
  off = "limit 8.0\n" + brief_hawks + absent + "P1 8:00 end\n"
  goal = "limit 8\n" + brief_hawks + brief_owls + "P1 8:00 goal OWL\nP1 8:00 end\n"
  second = "limit 8.5\n" + brief_hawks + brief_owls + "P1 7:59 end\nfix 1 limit 8.0\n"
  expect_circuit(
    [("off.txt", off), ("goal.txt", goal), ("second.txt", second)],
    prints("called_off.report.txt"),
  )
}

test "a stray CR at either end of a line is refused, even on a blank line" {
  (stray, correction, line) = each(("\r\r\n", "void 30\n", 28), ("\n\r", "", 29))
  input = example_log.utf8_lossy().replace("\nP1 7:31", "{stray}P1 7:31") + correction
  expect_game(
    input,
    refused("line {line}: there's a line break inside this line: only LF or CR LF can end one"),
  )
}

test "a fixed or voided line is listed with one space between its words" {
  input = example_log.utf8_lossy()
    .replace("P1 0:40 goal HAW 4", "P1\t0:40\tgoal\tHAW\t4")
    .replace("P2 5:15 goal HAW 9\nvoid", "P2  5:15 \t goal   HAW\t9\nvoid")
    .replace("\n", "\r\n")
  expect_game(input.trim_suffix("\n"), CommandResult {
    exit_code: 1,
    stdout: example_record.utf8_lossy(),
  })
}

test "a repeated goal's message quotes a line with one space between its words" {
  input = example_log.utf8_lossy().replace("P1 7:31 goal HAW 7", "P1\t7:31\tgoal\tHAW\t7")
    + "fix 29 P1 6:50 goal OWL 3\n"
  expect_game(
    input,
    refused(
      "line 30: OWL already has a goal at P1 6:50, from line 50. "
        + "Line 50 replaced line 29, 'P1 7:31 goal HAW 7'. "
        + "If that was the wrong line, type 'void 50'. "
        + "Otherwise type 'void 30', or fix the clock if this is another goal"
    ),
  )
}
