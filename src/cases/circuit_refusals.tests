// Circuits that get no report, because a log has mistakes or a game is given twice.
import server/scenarios { CommandResult, run_command }
import ../helpers { opening }
import ../main { expect_circuit, refused, with_tool }
import ./logs { day1, day2, legal_game, one_goal }
import ./rosters { foxes, owls }

with scenarios

test "one impossible event leaves the whole circuit without a report" {
  b = "limit 8.0\n" + foxes + owls + "P1 7:00 goal OWL 14\nP4 0:00 end\n"
  expect_circuit([("a.txt", day1), ("b.txt", b)], refused("b.txt: line 15: 14 isn't on court"))
}

test "a circuit gives the messages of every log that has mistakes, in order" {
  expect_circuit(
    [("c.txt", opening + "P1 5:00 goal C\nP1 4:00 end now"), ("b.txt", one_goal), ("a.txt", "")],
    CommandResult {
      exit_code: 2,
      stderr: "scorelog: c.txt: line 21: expected A or B, but found 'C'\n"
        + "scorelog: c.txt: line 22: expected the end of the line, but found 'now'\n"
        + "scorelog: a.txt: the header has no line such as 'limit 8.0'\n",
    },
  )
}

test "a circuit goes on to the other logs after one that can't be read" {
  with_tool(() => {
    expect run_command("--circuit x game.txt -", input: "") == CommandResult {
      exit_code: 2,
      stderr: "scorelog: x: no such file or folder\n"
        + "scorelog: -: the header has no line such as 'limit 8.0'\n",
    }
  })
}

test "a file can't be given twice" {
  with_tool(() => {
    expect run_command("--circuit game.txt game.txt")
      == refused("game.txt: this is the same game as game.txt. Give each game once")
  })
}

test "a corrected copy of a game is refused" {
  again = day1.replace("goal HAW 7", "goal HAW 4") + "fix 16 P1 7:31 goal HAW 7\n"
  expect_circuit(
    [("a.txt", day1), ("b.txt", day2), ("copy.txt", again)],
    refused("copy.txt: this is the same game as a.txt. Give each game once"),
  )
}

test "each repeat of a game is named with its first file, after any mistakes" {
  expect_circuit(
    [("a", one_goal), ("b", legal_game), ("c", one_goal), ("d", ""), ("e", one_goal)],
    CommandResult {
      exit_code: 2,
      stderr: "scorelog: d: the header has no line such as 'limit 8.0'\n"
        + "scorelog: c: this is the same game as a. Give each game once\n"
        + "scorelog: e: this is the same game as a. Give each game once\n",
    },
  )
}
