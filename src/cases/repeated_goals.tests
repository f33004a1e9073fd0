// A team's second goal at one clock, and the advice on how to undo it.
import server/scenarios
import ../main { expect_game, prints, refused }
import ./logs { aces_and_bears, example_log, over_by_half }

with scenarios

test "a goal that's typed twice is refused" {
  input = over_by_half + "P1 7:31 goal A 4\nP1 7:31 penalty B 2\nP1 7:31 goal a 3\nP4 0:00 end\n"
  expect_game(
    input,
    refused(
      "line 17: A already has a goal at P1 7:31, from line 15. "
        + "Type 'void 17', or fix the clock if this is another goal"
    ),
  )
}

test "a goal isn't repeated by a voided one, the other team's or another period's" {
  input = over_by_half
    + "P1 7:31 goal A 4\nP1 7:31 goal A 4\nvoid 16\nP1 7:31 goal B 1\nP1 0:00 goal A\n"
    + "P2 8:00 goal A 2\nP2 7:31 goal A 4\nP4 0:00 end\n"
  expect_game(input, prints("five_goals.record.txt", exit_code: 1))
}

test "a goal that a miscounted fix repeats is refused with the line that it replaced" {
  expect_game(
    example_log + "fix 43 P3 5:05 goal OWL 3\n",
    refused(
      "line 50: OWL already has a goal at P3 5:05, from line 42. "
        + "Line 50 replaced line 43, 'P3 4:45 sub OWL off 1 on 10'. "
        + "If that was the wrong line, type 'void 50'. "
        + "Otherwise type 'void 43', or fix the clock if this is another goal"
    ),
  )
}

test "if a fix made each of the two goals, the message says how to undo either" {
  input = aces_and_bears
    + "P1 7:40 goal B 1\nP1 7:00 goal A 1\nfix 18 P1 7:31 goal B 2\nfix 17 P1 7:31 goal B 1\n"
  expect_game(
    input,
    refused(
      "line 19: B already has a goal at P1 7:31, from line 20. "
        + "Line 20 replaced line 17, 'P1 7:40 goal B 1'. "
        + "If that was the wrong line, type 'void 20'. "
        + "Line 19 replaced line 18, 'P1 7:00 goal A 1'. "
        + "If that was the wrong line, type 'void 19'. "
        + "Otherwise type 'void 18', or fix the clock if this is another goal"
    ),
  )
}

test "a repeated goal's message quotes a line with one space between its words" {
  input = example_log.replace("P1 7:31 goal HAW 7", "P1\t7:31\tgoal\tHAW\t7")
    + "fix 29 P1 6:50 goal OWL 3\n"
  expect_game(
    input,
    refused(
      "line 30: OWL already has a goal at P1 6:50, from line 50. "
        + "Line 50 replaced line 29, 'P1 7:31 goal HAW 7'. "
        + "If that was the wrong line, type 'void 50'. "
        + "Otherwise type 'void 30', or fix the clock if this is another goal"
    ),
  )
}
