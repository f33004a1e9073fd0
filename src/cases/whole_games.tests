// The records of whole games.
import server/scenarios { CommandResult }
import ../main { expect_game, prints }
import ./logs { aces_and_bears, example_log, example_record }

with scenarios

test "the example game gives the example record" {
  expect_game(example_log, CommandResult { exit_code: 1, stdout: example_record })
}

test "penalties wait their turn, carry over a break, and end early by a goal or a release" {
  input = aces_and_bears + """
    penalty 0:40
    P1 0:10 penalty A 2
    P1 0:10 penalty A 2
    P2 7:45 goal B 1
    P2 7:05 goal A 2
    P3 5:00 penalty B 3 1:00 full
    P3 4:55 penalty B 4
    P3 4:50 goal A 1
    P4 3:00 penalty A 1 1:00
    P4 2:45 release A 1
    P4 2:45 sub A off 1 on 5
    P4 2:45 penalty A 5 0:45
    P4 0:00 end

    """
  expect_game(input, prints("penalties.record.txt"))
}

test "a game with its own periods, allowances and cap goes to a second overtime" {
  tagged = aces_and_bears
    .replace("A 5 3.0", "A 5 3.0 +female +junior")
    .replace("A 6 1.0", "A 6 1.0 +junior")
  input = tagged + """
    periods 2 5:00
    overtime 2:00
    allowance female 1.0
    allowance junior 0.5 for 2.0-3.5
    cap 9.0
    P1 4:00 lineup A 1 3 5 6
    P1 3:00 lineup A 1 2 4 5
    P1 2:30 lineup A 1 2 3 4
    P2 1:00 sub A off 4 on 6
    P2 1:00 goal B 2
    P2 1:00 sub A off 1 on 5
    P2 0:10 goal A 5
    OT2 0:30 goal B
    OT2 0:00 end

    """
  expect_game(input, prints("overtime.record.txt", exit_code: 1))
}

test "voiding a correction undoes it, even if it's a void or is malformed" {
  input = aces_and_bears + """
    P1 7:00 goal A 1
    P1 6:00 goal B 1
    P1 5:00 goal A 2
    fix 17 P1 7:00 goal A 2
    fix 17 P1 7:00 goal A 3
    void 21
    void 18
    void 23
    fix 99
    void 25
    insert after 19 P1 4:00 goal B 2
    insert after 19 P1 3:00 goal B 3
    void 19
    P1 0:00 end

    """
  expect_game(input, prints("undone.record.txt"))
}

test "a fixed or voided line is listed with one space between its words" {
  input = example_log
    .replace("P1 0:40 goal HAW 4", "P1\t0:40\tgoal\tHAW\t4")
    .replace("P2 5:15 goal HAW 9\nvoid", "P2  5:15 \t goal   HAW\t9\nvoid")
    .replace("\n", "\r\n")
  expect_game(input.trim_suffix("\n"), CommandResult { exit_code: 1, stdout: example_record })
}
