// The records of whole games.
import server/scenarios { CommandResult }
import ../main { expect_game }
import ./logs { example_log, example_record }

with scenarios

test "the example game gives the example record" {
  expect_game(example_log, CommandResult { exit_code: 1, stdout: example_record })
}

test "a fixed or voided line is listed with one space between its words" {
  input = example_log
    .replace("P1 0:40 goal HAW 4", "P1\t0:40\tgoal\tHAW\t4")
    .replace("P2 5:15 goal HAW 9\nvoid", "P2  5:15 \t goal   HAW\t9\nvoid")
    .replace("\n", "\r\n")
  expect_game(input.trim_suffix("\n"), CommandResult { exit_code: 1, stdout: example_record })
}
