// Lines that are refused for how they were typed, and some that only look wrong.
import server/scenarios { CommandResult }
import ../helpers { opening }
import ../main { expect_game, prints, refused }
import ./logs { example_log, one_goal }

with scenarios

test "a mistyped word can't send commands to the terminal" {
  expect_game(opening + "P1 5:00 goal \u{1b}c", CommandResult {
    exit_code: 2,
    stderr: "scorelog: line 21: expected A or B, but found '\\x1bc'\n",
  })
}

test "a stray CR at either end of a line is refused, even on a blank line" {
  (stray, correction, line) = each(("\r\r\n", "void 30\n", 28), ("\n\r", "", 29))
  input = example_log.replace("\nP1 7:31", "{stray}P1 7:31") + correction
  expect_game(
    input,
    refused("line {line}: there's a line break inside this line: only LF or CR LF can end one"),
  )
}

test "a number that has lost its decimal point is refused" {
  tagged = one_goal.replace("female 0.5", "female 0.5 for 0.5-1.5").replace("Jo", "Jo +female")
  expect_game(
    one_goal.replace("limit 8.0", "limit 80"),
    refused("line 1: expected a limit of at most 18.0, such as 8.0, but found '80'"),
  )
  expect_game(
    tagged + "fix 2 allowance female 2.5 for 0.5-1.5\n",
    refused("line 17: expected an allowance of at most 2.0, such as 0.5, but found '2.5'"),
  )
  expect_game(
    one_goal.replace("1.5 Jo", "15 Jo"),
    refused("line 4: expected a class of at most 4.5, such as 1.5, but found '15'"),
  )
}

test "part of a player's line isn't taken for the name" {
  (typed, message) = each(
    (
      "1 .5 Jo",
      "a name can't begin with '.5': type the class as one word, such as 1.5, and then the name",
    ),
    (
      "1.5 Jo Female",
      "'Female' is a tag: type +Female, or if it's part of the name, spell it another way",
    ),
    (
      "1.5 Jo #not +female this year",
      "'#not' can't be in a name: for a comment, type a plain space on each side of the #",
    ),
  )
  expect_game(one_goal.replace("1.5 Jo", typed), refused("line 4: {message}"))
}

test "numbers on their bounds, and names that only look like slips, are accepted" {
  input = one_goal
      .replace("limit 8.0", "limit 180")
      .replace("female 0.5", "junior 2.0 for 0.5-4.5")
      .replace("1.5 Jo", "4.5 Junior Silva +junior  # not 45")
      .replace("A 2 2.0", "A 2 2.0 Juniors Silva 2nd")
      .replace("team B", "team B Junior Bears")
    + "game Match #3\ncap 18.0\nfix 1 limit 18\n"
  expect_game(input, prints("junior.record.txt"))
}
