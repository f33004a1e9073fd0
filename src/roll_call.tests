import ./helpers { mistakes_of, opening }
import ./log

// What's said of these places on B's `start` line, which is line 19, and on a `lineup` line.
fn refusals(typed: Str) -> (Text, Text) {
  (
    mistakes_of(() => log.read(opening.replace("start B 1 2 3 4", "start B {typed}"))),
    mistakes_of(() => log.read(opening + "P1 7:00 lineup B {typed}")),
  )
}

test "start and lineup lines accept the same places" {
  choices: List<Text> = ["", "1", "01", "2", "9", "none"]
  first_three = "{each(choices)} {each(choices)} {each(choices)}"
  for rest in ["", "1", "3", "none", "3 4", "none none"] {
    (start, lineup) = refusals("{first_three} {rest}")
    expect (rest, start == "no mistakes") == (rest, lineup == "no mistakes")
  }
}

test "of several mistakes, start names the leftmost, and lineup a word and then the count" {
  stranger = "expected a number on B's roster, but found '9'"
  hint = "write 'none' for an empty place"
  (typed, start, lineup) = each(
    ("1 1 9 2", "1 is already on court", stranger),
    ("9 1 1 2", stranger, stranger),
    ("1 1 2", "1 is already on court", "a lineup has 4 places, not 3: {hint}"),
    ("1 2 3 4 9", "expected the end of the line, but found '9'", stranger),
    ("2 1 1 2", "1 is already on court", "1 is named twice"),
  )
  expect refusals(typed) == ("19: {start}", "21: {lineup}")
}
