import ./helpers { opening }

// One section of the report on these logs, which are in the files 1, 2 and so on.
fn section_of(title: Str, logs: [Text]) -> Text {
  text = report(List.filled_by(logs.size, at => fixture.read("{at + 1}", logs[at])))
  rest = text.cut_text("== {title} ==\n").1 else return "no such section"
  rest.cut_text("\n\n").0.trim_end()
}

const breach = "P1 5:00 sub B off 1 on 5\n"
const end = "P4 0:00 end\n"

test "each game has its own score, status and verdict" {
  logs: List<Text> = [
    opening + "P1 5:00 goal A\n" + end,
    opening + breach + "P2 1:00 goal B\nP2 1:00 end",
    opening + breach,
    opening + breach + end + "fix 1 limit 8.5",
  ]
  expect section_of("Games", logs) == """
    1  A  1  B  0  Final
    2  A  0  B  1  Ended early at P2 1:00  OVER
    3  A  0  B  0  Unfinished at P1 5:00   OVER
    4  A  0  B  0  Final
    """
}

test "every breach is listed by file, and then as its own record has it" {
  both = breach + "P1 4:00 sub A off 4 on 6\nP1 3:00 sub B off 5 on 1\nP2 8:00 sub B off 1 on 5\n"
  logs: List<Text> = [opening + breach + "P1 4:30 goal A", opening + end, opening + both + end]
  expect section_of("Limit", logs) == """
    These lineups played OVER the limit:
    Log  Team  From     Lineup   Points  Allowed   Time  For  Against  +/-
    1    B     P1 5:00  2 3 4 5     8.5      8.0   0:30    0        1   -1
    3    A     P1 4:00  1 2 3 6     8.5      8.0  28:00    0        0    0
    3    B     P1 5:00  2 3 4 5     8.5      8.0   2:00    0        0    0
    3    B     P2 8:00  2 3 4 5     8.5      8.0  24:00    0        0    0
    """
}

test "a lineup that hasn't played yet leaves the all-clear" {
  expect section_of("Limit", [opening + breach]) == "Every lineup that played was within its limit."
}
