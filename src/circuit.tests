import ./helpers { opening }

// One section of the report on these logs, which are in the files 1, 2 and so on.
fn section_of(title: Str, logs: [Text]) -> Text {
  text = report(List.filled_by(logs.size, at => fixture.read("{at + 1}", logs[at])))
  rest = text.cut_text("== {title} ==\n").1 else return "no such section"
  rest.cut_text("\n\n").0.trim_end()
}

const breach = "P1 5:00 sub B off 1 on 5\n"
const end = "P4 0:00 end\n"

test "each game has its own score, status and verdict" {
  logs: List<Text> = [
    opening + "P1 5:00 goal A\n" + end,
    opening + breach + "P2 1:00 goal B\nP2 1:00 end",
    opening + breach,
    opening + breach + end + "fix 1 limit 8.5",
  ]
  expect section_of("Games", logs) == """
    1  A  1  B  0  Final
    2  A  0  B  1  Ended early at P2 1:00  OVER
    3  A  0  B  0  Unfinished at P1 5:00   OVER
    4  A  0  B  0  Final
    """
}
