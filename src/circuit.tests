import ./helpers { opening, section_of, squeezed_rows }

// The logs are in the files 1, 2 and so on.
fn report_on(logs: [Text]) -> Text {
  report(List.filled_by(logs.size, at => fixture.read("{at + 1}", logs[at])))
}

const breach = "P1 5:00 sub B off 1 on 5\n"
const end = "P4 0:00 end\n"

test "each game has its own score, status and verdict" {
  logs: List<Text> = [
    opening + "P1 5:00 goal A\n" + end,
    opening + breach + "P2 1:00 goal B\nP2 1:00 end",
    opening + breach,
    opening + breach + end + "fix 1 limit 8.5",
  ]
  expect section_of(report_on(logs), "Games") == """
    1  A  1  B  0  Final
    2  A  0  B  1  Ended early at P2 1:00  OVER
    3  A  0  B  0  Unfinished at P1 5:00   OVER
    4  A  0  B  0  Final
    """
}

test "every breach is listed by file, and then as its own record has it" {
  both = breach + "P1 4:00 sub A off 4 on 6\nP1 3:00 sub B off 5 on 1\nP2 8:00 sub B off 1 on 5\n"
  logs: List<Text> = [opening + breach + "P1 4:30 goal A", opening + end, opening + both + end]
  expect section_of(report_on(logs), "Limit") == """
    These lineups played OVER the limit:
    Log  Team  From     Lineup   Points  Allowed   Time  For  Against  +/-
    1    B     P1 5:00  2 3 4 5     8.5      8.0   0:30    0        1   -1
    3    A     P1 4:00  1 2 3 6     8.5      8.0  28:00    0        0    0
    3    B     P1 5:00  2 3 4 5     8.5      8.0   2:00    0        0    0
    3    B     P2 8:00  2 3 4 5     8.5      8.0  24:00    0        0    0
    """
}

test "a breach shows its team's code as the first file has it" {
  logs: List<Text> = [opening + end, opening.replace("team B", "team b") + breach + end]
  expect section_of(report_on(logs), "Limit").lines()[2].starts_with("2    B     P1 5:00")
}

test "a lineup that hasn't played yet leaves the all-clear" {
  expect section_of(report_on([opening + breach]), "Limit")
    == "Every lineup that played was within its limit."
}

test "limits are listed just if a corrected log's limit or cap differs, wherever it is" {
  usual = opening + "cap 9.5\n"
  (correction, cells) = each(
    ("", "8.0 9.5"),
    ("fix 1 limit 8", "8.0 9.5"),
    ("fix 2 allowance female 1.0", "8.0 9.5"),
    ("fix 1 limit 8.5\nvoid 22", "8.0 9.5"),
    ("fix 1 limit 8.5", "8.5 9.5"),
    ("fix 21 cap 18", "8.0 18.0"),
    ("void 21", "8.0 none"),
  )
  at = each(0..3)
  var logs: List<Text> = [usual + end, usual]
  logs.insert(at, usual + correction + "\n" + each(end, ""))
  listed = section_of(report_on(logs), "Limit differences")
  if cells == "8.0 9.5" {
    expect listed == "no such section"
  } else {
    expect squeezed_rows(listed)[1..]
      == List.filled_by(3, file => "{file + 1} {if file == at { cells } else { "8.0 9.5" }}")
  }
}

test "a missing cap differs from any cap, even one that changes nothing" {
  logs: List<Text> = [opening, opening + "cap {each(8, 18)}"]
  expect section_of(report_on(logs), "Limit differences").lines().size == 3
}

// A finished game with a result such as "A 2 B 1".
fn log_of(result: Str) -> Text {
  [home, scored, away, conceded] = result.words().list() else panic("a result has four words")
  var log = "limit 8.0\n"
  for (code, goals) in [(home, scored), (away, conceded)] {
    log += "team {code}\nplayer {code} 1 2.0\nstart {code} 1 none none none\n"
    for goal in 0..(goals.to_int() else panic("a score is a number")) {
      log += "P{if code == home { 1 } else { 2 }} 7:{59 - goal} goal {code}\n"
    }
  }

  log + end
}

// The places and codes in the standings, after results such as "A 2 B 1, B 0 C 0".
fn places(results: Text) -> Text {
  table = section_of(report_on(results.split(',').map(log_of)), "Standings")
  table.lines()[1..].map(row => row.words().list()[..2].join(" ")).join(", ")
}

test "a win is 2 points and a draw 1, in any game that counts" {
  logs: List<Text> = [
    opening + breach + "P1 4:00 goal B\nP1 3:00 end",
    log_of("A 2 B 2"),
    log_of("C 5 B 0").replace(end, ""),
  ]
  expect section_of(report_on(logs), "Standings") == """
    Place  Team  Name   Games  Won  Drawn  Lost  For  Against  +/-  Points
        1  B     Bears      2    1      1     0    3        2   +1       3
        2  A     Aces       2    0      1     1    2        3   -1       1
        3  C     C          0    0      0     0    0        0    0       0
    """
}

test "teams that are level go first by their points against each other" {
  expect places("B 1 A 0, B 2 A 1, A 9 B 0, A 1 C 0") == "1 B, 2 A, 3 C"
}

test "then by goal difference against each other" {
  expect places("B 2 A 0, A 1 B 0, A 9 C 0, B 1 C 0") == "1 B, 2 A, 3 C"
}

test "then by overall goal difference, and then by overall goals scored" {
  expect places("A 9 C 8, B 2 C 0") == "1 B, 2 A, 3 C"
  expect places("A 1 C 0, B 2 C 1") == "1 B, 2 A, 3 C"
}

test "the list doesn't start again for teams that are left level" {
  // Among the three, B and C are both on -1. B beat C, but C has scored more.
  expect places("A 3 B 0, B 2 C 0, C 5 A 4") == "1 A, 2 C, 3 B"
}

test "teams that are left level share a place, in order of code, ignoring case" {
  expect places("Z 1 C 0, Z 1 b 0, Z 2 A 0") == "1 Z, 2 b, 2 C, 4 A"
}

test "a code and a name are as in the first file that gives one" {
  logs = [
    log_of("élk 1 b 0"),
    log_of("B 0 ÉLK 2").replace("team ÉLK", "team ÉLK Elks").replace("team B", "team B B"),
    log_of("Élk 3 B 0").replace("team Élk", "team Élk Moose").replace("team B", "team B Bears"),
    log_of("c 0 élk 1"),
    log_of("C 0 élk 2"),
  ]
  expect section_of(report_on(logs), "Standings") == """
    Place  Team  Name  Games  Won  Drawn  Lost  For  Against  +/-  Points
        1  élk   Elks      5    5      0     0    9        0   +9      10
        2  c     c         2    0      0     2    0        3   -3       0
        3  b     B         3    0      0     3    0        6   -6       0
    """
}

test "the same numbers are one lineup, which is OVER if it was in a game that counts" {
  twice = breach + "P1 4:00 goal B\nP1 4:00 sub B off 5 on 1\nP4 1:00 sub B off 1 on 5\n"
  logs: List<Text> = [
    opening + twice + end,
    opening.replace("B 5 2.5", "B 5 2.0") + breach + "P1 0:00 goal A\nP1 0:00 end",
    opening.replace("B 1 2.0", "B 1 3.0") + "P1 0:00 goal B",
  ]
  expect section_of(report_on(logs), "Bears: lineups") == """
    Lineup   Games   Time  For  Against  +/-
    1 2 3 4      2  33:00    0        0    0
    2 3 4 5      2   7:00    1        1    0  OVER
    Total        2  40:00    1        1    0
    """
}

test "lineups with the same time go by their numbers, with none last" {
  log = opening + """
    player B 10 1.0
    P1 8:00 goal A
    P1 8:00 sub B off 1 on 6
    P2 8:00 sub B off 4 6 on 1 none
    P3 8:00 sub B off none on 10
    P4 8:00 sub B off 10 on 6
    P4 0:00 sub B off 1 on 5
    P4 0:00 end
    """
  expect section_of(report_on([log]), "Bears: lineups") == """
    Lineup      Games   Time  For  Against  +/-
    1 2 3 6         1   8:00    0        0    0
    1 2 3 10        1   8:00    0        0    0
    1 2 3 none      1   8:00    0        0    0
    2 3 4 6         1   8:00    0        0    0
    1 2 3 4         1   0:00    0        1   -1
    Total           1  32:00    0        1   -1
    """
}

test "every player has a row, with the first name given and the games that count added up" {
  logs: List<Text> = [
    opening.replace("B 2 2.0", "B 2 2.0 Al")
      + "player B 0 1.0\nP1 7:00 penalty B 2\nP1 6:00 goal B 1",
    opening + "P1 8:00 goal B 1\nP1 8:00 sub B off 1 on 6\nP1 7:00 penalty B 2\n" + end,
    opening.replace("B 2 2.0", "B 2 2.0 Bo").replace("B 3 2.0", "B 3 2.0 Cy")
      + "P1 7:00 penalty B 2\nP1 6:50 goal A\nP1 6:00 goal B 1\n"
      + end,
  ]
  expect section_of(report_on(logs), "Bears: players") == """
    No.  Name  Games   Time  In box  Goals  +/-
      0            0   0:00              0    0
      1            2  32:00              2   +1
      2  Al        2  64:00    0:40      0   +1
      3  Cy        2  64:00              0   +1
      4            2  64:00              0   +1
      5            0   0:00              0    0
      6            1  32:00              0    0
    """
}

test "a player whose class, allowance or name differs is listed as each log has them" {
  logs: List<Text> = [
    opening + "player B 10 1.0\nplayer B 9 2.5\nP1 5:00 goal B\n" + end,
    opening.replace("+female", "") + "player B 10 1.0 Jo\n" + end,
    opening.replace("team B", "team b") + "player B 10 1.0 JO\nplayer B 9 2.0",
  ]
  expect section_of(report_on(logs), "Roster differences") == """
    Team  No.  Log  Name  Class  Allowance
    B       9  1            2.5
    B       9  3            2.0
    B      10  1            1.0
    B      10  2    Jo      1.0
    B      10  3    JO      1.0
    A       7  1            1.0        0.5
    A       7  2            1.0
    A       7  3            1.0        0.5
    """
}

test "a missing name, a missing player and a tag that's worth the same aren't differences" {
  other = each(
    opening.replace("B 2 2.0", "B 2 2.0 Al"),
    opening + "player B 7 3.0",
    opening.replace("female", "woman"),
  )
  expect section_of(report_on([opening + end, other, opening]), "Roster differences")
    == "no such section"
}
