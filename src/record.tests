import ./helpers { opening, script_to_log, section_of }

fn record_of(script: Str) -> Record { of(opening + script_to_log(script)) }

test "the summary says how far the game got" {
  expect record_of("P1 1:00 goal B; P4 0:00 end").text
    .starts_with("Aces 0, Bears 1\nFinal, 32:00 played\n")
  expect record_of("OT1 0:00 end").text.contains("\nFinal, 35:00 played\n")
  expect record_of("P2 0:00 end").text.contains("\nEnded early at P2 0:00, 16:00 played\n")
  expect record_of("P4 0:01 end").text.contains("\nEnded early at P4 0:01, 31:59 played\n")
  expect record_of("P2 7:00 goal A").text.contains("\nUnfinished at P2 7:00, 9:00 played\n")
}

test "a breach is listed with when it began, and flagged among the lineups" {
  record = record_of("P1 5:00 sub B off 1 on 5; P1 4:10 goal A; P4 0:00 end")
  expect record.is_over_limit
  expect section_of(record.text, "Limit: 8.0 plus allowances").lines() == [
    "These lineups played OVER the limit:",
    "Team  From     Lineup   Points  Allowed   Time  For  Against  +/-",
    "B     P1 5:00  2 3 4 5     8.5      8.0  29:00    0        1   -1",
  ]
  expect section_of(record.text, "Bears: lineups").lines() == [
    "Lineup   Points  Allowed   Time  For  Against  +/-",
    "2 3 4 5     8.5      8.0  29:00    0        1   -1  OVER",
    "1 2 3 4     8.0      8.0   3:00    0        0    0",
    "Total                     32:00    0        1   -1",
  ]
}

test "an unfinished game warns of a lineup that's about to play over the limit" {
  record = record_of("P1 5:00 sub A off 4 on 7; P1 5:00 sub B off 1 on 5")
  expect record.is_over_limit
  expect section_of(record.text, "Limit: 8.0 plus allowances").lines()
    == ["Every lineup that played was within its limit."]
  expect section_of(record.text, "On court now").lines() == [
    "Team  Lineup   Points  Allowed",
    "A     1 2 3 7     8.5      8.5",
    "B     2 3 4 5     8.5      8.0  OVER",
  ]
  expect not record_of("P1 5:00 sub B off 1 on 5; P1 5:00 end").is_over_limit
}

test "a name can't send commands to the terminal" {
  text = of("game \u{1b}[2J\n" + opening.replace("Aces", "\u{1b}[31mAces")).text
  expect not text.has(0x1b)
}

test "nor can a player's name, a team's code or a corrected line" {
  text = of(
    opening.replace(" B ", " B\u{1b}c ")
      + "player A 9 1.0 \u{1b}[2J\nfix 21 player A 9 1.0 \u{1b}[1J\n"
      + "P1 5:00 sub B\u{1b}c off 1 on 5\nP1 4:00 goal B\u{1b}c"
  ).text
  expect not text.has(0x1b)
  expect text.contains("  9  \u{fffd}[1J ") and text.contains("goal B\u{fffd}c\n")
}

test "goals are counted by period, as far as the game went" {
  text = record_of("P1 0:00 goal A; P2 8:00 goal B; OT1 1:00 goal B; OT1 0:30 goal B").text
  expect text.split_text("\n\n")[1].lines()
    == ["Team  P1  P2  P3  P4  OT1", "A      1   0   0   0    0", "B      0   1   0   0    2"]
}

test "each player has a time, which includes the box, and a balance" {
  record = record_of(
    "P1 7:00 goal A 1; P1 6:00 penalty A 2; P1 5:48 goal B 1; P1 5:00 sub A off 4 on 7; "
      + "P1 4:00 goal A; P1 0:00 end"
  )
  expect section_of(record.text, "Aces: players").lines() == [
    "No.  Name  Class  Allowance  Time  In box  Goals  +/-",
    "  1          3.5             8:00              1   +1",
    "  2          2.5             8:00    0:12      0   +1",
    "  3          1.5             8:00              0   +1",
    "  4          0.5             3:00              0    0",
    "  5          3.0             0:00              0    0",
    "  6          1.0             0:00              0    0",
    "  7          1.0        0.5  5:00              0   +1",
  ]
}

test "the play by play is the corrected log, and the corrections in effect are listed" {
  record = record_of(
    "p1 07:00 goal a 2; P1 6:00 goal B; P1 5:00 PENALTY b 1 full; fix 21 P1 7:00 goal A 3; "
      + "fix 21 P1 7:00 goal A 1; void 22; P1 4:50 release B 1; "
      + "insert after 23 P1 5:00 sub A off 1 2 on 5 none; P1 4:00 goal B; P1 0:00 end"
  )
  expect section_of(record.text, "Play by play").lines() == [
    "P1  7:00  1-0  goal A 1",
    "P1  5:00  1-0  penalty B 1 0:30 full",
    "P1  5:00  1-0  sub A off 1 2 on 5 none",
    "P1  4:50  1-0  release B 1",
    "P1  4:00  1-1  goal B",
    "P1  0:00  1-1  end",
  ]
  expect section_of(record.text, "Corrections").lines() == [
    "Line 25 changed line 21 from 'p1 07:00 goal a 2' to 'P1 7:00 goal A 1'",
    "Line 26 voided line 22, 'P1 6:00 goal B'",
    "Line 28 inserted 'P1 5:00 sub A off 1 2 on 5 none' after line 23",
  ]
}

test "the bounds are on each number as it's typed, and not on sums" {
  record = record_of(
    "fix 1 limit 18.0; fix 2 allowance female 2.0; allowance junior 2.0; "
      + ["4 player A 1", "5 player A 2", "6 player A 3", "7 player A 4"]
        .map(player => "fix {player} 4.5 +female +junior")
        .join("; ")
  )
  expect section_of(record.text, "On court now").lines()[1] == "A     1 2 3 4    18.0     34.0"
}

test "the play by play gives a lineup's places in the order typed" {
  expect section_of(record_of("p1 05:00 LINEUP b 06 NONE 1 3").text, "Play by play").lines()
    == ["P1  5:00  0-0  lineup B 6 none 1 3"]
}
