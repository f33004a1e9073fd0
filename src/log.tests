import ./clock { Stamp }
import ./events { Substitution }
import ./helpers { mistakes_of, opening }

fn refusal(text: Str) -> Text { mistakes_of(() => read(opening + text)) }

test "each kind of event is read" {
  log = read(
    opening + "P1 7:42 goal A 1\np2 0:05 GOAL b\nP2 0:05 sub A off 1 2 on 5 none\nOT1 3:00 end"
  )
  player = log.teams.home.members.map((_, member) => member.player)
  expect log.events[0]
    == Event { line: 21, stamp: Stamp { period: 1, clock: 462 }, action: :goal(:home, player[0]) }
  expect log.events[1].action == :goal(:away, none)
  expect log.events[2].action
    == :sub(:home, Substitution { off: [player[0], player[1]], on: [player[4], none] })
  expect log.events[3] == Event { line: 24, stamp: Stamp { period: 5, clock: 180 }, action: :end }
}

test "a player who was left off the roster can be added later" {
  expect refusal("P1 7:00 sub A off 1 on 9\nplayer A 9 1.0") == "no mistakes"
}

test "a mistyped stamp is refused" {
  expect refusal("7:42 goal A 1")
    == "21: expected a period such as P1, or a keyword such as player, but found '7:42'"
  expect refusal("P5 1:00 end") == "21: expected a period, P1 to P4 or OT1 to OT99, but found 'P5'"
  expect refusal("P1 742 end") == "21: expected the clock, such as 7:42, but found '742'"
  expect refusal("P1 8:01 end\nOT1 3:01 end")
    == "21: the clock only starts at 8:00 in P1\n22: the clock only starts at 3:00 in OT1"
}

test "a mistyped action is refused" {
  expect refusal("P1 7:00 gaol A 1")
    == "21: expected goal, sub, lineup, penalty, release or end, but found 'gaol'"
  expect refusal("P1 7:00 goal B 7") == "21: expected a number on B's roster, but found '7'"
  expect refusal("P1 7:00 penalty A 1 30")
    == "21: expected a length of time, such as 3:00, but found '30'"
  expect refusal("P1 7:00 sub A 1 on 5") == "21: expected 'off', but found '1'"
  expect refusal("P1 7:00 sub A off 1 5") == "21: expected 'on', but the line ends"
  expect refusal("P1 7:00 sub A off 1 2 on 5")
    == "21: that's 2 off and 1 on: write 'none' for an empty place"
}

test "a lineup line needs four places, and different players from its team's roster" {
  (places, message) = each(
    ("", "a lineup has 4 places, not 0: write 'none' for an empty place"),
    ("1 2 3", "a lineup has 4 places, not 3: write 'none' for an empty place"),
    ("1 2 3 4 5", "a lineup has 4 places, not 5: write 'none' for an empty place"),
    ("1 2 3 4 none", "a lineup has 4 places, not 5: write 'none' for an empty place"),
    ("5 2 none 05", "5 is named twice"),
    ("1 2 3 7", "expected a number on B's roster, but found '7'"),
  )
  expect refusal("P1 7:00 lineup B {places}") == "21: {message}"
}

test "a goal can't hide in a comment or a name, behind a line break that isn't LF" {
  before = each("# second half", "player A 9 1.0 Jo")
  expect refusal("{before}{each("\r", "\u{2028}")}P1 7:00 goal A")
    == "21: there's a line break inside this line: only LF or CR LF can end one"
}

test "a number is read up to its bound, and above that is refused until it's corrected" {
  (line, bound) = each(
    ("limit _", 18.0),
    ("cap _", 18.0),
    ("allowance junior _", 2.0),
    ("allowance junior 0.5 for _", 4.5),
    ("allowance junior 0.5 for 0-_", 4.5),
    ("allowance junior 0.5 for _-_", 4.5),
    ("player A 9 _ Jo", 4.5),
  )
  others = opening.replace("limit 8.0", if line.starts_with("limit") { "" } else { "limit 0" })
  for half_points in 0..=360 {
    value = F64(half_points) / 2.0
    typed = others + line.replace("_", "{value}")
    mistakes = mistakes_of(() => read(typed))
    if value <= bound {
      expect mistakes == "no mistakes"
    } else {
      expect mistakes.starts_with("21: ") and mistakes.contains("at most {bound.to_fixed(1)},")
      right = line.replace("_", "{bound}")
      expect setup_of(read(typed + "\nfix 21 {right}")) == setup_of(read(others + right))
      expect setup_of(read(typed + "\nvoid 21\n{right}")) == setup_of(read(others + right))
    }
  }
}

test "a fix or a void mends a slip in a name" {
  slip = "player A 9 {each("1 .5 Jo +female", "1.5 Jo +female #new", "1.5 Jo female")}"
  right = "player A 9 1.5 Jo +female"
  expect refusal(slip).starts_with("21: ")
  expect refusal("{right}\nfix 21 {slip}").starts_with("22: ")
  mended = opening + slip + each("\nfix 21 ", "\nvoid 21\n") + right
  expect setup_of(read(mended)) == setup_of(read(opening + right))
}

fn setup_of(log: Log) -> (Header, Teams) { (log.header, log.teams) }
