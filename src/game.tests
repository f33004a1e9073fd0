import ./court { Tally }
import ./helpers { mistakes_of, opening, script_to_log }

fn game_of(script: Str) -> Game { replay(log.read(opening + script_to_log(script))) }
fn refusal(script: Str) -> Text { mistakes_of(() => game_of(script)) }

fn describe(numbers: Str, tally: Tally) -> Text {
  "{numbers}: {clock.show(tally.seconds)} {tally.scored}-{tally.conceded}"
}

fn lineups(court: Court) -> List<Text> {
  court.by_lineup().map((players, tally) => describe(players.text(), tally))
}

// The home team's spells over the limit.
fn breaches(script: Str) -> List<Text> {
  game_of(script).home.breaches(log.read(opening).header.limit).map(spell => {
    "{Timing {}.stamp_text(spell.since)}, {describe(spell.lineup.text(), spell.tally)}"
  })
}

test "time and goals go to the lineups on court, across periods and separate spells" {
  game = game_of(
    "P1 7:00 goal A 1; P1 1:00 sub A off 1 on 5; P2 7:30 goal B; P2 6:00 sub A off 5 on 1; "
      + "P4 0:01 goal A 2; P4 0:00 end"
  )
  expect lineups(game.home) == ["1 2 3 4: 29:00 2-0", "2 3 4 5: 3:00 0-1"]
  expect lineups(game.away) == ["1 2 3 4: 32:00 1-2"]
  expect game.seconds_played() == 1920
}

test "substitutions at one stoppage are judged together" {
  expect breaches("P1 5:00 sub A off 4 on 6; P1 5:00 sub A off 1 on 5; P4 0:00 end").is_empty()
}

test "one second between them makes a breach" {
  expect breaches("P1 5:00 sub A off 4 on 6; P1 4:59 sub A off 1 on 5; P4 0:00 end")
    == ["P1 5:00, 1 2 3 6: 0:01 0-0"]
}

test "so does a goal between them, by either team" {
  expect breaches("P1 5:00 sub A off 4 on 6; P1 5:00 goal A; P1 5:00 sub A off 1 on 5")
    == ["P1 5:00, 1 2 3 6: 0:00 1-0"]
  expect breaches("P1 5:00 sub A off 4 on 6; P1 5:00 goal B; P1 5:00 sub A off 1 on 5")
    == ["P1 5:00, 1 2 3 6: 0:00 0-1"]
}

test "the break between periods is one stoppage" {
  expect breaches("P1 0:00 sub A off 4 on 6; P2 8:00 sub A off 1 on 5; P4 0:00 end").is_empty()
}

test "an allowance leaves the court with its player" {
  expect breaches("P1 5:00 sub A off 4 on 7; P1 2:00 sub A off 7 on 6; P1 1:00 end")
    == ["P1 2:00, 1 2 3 6: 1:00 0-0"]
}

test "a substitution that's taken back doesn't split a breach" {
  expect breaches(
    "P1 5:00 sub A off 4 on 6; P1 4:00 sub A off 6 on 4; P1 4:00 sub A off 4 on 6; P1 3:00 end"
  ) == ["P1 5:00, 1 2 3 6: 2:00 0-0"]
}

test "a lineup that never plays isn't judged" {
  expect breaches("P4 0:00 sub A off 4 on 6; P4 0:00 end").is_empty()
}

test "a team can play short" {
  game = game_of("P1 5:00 sub A off 4 on none; P1 3:00 sub A off none on 4; P1 0:00 end")
  expect lineups(game.home) == ["1 2 3 4: 6:00 0-0", "1 2 3 none: 2:00 0-0"]
}

test "overtime is played only after a tie" {
  expect game_of("OT1 2:00 goal A; OT1 1:00 goal B; OT2 0:30 goal A; OT2 0:00 end").seconds_played()
    == 2280
  expect refusal("P1 1:00 goal B; OT1 2:00 goal A")
    == "22: overtime needs a tie, but the score is 0-1"
  expect refusal("OT1 2:00 goal A; OT2 3:00 end")
    == "22: overtime needs a tie, but the score is 1-0"
}

test "an impossible event is refused" {
  expect refusal("P1 5:00 goal A; P1 5:01 goal A") == "22: P1 5:01 is out of order, after P1 5:00"
  expect refusal("P2 8:00 goal A; P1 0:00 goal A") == "22: P1 0:00 is out of order, after P2 8:00"
  expect refusal("P4 0:00 end; P4 0:00 goal A") == "22: the game has already ended"
  expect refusal("P1 5:00 goal B 5") == "21: 5 isn't on court"
  expect refusal("P1 5:00 sub A off 5 on 6") == "21: 5 isn't on court"
  expect refusal("P1 5:00 sub A off 1 on 2") == "21: 2 is already on court"
  expect refusal("P1 5:00 sub A off none on 5") == "21: there's no empty place on court for 5"
}

test "a substitution can't bring on a player that it takes off" {
  expect refusal("P1 5:00 sub A off 1 on 1") == "21: 1 is already on court"
  expect refusal("P1 5:00 penalty A 1; P1 5:00 sub A off 1 2 on 5 1") == "22: 1 is already on court"
}

test "a substitution can't name an empty place that isn't there" {
  expect refusal("P1 5:00 sub A off none 1 on 5 none")
    == "21: there are too few empty places on court"
  short = "P1 5:00 sub A off 1 on none; "
  expect refusal(short + "P1 5:00 sub A off none 2 on 5 none") == "no mistakes"
  expect refusal(short + "P1 5:00 sub A off none none on 5 none")
    == "22: there are too few empty places on court"
}

// The seconds that the home team's 1 and 2 spent in the box, in a whole game.
fn served(script: Str) -> (Int, Int) {
  box = game_of(script + "; P4 0:00 end").home.box
  (box.seconds_served(1), box.seconds_served(2))
}

test "a player serving a penalty still counts toward the limit" {
  expect breaches("P1 5:00 penalty A 1; P1 5:00 sub A off 4 on 6; P1 4:50 end")
    == ["P1 5:00, 1 2 3 6: 0:10 0-0"]
  expect refusal("P1 5:00 penalty A 1; P1 5:00 sub A off 1 on none")
    == "22: 1 is serving a penalty, and can't go off until released"
  expect refusal("P1 5:00 penalty A 1; P1 5:00 sub A off none on 6")
    == "22: there's no empty place on court for 6"
}

test "a penalty doesn't change whose time it is" {
  expect lineups(game_of("P1 5:00 penalty A 1; P1 4:50 goal B; P1 0:00 end").home)
    == ["1 2 3 4: 8:00 0-1"]
}

test "a penalty runs out to the second, even in the next period" {
  expect refusal("P1 0:10 penalty B 1; P2 7:41 goal B 1")
    == "22: 1 is serving a penalty, and can't score"
  expect refusal("P1 0:10 penalty B 1; P2 7:40 goal B 1") == "no mistakes"
  expect served("P1 0:10 penalty A 1 1:00; P4 0:05 penalty A 2") == (60, 5)
}

test "the other team's goal ends the oldest penalty that isn't full" {
  expect served("P1 5:00 penalty A 1; P1 4:55 penalty A 2; P1 4:50 goal B") == (10, 30)
  expect served("P1 5:00 penalty A 1 full; P1 4:55 penalty A 2; P1 4:50 goal B") == (30, 5)
  expect served("P1 5:00 penalty A 1; P1 4:50 goal A") == (30, 0)
}

test "a player serves two penalties one after the other" {
  expect served("P1 5:00 penalty A 1; P1 5:00 penalty A 1") == (60, 0)
  expect served("P1 5:00 penalty A 1; P1 5:00 penalty A 1; P1 4:50 goal B") == (40, 0)
  expect served("P1 5:00 penalty A 1 1:00 full; P1 5:00 penalty A 1; P1 4:50 goal B") == (90, 0)
}

test "nobody in the box can score, however many are in it" {
  scorer = each(1, 2)
  expect refusal("P1 5:00 penalty A 1; P1 5:00 penalty A 2; P1 4:50 goal A {scorer}")
    == "23: {scorer} is serving a penalty, and can't score"
}

test "leaving out the scorer doesn't let a team score with nobody free to" {
  three_boxed = "P1 5:00 penalty A 1; P1 5:00 penalty A 2; P1 5:00 penalty A 3; "
  last = each("penalty A 4", "sub A off 4 on none")
  expect refusal(three_boxed + "P1 5:00 {last}; P1 4:50 goal A")
    == "25: the team has nobody on court and out of the box, and can't score"
  expect refusal(three_boxed + "P1 5:00 {last}; P1 4:50 goal B") == "no mistakes"
  expect refusal(three_boxed + "P1 5:00 {last}; P1 4:30 goal A") == "no mistakes"
  expect refusal(three_boxed + "P1 4:50 goal A") == "no mistakes"
  expect refusal("P1 5:00 sub A off 1 2 3 4 on none none none none; P1 4:50 goal A")
    == "22: the team has nobody on court and out of the box, and can't score"
}

test "a substitute can take over an ejected player's penalty" {
  script =
    "P1 5:00 penalty A 1; P1 4:50 release A 1; P1 4:50 sub A off 1 on 5; P1 4:50 penalty A 5 0:20"
  expect served(script) == (10, 0)
  expect game_of(script + "; P1 0:00 end").home.box.seconds_served(5) == 20
}

test "only a player on court gets a penalty, and only one in the box is released" {
  expect refusal("P1 5:00 penalty A 5") == "21: 5 isn't on court"
  expect refusal("P1 5:00 penalty A 1; P1 4:30 release A 1") == "22: 1 isn't serving a penalty"
}

test "the game is rebuilt from the corrected lines" {
  breach = "P1 5:00 sub A off 4 on 6; P1 4:00 goal A 6; P1 3:00 end"
  expect breaches(breach) == ["P1 5:00, 1 2 3 6: 2:00 1-0"]
  expect breaches(breach + "; insert after 21 P1 5:00 sub A off 1 on 5").is_empty()
  expect breaches(breach + "; fix 9 player A 6 1.0 +female").is_empty()
  expect refusal(breach + "; void 21") == "22: 6 isn't on court"
  expect refusal(breach + "; fix 22 P1 4:00 goal A 4") == "24: 4 isn't on court"
}

fn repeated(line: Int, first: Int, to_void: Int, fixes: Str = "") -> Text {
  "{line}: A already has a goal at P1 7:31, from line {first}. "
    + (if fixes == "" { "Type" } else { "{fixes}Otherwise type" })
    + " 'void {to_void}', or fix the clock if this is another goal"
}

fn replaced(fix: Int, target: Int, was: Str) -> Text {
  "Line {fix} replaced line {target}, '{was}'. If that was the wrong line, type 'void {fix}'. "
}

test "a team's second goal at one clock is refused, whoever scored and whatever is between" {
  first = each("goal A", "goal A 1")
  between = each("", "P1 7:31 goal B", "P1 7:31 sub A off 4 on 7", "P1 7:31 penalty A 3")
  second = each("P1 7:31 goal A", "P1 7:31 goal A 1", "p1 07:31 GOAL a 2")
  script = "P1 7:31 {first}; {between}; {second}"
  expect refusal(script) == repeated(23, 21, 23)
  expect refusal("{script}; {each("void 21", "void 23", "fix 23 P1 7:30 goal A")}") == "no mistakes"
}

test "a goal that a correction repeats is refused, with the void that strikes it out" {
  (script, message, void) = each(
    ("P1 7:31 goal A; insert after 21 P1 7:31 goal A", repeated(22, 21, 22), "void 22"),
    ("P1 7:31 goal A; insert after 20 P1 7:31 goal A", repeated(21, 22, 21), "void 21"),
    (
      "P1 7:31 goal A; P1 7:31 goal B; fix 22 P1 7:31 goal A",
      repeated(23, 21, 22, replaced(23, 22, "P1 7:31 goal B")),
      "void 22",
    ),
    (
      "P1 7:40 goal A; P1 7:31 goal A; fix 21 P1 7:31 goal A",
      repeated(22, 23, 22, replaced(23, 21, "P1 7:40 goal A")),
      "void 22",
    ),
  )
  expect refusal(script) == message
  expect lineups(game_of("{script}; {void}").home) == ["1 2 3 4: 0:29 1-0"]
}

test "if both goals come from a fix, the earlier goal's is named first, whatever each replaced" {
  was = each("P1 7:31 goal A 1", "player A 9 1.0", "oops")
  expect refusal("{was}; P1 7:00 goal B; fix 22 P1 7:31 goal A; fix 21 P1 7:31 goal A")
    == repeated(23, 24, 22, replaced(24, 21, was) + replaced(23, 22, "P1 7:00 goal B"))
}

test "only a fix that's in effect is named, with the line as it was first typed" {
  script = "P1 7:31 goal A; P1 7:31 goal A 1; fix 22 P1 7:00 goal A; "
  expect refusal(script + "void 23") == repeated(22, 21, 22)
  expect refusal(script + "fix 22 P1 7:31 goal A 2")
    == repeated(24, 21, 22, replaced(24, 22, "P1 7:31 goal A 1"))
}

test "a lineup line puts on court the players that it names, whoever was there" {
  before = each("", "P1 5:00 sub A off 1 2 on 7 none", "P1 6:00 lineup A none none none none")
  (typed, on_court) = each(
    ("7 4 6 5", "4 5 6 7"),
    ("4 3 2 1", "1 2 3 4"),
    ("none 6 none 1", "1 6 none none"),
    ("none none none none", "none none none none"),
  )
  game = game_of("{before}; P1 5:00 lineup A {typed}")
  expect (game.home.lineup.text(), game.away.lineup.text()) == (on_court, "1 2 3 4")
}

test "lineup and sub lines at one stoppage are judged together" {
  expect breaches("P1 5:00 lineup A 1 2 3 6; P1 5:00 sub A off 1 on 5; P4 0:00 end").is_empty()
  expect breaches("P1 0:00 sub A off 4 on 6; P2 8:00 lineup A 2 3 5 6; P4 0:00 end").is_empty()
  expect breaches("P1 5:00 lineup A 1 2 3 6; P1 5:00 goal B; P1 5:00 lineup A 2 3 5 6")
    == ["P1 5:00, 1 2 3 6: 0:00 0-1"]
}

test "naming the lineup that's already there doesn't move or split a breach" {
  change = each("sub A off 4 on 6", "lineup A 1 2 3 6")
  expect breaches(
    "P1 0:00 {change}; P2 8:00 lineup A 6 3 2 1; P3 8:00 lineup A 1 2 3 6; P3 7:00 end"
  ) == ["P1 0:00, 1 2 3 6: 9:00 0-0"]
}

test "an unfinished game runs up to a line that only repeats a lineup" {
  expect breaches("P1 5:00 sub A off 4 on 6; P2 8:00 lineup A 1 2 3 6")
    == ["P1 5:00, 1 2 3 6: 5:00 0-0"]
}

test "a lineup line has to name a player who is in the box, who goes on serving" {
  expect refusal("P1 0:10 penalty A 1; P2 8:00 lineup A 2 3 6 {each("none", "5")}")
    == "22: 1 is serving a penalty, and can't go off until released"
  expect refusal("P1 5:00 penalty A 1; P1 4:30 lineup A 2 3 5 6") == "no mistakes"
  expect refusal("P1 5:00 penalty A 1; P1 4:50 release A 1; P1 4:50 lineup A 2 3 5 6")
    == "no mistakes"
  expect served("P1 5:00 penalty A 1; P1 4:50 lineup A 1 2 3 {each(4, 7)}") == (30, 0)
}

test "a lineup line keeps clock order, even if it changes nothing" {
  line = each("lineup A 1 2 3 4", "lineup A 4 5 6 7")
  expect refusal("P1 5:00 goal A; P1 5:01 {line}") == "22: P1 5:01 is out of order, after P1 5:00"
  expect refusal("P4 0:00 end; P4 0:00 {line}") == "22: the game has already ended"
}
