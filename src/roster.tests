import random
import ./helpers { mistakes_of }

const two_teams = "team A Aces\nteam B\nplayer A 1 2.0\nplayer B 1 2.0\n"

fn teams_of(text: Str) -> Teams {
  read(lines.split(text), header.read(lines.split("limit 8\nallowance female 0.5")))
}

fn refusal(text: Str) -> Text { mistakes_of(() => teams_of(text)) }

test "roster lines are read in any order, and in either case" {
  teams = teams_of(
    "start a 07 none 1 none\nPLAYER a 7 3.5 Ana +Female da  Silva\nstart B 1 none none none\n"
      + two_teams
  )
  expect teams.home.name() == "Aces" and teams.away.name() == "B"
  expect teams.away.given_name == ""
  expect teams.home.members[7]
    == Member { player: Player { number: 7, class: 7, allowance: 1 }, name: "Ana da Silva" }
  expect teams.home.starters.text() == "1 7 none none"
}

test "there are exactly two teams" {
  expect refusal("team A") == "0: a game needs two 'team' lines"
  expect refusal("team A\nteam a") == "2: both teams have the code a"
  expect refusal(two_teams + "team C") == "5: there are already two teams"
}

test "a mistyped player is refused" {
  expect refusal(two_teams + "player C 2 1.0") == "5: expected A or B, but found 'C'"
  expect refusal(two_teams + "player A 1 1.0") == "5: A already has a number 1"
  expect refusal(two_teams + "player A 2 1.0 +femal") == "5: the header has no allowance for +femal"
  expect refusal(two_teams + "player A 2 Ana")
    == "5: expected whole or half points, such as 2.5, but found 'Ana'"
}

test "each team has one starting lineup, with four places" {
  start = "start A 1 none none none\n"
  expect refusal(two_teams + start) == "0: there's no 'start' line for B"
  expect refusal(two_teams + start + start) == "6: A already has a starting lineup"
  expect refusal(two_teams + "start A 1") == "5: expected a number on A's roster, but the line ends"
  expect refusal(two_teams + "start A 2") == "5: expected a number on A's roster, but found '2'"
  expect refusal(two_teams + "start A 1 1 none none") == "5: 1 is already on court"
  expect refusal(two_teams + "start A 1 none none none 1")
    == "5: expected the end of the line, but found '1'"
}

test "a tag that's stuck to the name is refused" {
  word = each("Vogt+female", "Vogt\u{a0}+female", "(+female)")
  expect refusal(two_teams + "player A 2 1.0 Lena {word}")
    == "5: '{word}' has a + in it, and a tag needs a plain space before its +"
}

// Leaves out what would end the line or begin a comment.
fn within_line(text: Str) -> Text { text.replace("\n", "").replace("#", "") }

test "a typed tag counts or its line is refused, whatever is around it" (
  before: Text,
  after: Text,
) {
  line = "player A 2 1.0 {within_line(before)}+female{within_line(after)}\n"
  teams = teams_of(two_teams + line + "start A 1 2 none none\nstart B 1 none none none") catch e {
    expect e.all.map(mistake => mistake.line) == [some(5)]
    return
  }

  expect teams.home.members[2].player.allowance == 1
}

test "a tag is the same in either case, and however its accents are typed" {
  declared = each("vétéran", "VÉTÉRAN", "ve\u{301}te\u{301}ran")
  typed = each("vétéran", "VÉTÉRAN", "ve\u{301}te\u{301}ran")
  teams = read(
    lines.split(
      two_teams + "player A 2 1.0 +{typed}\nstart A 1 2 none none\nstart B 1 none none none"
    ),
    header.read(lines.split("limit 8\nallowance {declared} 0.5")),
  )
  expect teams.home.members[2].player.allowance == 1
}

const starts = "start A 1 none none none\nstart B 1 none none none\n"

test "slips in names are reported with the players' other mistakes" {
  found = refusal(
    two_teams + "player A 2 1 ,5\nplayer A 1 1\nplayer A 3 1 #3\nplayer A 4 15\nplayer B 2 1 female"
  )
  expect found.lines().map(mistake => copy mistake.cut(':').0) == ["5", "6", "7", "8", "9"]
}

test "a name may have a digit, a point, a comma or a # further in, or a tag inside a word" {
  name = each("Jo 2nd", "J. Vogt , Jr .", "Jo#3", "Females", "Jo-female", "Junior", "٣ Jo")
  expect teams_of(two_teams + starts + "player A 2 1.0 {name}").home.members[2]
    == Member { player: Player { number: 2, class: 2 }, name }
}

test "a tag in a name is compared as tags are, even if its classes leave the player out" {
  rules = header.read(lines.split("limit 8\nallowance {each("élite", "+ÉLITE")} 0.5 for 3"))
  word = each("élite", "ÉLITE", "e\u{301}lite")
  typed = two_teams + starts + "player A 2 1.0 Jo {word}"
  expect mistakes_of(() => read(lines.split(typed), rules))
    == "7: '{word}' is a tag: type +{word}, or if it's part of the name, spell it another way"
  expect read(lines.split(typed + " +Élite"), rules).home.members[2].name == "Jo {word}"
}

test "a tag that has a no-break space in it can't pass for a name either" {
  rules = header.read(lines.split("limit 8\nallowance under\u{a0}21 0.5"))
  typed = lines.split(two_teams + starts + "player A 2 1.0 Jo under\u{a0}21")
  expect mistakes_of(() => read(typed, rules)).starts_with("7: 'under\u{a0}21' is a tag")
}

fn pick(edit rng: random.Rng, choices: [Str]) -> Text { copy choices[rng.below(choices.size)] }

// A player, a line that's meant to say so, and whether it has a slip: the class is split in two, a
// tag has lost its +, or the comment's # doesn't stand alone.
fn typed_player(edit rng: random.Rng) -> (Member, Text, Bool) {
  splits_class = rng.below(6) == 0
  loses_plus = rng.below(6) == 0
  spoils_comment = rng.below(6) == 0
  space = pick(edit rng, [" ", " ", "\t", "\u{a0}", " \u{2009}"])

  whole = rng.below(5)
  half = rng.below(2)
  point = if splits_class { " " + pick(edit rng, [".", ",", "", ". ", "{space}."]) } else { "." }
  name = List.filled_by(rng.below(4), _ => pick(edit rng, ["Jo", "Émile", "J.", "Females", "O'2"]))
  var words = copy name
  is_tagged = loses_plus or rng.below(2) == 0
  if is_tagged {
    tag = (if loses_plus { "" } else { "+" }) + pick(edit rng, ["female", "Female", "FEMALE"])
    words.insert(rng.below(words.size + 1), tag)
  }

  remark = pick(edit rng, ["new", "not +female this year", "female", "3.5"])
  comment = if spoils_comment {
    pick(edit rng, [" #", " ##", "{space}#", " #\u{a0}", "\u{a0}# "]) + remark
  } else {
    pick(edit rng, ["", " #", " # {remark}"])
  }

  player = Player { number: 2, class: 2 * whole + half, allowance: if is_tagged { 1 } else { 0 } }
  rest = words.join(if loses_plus { space } else { " " }) + comment
  (
    Member { player, name: name.join(" ") },
    "player A 2 {whole}{point}{5 * half} {rest}",
    splits_class or loses_plus or spoils_comment,
  )
}

test "a player's line gives the player that was meant, or is refused for its slip" (seed: u64) {
  var rng = random.new(seed)
  for _ in 0..20 {
    (meant, line, has_slip) = typed_player(edit rng)
    teams = teams_of(two_teams + starts + line) catch mistakes {
      expect (line, has_slip) == (line, true)
      expect mistakes.all.map(mistake => mistake.line) == [some(7)]
      continue
    }

    expect (line, teams.home.members[2]) == (line, meant)
  }
}
