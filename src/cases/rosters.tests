// The teams of the tests in this folder. Each is typed once, and a test adds to it or edits it.

pub const hawk_starters = """
  team HAW Harbour Hawks
  player HAW 2 0.5 Tom Reid
  player HAW 4 2.0 Kofi Mensah
  player HAW 7 3.0 Ravi Nair
  player HAW 11 2.5 Al Silva
  start HAW 2 4 7 11

  """

pub const owl_starters = """
  team OWL Valley Owls
  player OWL 1 1.0 Sam Okoro
  player OWL 3 2.0 Ian Ruiz
  player OWL 6 2.0 Max Chen
  player OWL 8 3.0 Dan Weiss
  start OWL 1 3 6 8

  """

pub const hawks = hawk_starters + "player HAW 9 2.0 Joel Park\n"
pub const owls = owl_starters + "player OWL 14 2.5 Yuki Mori\n"
pub const foxes = even_team("FOX City Foxes", ["1 Bo Lind", "2 Cy Ward", "3 Ed Hall", "4 Jo Bell"])
pub const elks = even_team("ELK", ["5", "6", "7", "8"])

// Four players of class 2.0, who all start. The team's code and each number may have a name after
// it.
pub fn even_team(team: Str, players: [Str] = ["1", "2", "3", "4"]) -> Text {
  code = team.cut(' ').0
  var roster = "team {team}\n", start = "start {code}"
  for player in players {
    number = player.cut(' ').0
    roster += "player {code} {number} 2.0{player.trim_prefix(number)}\n"
    start += " {number}"
  }

  "{roster}{start}\n"
}

pub fn with_first_names(roster: Str) -> Text { cut_names(roster, words_kept: 1) }
pub fn without_names(roster: Str) -> Text { cut_names(roster, words_kept: 0) }

// A name follows the first four words of a player's line.
fn cut_names(roster: Str, words_kept: Size) -> Text {
  var cut = ""
  for line in roster.lines() {
    words = line.words().list()
    cut += words.first_items(if words[0] == "player" { 4 + words_kept } else { words.size })
      .join(" ")
    cut += "\n"
  }

  cut
}
