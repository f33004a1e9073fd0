// Makes random circuits of the model's games, and says what each one's report should be. It shares
// no code with the program.
import random
import ./game_model { Model, ModelTeam, as_clock, random_game, signed, some_of, squad_size, totals }

// A circuit's files are named 0, 1 and so on. Its teams go by their codes in upper case.
pub data ModelCircuit { games: List<Model> }

const circuit_codes: List<Text> = ["A", "B", "C", "D", "E"]

// The games are short, so that many teams are level.
pub fn random_circuit(edit rng: random.Rng) -> ModelCircuit {
  var games = List<Model>()
  for _ in 0..=rng.below(12) {
    codes = some_of(circuit_codes, 2, edit rng)
    away = if rng.below(2) == 0 { codes[1].lower_ascii() } else { copy codes[1] }
    games.push(random_game(edit rng, codes[0], away, steps: 30))
  }

  ModelCircuit { games }
}

fn ModelTeam.key(self) -> Text { @code.upper_ascii() }

fn ModelCircuit.shown(self, key: Str) -> Text {
  @games.flat_map(game => game.teams.filter(team => team.key() == key))[0].code
}

fn Model.counts(self) -> Bool { @has_ended and not @teams[0].plays.is_empty() }

// The team's side of each game that counts, against these opponents.
fn ModelCircuit.sides(self, key: Str, opponents: [Text] = circuit_codes) -> List<ModelTeam> {
  var sides = List<ModelTeam>()
  for game in @games {
    for side, team in game.teams {
      if game.counts() and team.key() == key and opponents.has(game.teams[1 - side].key()) {
        sides.push(team)
      }
    }
  }

  sides
}

fn ModelTeam.margin(self) -> Int { @plays.sum(play => play.scored - play.conceded) }
fn table_points(sides: [ModelTeam]) -> Int { sides.sum(side => 1 + side.margin().sign()) }

// Splits the teams by each test in turn, and returns the groups that are left level, best first.
pub fn ModelCircuit.groups(self) -> List<List<Text>> {
  keys = circuit_codes.filter(key => @games.any(game => game.teams.any(team => team.key() == key)))
  split_by([keys], key => table_points(@sides(key))).flat_map(level => {
    var groups = split_by([level], key => table_points(@sides(key, level)))
    groups = split_by(groups, key => @sides(key, level).sum(side => side.margin()))
    groups = split_by(groups, key => @sides(key).sum(side => side.margin()))
    split_by(groups, key => @sides(key).sum(side => side.goals()))
  })
}

fn split_by(groups: [List<Text>], score: fn(Str) -> Int) -> List<List<Text>> {
  groups.flat_map(group => group.sorted_by(key => -score(key)).group_by(key => score(key)).values())
}

fn ModelCircuit.standings(self) -> List<Text> {
  var rows = List<Text>()
  for group in @groups() {
    place = rows.size + 1
    for key in group {
      sides = @sides(key)
      outcomes = [1, 0, -1].map(sign => "{sides.count(side => side.margin().sign() == sign)}")
      scored = sides.sum(side => side.goals())
      margin = sides.sum(side => side.margin())
      rows.push(
        "{place} {@shown(key)} {@shown(key)} {sides.size} {outcomes.join(" ")} "
          + "{scored} {scored - margin} {signed(margin)} {table_points(sides)}"
      )
    }
  }

  rows
}

fn ModelCircuit.limit_check(self) -> List<Text> {
  var rows: List<Text> = [
    "These lineups played OVER the limit:",
    "Log Team From Lineup Points Allowed Time For Against +/-",
  ]
  for file, game in @games {
    for team in game.teams {
      renamed = ModelTeam { ..team, code: @shown(team.key()) }
      rows += renamed.breach_rows().map(row => "{file} {row}")
    }
  }

  if rows.size > 2 { rows } else { ["Every lineup that played was within its limit."] }
}

fn ModelCircuit.limit_differences(self) -> List<Text> {
  limits = @games.map(game => {
    "{game.header.limit.to_fixed(1)} {game.header.cap.map(cap => cap.to_fixed(1)) else "none"}"
  })

  if Set.of(limits).size == 1 { return [] }
  var rows: List<Text> = ["", "== Limit differences ==", "Log Limit Cap"]
  for file, limit in limits { rows.push("{file} {limit}") }
  rows
}

fn ModelCircuit.differences(self, key: Str) -> List<Text> {
  var rows = List<Text>()
  for number in 0..squad_size {
    var listed = List<Text>(), versions = Set<Text>()
    for file, game in @games {
      for team in game.teams.filter(team => team.key() == key) {
        player = team.players[number]
        extra = if player.allowance > 0.0 { " " + player.allowance.to_fixed(1) } else { "" }
        versions.add(player.class.to_fixed(1) + extra)
        listed.push("{@shown(key)} {number} {file} {player.class.to_fixed(1)}{extra}")
      }
    }

    if versions.size > 1 { rows += listed }
  }

  rows
}

fn circuit_lineups(sides: [ModelTeam]) -> List<Text> {
  var rows = List<(Int, Text)>()
  for numbers, plays in sides.flat_map(side => side.plays).group_by(play => copy play.numbers) {
    games = sides.filter(side => side.plays.any(play => play.numbers == numbers))
    places = numbers.map(number => "{number} ").join("") + "none ".repeat(4 - numbers.size)
    flag = if games.any(side => side.is_illegal(numbers)) { " OVER" } else { "" }
    rows.push((-plays.sum(play => play.seconds), "{places}{games.size} {totals(plays)}{flag}"))
  }

  // Every number is one digit, so the rows sort as text.
  rows.sorted().map(row => copy row.1)
}

fn circuit_player(sides: [ModelTeam], number: Int) -> Text {
  games = sides.count(side => side.plays.any(play => play.numbers.has(number)))
  plays = sides.flat_map(side => side.plays.filter(play => play.numbers.has(number)))
  in_box = sides.sum(side => side.players[number].in_box)
  "{number} {games} {as_clock(plays.sum(play => play.seconds))} "
    + "{if in_box > 0 { as_clock(in_box) + " " } else { "" }}"
    + "{sides.sum(side => side.players[number].goals)} "
    + signed(plays.sum(play => play.scored - play.conceded))
}

// Every line of the report, with single spaces.
pub fn ModelCircuit.report(self) -> List<Text> {
  var rows: List<Text> = [
    "== Standings ==",
    "Place Team Name Games Won Drawn Lost For Against +/- Points",
  ]
  rows += @standings() + ["", "== Games =="]
  for file, game in @games {
    score = game.teams.map(team => "{@shown(team.key())} {team.goals()}").join(" ")
    rows.push("{file} {score} {game.status()}{if game.is_over_limit() { " OVER" } else { "" }}")
  }

  rows += ["", "== Limit =="]
  rows += @limit_check() + @limit_differences()
  keys = @groups().flat_map(group => group)
  differences = keys.flat_map(key => @differences(key))
  if not differences.is_empty() {
    rows += ["", "== Roster differences ==", "Team No. Log Name Class Allowance"]
    rows += differences
  }

  for key in keys {
    sides = @sides(key)
    rows += ["", "== {@shown(key)}: lineups ==", "Lineup Games Time For Against +/-"]
    rows += circuit_lineups(sides)
    rows.push("Total {sides.size} {totals(sides.flat_map(side => side.plays))}")
    rows += ["", "== {@shown(key)}: players ==", "No. Name Games Time In box Goals +/-"]
    rows += List.filled_by(squad_size, number => circuit_player(sides, number))
  }

  rows
}
