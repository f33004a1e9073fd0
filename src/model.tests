// Plays random games a second at a time, as README.md describes them, and compares the record.
// The model shares no code with the program, and counts points as floats.
import random
import ./circuit
import ./fixture
import ./helpers { disputed_breaks, mistakes_of, sections_of, squeezed_rows }
import ./model/game_model {
  Model, ModelTeam, any_event, as_clock, as_places, called_off_game, random_game, signed, some_of,
  squad_size, totals,
}
import ./record

test "the record agrees with a game that's played second by second" (seed: u64) {
  var rng = random.new(seed)
  model = random_game(edit rng)
  result = record.of(model.log(edit rng).join("\n"))
  expect squeezed_rows(result.text) == model.record()
  expect result.is_over_limit == model.is_over_limit()
}

test "naming the lineups that are already there changes only the play by play" (seed: u64) {
  var rng = random.new(seed)
  var model = Model.new(edit rng, ["A", "B"]), restated = List<Text>()
  for _ in 0..rng.below(120) {
    done = model.events.size
    model.step(edit rng)
    restated.extend(model.events[done..])
    for team in model.teams {
      restated.push("{model.stamp()} lineup {team.code} {as_places(team.on_court, 4, edit rng)}")
    }
  }

  model.write("end")
  restated.push("{model.stamp()} end")
  plain = record.of(model.log(edit rng).join("\n"))
  padded = record.of(Model { ..model, events: restated }.log(edit rng).join("\n"))
  expect padded.text.cut_text("== Play by play").0 == plain.text.cut_text("== Play by play").0
  expect padded.is_over_limit == plain.is_over_limit
}

test "an event is refused at its line if it couldn't have happened, and only then" (seed: u64) {
  var rng = random.new(seed)
  model = random_game(edit rng)
  log = model.log(edit rng)
  for _ in 0..20 {
    (event, is_possible) = any_event(model, edit rng)
    refusal = mistakes_of(() => record.of((log + [event]).join("\n")))
    blamed = refusal.lines().map(mistake => copy mistake.cut(':').0)
    expect (event, blamed) == (event, [if is_possible { "no mistakes" } else { "{log.size + 1}" }])
  }
}

// Types the log with wrong, extra and missing lines, and corrects each of them sooner or later.
fn typed_badly(log: [Text], edit rng: random.Rng) -> List<Text> {
  var typed: List<Text> = ["# a game"], owed = List<Text>(), last_line = 1
  for line in log {
    wrong = if rng.below(2) == 0 { "oops" } else { copy log[rng.below(log.size)] }
    slip = rng.below(10)
    if slip == 0 {
      owed.push("insert after {last_line} {line}")
      continue
    }

    if slip == 1 {
      typed.push(wrong)
      owed.push("void {typed.size}")
    }

    typed.push(if slip == 2 or slip == 3 { wrong } else { line })
    last_line = typed.size
    if slip == 3 { typed.push("fix {last_line} still wrong") }
    if slip == 2 or slip == 3 { owed.push("fix {last_line} {line}") }
    if slip == 4 {
      typed.push(if rng.below(2) == 0 { "void {last_line}" } else { "fix {last_line} {wrong}" })
      owed.push("void {typed.size}")
    }

    if rng.below(5) == 0 { typed.append(replace(edit owed, [])) }
  }

  typed + owed
}

test "a corrected log gives the same record as one that was typed right" (seed: u64) {
  var rng = random.new(seed)
  log = random_game(edit rng).log(edit rng)
  clean = record.of(log.join("\n"))
  corrected = record.of(typed_badly(log, edit rng).join("\n"))
  expect corrected.text.cut_text("\n== Corrections").0 == clean.text
  expect corrected.is_over_limit == clean.is_over_limit
}

test "if a miscounted fix repeats a goal, the first advice gives the true game back" (seed: u64) {
  var rng = random.new(seed)
  model = random_game(edit rng)
  log = model.log(edit rng)
  clean = record.of(log.join("\n"))
  for meant, goal in log {
    if not goal.contains(" goal ") { continue }

    for hit in max(meant - 2, 0)..min(meant + 3, log.size) {
      if hit == meant { continue }

      typed = log.join("\n") + "\nfix {hit + 1} {goal}\n"
      refusal = mistakes_of(() => record.of(typed))

      // The loss of any line but the next event may be a mistake that's found sooner.
      is_next_event = hit == meant + 1 and model.events.has(log[hit])
      if is_next_event or refusal.contains("already has a goal") {
        advice = refusal.split('\'').first_where(quoted => quoted.starts_with("void ")) else ""
        expect record.of(typed + advice).text.cut_text("\n== Corrections").0 == clean.text
        expect refusal.contains("line {hit + 1}, '{log[hit]}'")
      }
    }
  }
}

// Types any run of spaces and tabs between a line's words, and perhaps around them.
fn respaced(line: Str, edit rng: random.Rng) -> Text {
  gaps = [" ", "\t", "  ", "\t\t", " \t "]
  var typed = ""
  for word in line.words() { typed += gaps[rng.below(gaps.size)] + word }
  if rng.below(2) == 0 { copy typed.trim() } else { typed + gaps[rng.below(gaps.size)] }
}

test "a log gives the same record or messages, whether spaces or tabs part its words" (seed: u64) {
  var rng = random.new(seed)
  log = random_game(edit rng).log(edit rng).map(line => line.replace("team A", "team A City Aces"))
    + ["game Spring Open, match #3", "player B 9 1.0 Jo Bell # came late"]
  typed = typed_badly(log, edit rng)
  expect record.of(typed.map(line => respaced(line, edit rng)).join("\n"))
    == record.of(typed.join("\n"))

  for at in 1..log.size {
    if not log[at - 1].contains(" goal ") and rng.below(20) > 0 { continue }

    miscounted = log + ["fix {at + 1} {log[at - 1]}"]
    tabbed = miscounted.map(line => respaced(line, edit rng))
    expect mistakes_of(() => record.of(tabbed.join("\n")))
      == mistakes_of(() => record.of(miscounted.join("\n")))
  }
}

test "however a line ends, the next is read or the log is refused there" (seed: u64) {
  var rng = random.new(seed)
  log = random_game(edit rng).log(edit rng)
  clean = record.of(log.join("\n"))
  agreed_breaks: List<Text> = ["\n", "\r\n"]
  for line_end in agreed_breaks + disputed_breaks {
    at = rng.below(log.size - 1)
    comment = ["", " #", " # checked"][rng.below(3)]
    typed = log[..=at].join("\n") + comment + line_end + log[at + 1..].join("\n")
    result = record.of(typed) catch mistakes {
      expect disputed_breaks.has(line_end)
      expect mistakes.all.map(mistake => mistake.line) == [some(at + 1)]
      continue
    }

    expect result == clean
  }
}

// A circuit's files are named 0, 1 and so on. Its teams go by their codes in upper case.
data ModelCircuit { games: List<Model> }

const circuit_codes: List<Text> = ["A", "B", "C", "D", "E"]

// The games are short, so that many teams are level.
fn random_circuit(edit rng: random.Rng) -> ModelCircuit {
  var games = List<Model>()
  for _ in 0..=rng.below(12) {
    codes = some_of(circuit_codes, 2, edit rng)
    away = if rng.below(2) == 0 { codes[1].lower_ascii() } else { copy codes[1] }
    games.push(random_game(edit rng, codes[0], away, steps: 30))
  }

  ModelCircuit { games }
}

fn ModelTeam.key(self) -> Text { @code.upper_ascii() }

fn ModelCircuit.shown(self, key: Str) -> Text {
  @games.flat_map(game => game.teams.filter(team => team.key() == key))[0].code
}

fn Model.counts(self) -> Bool { @has_ended and not @teams[0].plays.is_empty() }

// The team's side of each game that counts, against these opponents.
fn ModelCircuit.sides(self, key: Str, opponents: [Text] = circuit_codes) -> List<ModelTeam> {
  var sides = List<ModelTeam>()
  for game in @games {
    for side, team in game.teams {
      if game.counts() and team.key() == key and opponents.has(game.teams[1 - side].key()) {
        sides.push(team)
      }
    }
  }

  sides
}

fn ModelTeam.margin(self) -> Int { @plays.sum(play => play.scored - play.conceded) }
fn table_points(sides: [ModelTeam]) -> Int { sides.sum(side => 1 + side.margin().sign()) }

// Splits the teams by each test in turn, and returns the groups that are left level, best first.
fn ModelCircuit.groups(self) -> List<List<Text>> {
  keys = circuit_codes.filter(key => @games.any(game => game.teams.any(team => team.key() == key)))
  split_by([keys], key => table_points(@sides(key))).flat_map(level => {
    var groups = split_by([level], key => table_points(@sides(key, level)))
    groups = split_by(groups, key => @sides(key, level).sum(side => side.margin()))
    groups = split_by(groups, key => @sides(key).sum(side => side.margin()))
    split_by(groups, key => @sides(key).sum(side => side.goals()))
  })
}

fn split_by(groups: [List<Text>], score: fn(Str) -> Int) -> List<List<Text>> {
  groups.flat_map(group => group.sorted_by(key => -score(key)).group_by(key => score(key)).values())
}

fn ModelCircuit.standings(self) -> List<Text> {
  var rows = List<Text>()
  for group in @groups() {
    place = rows.size + 1
    for key in group {
      sides = @sides(key)
      outcomes = [1, 0, -1].map(sign => "{sides.count(side => side.margin().sign() == sign)}")
      scored = sides.sum(side => side.goals())
      margin = sides.sum(side => side.margin())
      rows.push(
        "{place} {@shown(key)} {@shown(key)} {sides.size} {outcomes.join(" ")} "
          + "{scored} {scored - margin} {signed(margin)} {table_points(sides)}"
      )
    }
  }

  rows
}

fn ModelCircuit.limit_check(self) -> List<Text> {
  var rows: List<Text> = [
    "These lineups played OVER the limit:",
    "Log Team From Lineup Points Allowed Time For Against +/-",
  ]
  for file, game in @games {
    for team in game.teams {
      renamed = ModelTeam { ..team, code: @shown(team.key()) }
      rows += renamed.breach_rows().map(row => "{file} {row}")
    }
  }

  if rows.size > 2 { rows } else { ["Every lineup that played was within its limit."] }
}

fn ModelCircuit.limit_differences(self) -> List<Text> {
  limits = @games.map(game => {
    "{game.header.limit.to_fixed(1)} {game.header.cap.map(cap => cap.to_fixed(1)) else "none"}"
  })

  if Set.of(limits).size == 1 { return [] }
  var rows: List<Text> = ["", "== Limit differences ==", "Log Limit Cap"]
  for file, limit in limits { rows.push("{file} {limit}") }
  rows
}

fn ModelCircuit.differences(self, key: Str) -> List<Text> {
  var rows = List<Text>()
  for number in 0..squad_size {
    var listed = List<Text>(), versions = Set<Text>()
    for file, game in @games {
      for team in game.teams.filter(team => team.key() == key) {
        player = team.players[number]
        extra = if player.allowance > 0.0 { " " + player.allowance.to_fixed(1) } else { "" }
        versions.add(player.class.to_fixed(1) + extra)
        listed.push("{@shown(key)} {number} {file} {player.class.to_fixed(1)}{extra}")
      }
    }

    if versions.size > 1 { rows += listed }
  }

  rows
}

fn circuit_lineups(sides: [ModelTeam]) -> List<Text> {
  var rows = List<(Int, Text)>()
  for numbers, plays in sides.flat_map(side => side.plays).group_by(play => copy play.numbers) {
    games = sides.filter(side => side.plays.any(play => play.numbers == numbers))
    places = numbers.map(number => "{number} ").join("") + "none ".repeat(4 - numbers.size)
    flag = if games.any(side => side.is_illegal(numbers)) { " OVER" } else { "" }
    rows.push((-plays.sum(play => play.seconds), "{places}{games.size} {totals(plays)}{flag}"))
  }

  // Every number is one digit, so the rows sort as text.
  rows.sorted().map(row => copy row.1)
}

fn circuit_player(sides: [ModelTeam], number: Int) -> Text {
  games = sides.count(side => side.plays.any(play => play.numbers.has(number)))
  plays = sides.flat_map(side => side.plays.filter(play => play.numbers.has(number)))
  in_box = sides.sum(side => side.players[number].in_box)
  "{number} {games} {as_clock(plays.sum(play => play.seconds))} "
    + "{if in_box > 0 { as_clock(in_box) + " " } else { "" }}"
    + "{sides.sum(side => side.players[number].goals)} "
    + signed(plays.sum(play => play.scored - play.conceded))
}

// Every line of the report, with single spaces.
fn ModelCircuit.report(self) -> List<Text> {
  var rows: List<Text> = [
    "== Standings ==",
    "Place Team Name Games Won Drawn Lost For Against +/- Points",
  ]
  rows += @standings() + ["", "== Games =="]
  for file, game in @games {
    score = game.teams.map(team => "{@shown(team.key())} {team.goals()}").join(" ")
    rows.push("{file} {score} {game.status()}{if game.is_over_limit() { " OVER" } else { "" }}")
  }

  rows += ["", "== Limit =="]
  rows += @limit_check() + @limit_differences()
  keys = @groups().flat_map(group => group)
  differences = keys.flat_map(key => @differences(key))
  if not differences.is_empty() {
    rows += ["", "== Roster differences ==", "Team No. Log Name Class Allowance"]
    rows += differences
  }

  for key in keys {
    sides = @sides(key)
    rows += ["", "== {@shown(key)}: lineups ==", "Lineup Games Time For Against +/-"]
    rows += circuit_lineups(sides)
    rows.push("Total {sides.size} {totals(sides.flat_map(side => side.plays))}")
    rows += ["", "== {@shown(key)}: players ==", "No. Name Games Time In box Goals +/-"]
    rows += List.filled_by(squad_size, number => circuit_player(sides, number))
  }

  rows
}

test "a circuit's report agrees with its games, played second by second" (seed: u64) {
  var rng = random.new(seed)
  model = random_circuit(edit rng)
  logs = model.games.map(game => game.log(edit rng).join("\n"))
  text = circuit.report(List.filled_by(logs.size, file => fixture.read("{file}", logs[file])))
  expect squeezed_rows(text) == model.report()
}

// The standings, lineups and players. The first file decides the case of a code.
fn totals_and_places(report: Str) -> List<Text> {
  sections_of(report)
    .filter(section => section.title == "Standings" or section.title.has(':'))
    .map(section => "{section.title}\n{section.body}".upper_ascii())
}

test "the order of a circuit's files changes no total and no place" (seed: u64) {
  var rng = random.new(seed)
  model = random_circuit(edit rng)
  var fixtures = model.games.map(game => fixture.read("log", game.log(edit rng).join("\n")))
  before = totals_and_places(circuit.report(fixtures))
  rng.shuffle(edit fixtures)
  expect before.size >= 5
  expect totals_and_places(circuit.report(fixtures)) == before
}

test "a game that wasn't played changes no total and no place" (seed: u64) {
  var rng = random.new(seed)
  model = random_circuit(edit rng)
  var fixtures = model.games.map(game => fixture.read("log", game.log(edit rng).join("\n")))
  before = totals_and_places(circuit.report(fixtures))
  codes = some_of(model.groups().flatten(), 2, edit rng)
  log = called_off_game(edit rng, codes[0], codes[1]).log(edit rng).join("\n")
  fixtures.insert(rng.below(fixtures.size + 1), fixture.read("off", log))
  expect totals_and_places(circuit.report(fixtures)) == before
}
