// Tries the program on random games and circuits. The files in model/ make them, mistype them, and
// say what the program should print.
import random
import ./circuit
import ./fixture
import ./helpers { disputed_breaks, mistakes_of, sections_of, squeezed_rows }
import ./model/circuit_model { random_circuit }
import ./model/game_model { Model, any_event, as_places, called_off_game, random_game, some_of }
import ./model/mistyping { respaced, typed_badly }
import ./record

// One game.

test "the record agrees with a game that's played second by second" (seed: u64) {
  var rng = random.new(seed)
  model = random_game(edit rng)
  result = record.of(model.log(edit rng).join("\n"))
  expect squeezed_rows(result.text) == model.record()
  expect result.is_over_limit == model.is_over_limit()
}

test "an event is refused at its line if it couldn't have happened, and only then" (seed: u64) {
  var rng = random.new(seed)
  model = random_game(edit rng)
  log = model.log(edit rng)
  for _ in 0..20 {
    (event, is_possible) = any_event(model, edit rng)
    refusal = mistakes_of(() => record.of((log + [event]).join("\n")))
    blamed = refusal.lines().map(mistake => copy mistake.cut(':').0)
    expect (event, blamed) == (event, [if is_possible { "no mistakes" } else { "{log.size + 1}" }])
  }
}

test "naming the lineups that are already there changes only the play by play" (seed: u64) {
  var rng = random.new(seed)
  var model = Model.new(edit rng, ["A", "B"]), restated = List<Text>()
  for _ in 0..rng.below(120) {
    done = model.events.size
    model.step(edit rng)
    restated.extend(model.events[done..])
    for team in model.teams {
      restated.push("{model.stamp()} lineup {team.code} {as_places(team.on_court, 4, edit rng)}")
    }
  }

  model.write("end")
  restated.push("{model.stamp()} end")
  plain = record.of(model.log(edit rng).join("\n"))
  padded = record.of(Model { ..model, events: restated }.log(edit rng).join("\n"))
  expect padded.text.cut_text("== Play by play").0 == plain.text.cut_text("== Play by play").0
  expect padded.is_over_limit == plain.is_over_limit
}

// A game that's typed carelessly.

test "a corrected log gives the same record as one that was typed right" (seed: u64) {
  var rng = random.new(seed)
  log = random_game(edit rng).log(edit rng)
  clean = record.of(log.join("\n"))
  corrected = record.of(typed_badly(log, edit rng).join("\n"))
  expect corrected.text.cut_text("\n== Corrections").0 == clean.text
  expect corrected.is_over_limit == clean.is_over_limit
}

test "if a miscounted fix repeats a goal, the first advice gives the true game back" (seed: u64) {
  var rng = random.new(seed)
  model = random_game(edit rng)
  log = model.log(edit rng)
  clean = record.of(log.join("\n"))
  for meant, goal in log {
    if not goal.contains(" goal ") { continue }

    for hit in max(meant - 2, 0)..min(meant + 3, log.size) {
      if hit == meant { continue }

      typed = log.join("\n") + "\nfix {hit + 1} {goal}\n"
      refusal = mistakes_of(() => record.of(typed))

      // The loss of any line but the next event may be a mistake that's found sooner.
      is_next_event = hit == meant + 1 and model.events.has(log[hit])
      if is_next_event or refusal.contains("already has a goal") {
        advice = refusal.split('\'').first_where(quoted => quoted.starts_with("void ")) else ""
        expect record.of(typed + advice).text.cut_text("\n== Corrections").0 == clean.text
        expect refusal.contains("line {hit + 1}, '{log[hit]}'")
      }
    }
  }
}

test "a log gives the same record or messages, whether spaces or tabs part its words" (seed: u64) {
  var rng = random.new(seed)
  log = random_game(edit rng).log(edit rng).map(line => line.replace("team A", "team A City Aces"))
    + ["game Spring Open, match #3", "player B 9 1.0 Jo Bell # came late"]
  typed = typed_badly(log, edit rng)
  expect record.of(typed.map(line => respaced(line, edit rng)).join("\n"))
    == record.of(typed.join("\n"))

  for at in 1..log.size {
    if not log[at - 1].contains(" goal ") and rng.below(20) > 0 { continue }

    miscounted = log + ["fix {at + 1} {log[at - 1]}"]
    tabbed = miscounted.map(line => respaced(line, edit rng))
    expect mistakes_of(() => record.of(tabbed.join("\n")))
      == mistakes_of(() => record.of(miscounted.join("\n")))
  }
}

test "however a line ends, the next is read or the log is refused there" (seed: u64) {
  var rng = random.new(seed)
  log = random_game(edit rng).log(edit rng)
  clean = record.of(log.join("\n"))
  agreed_breaks: List<Text> = ["\n", "\r\n"]
  for line_end in agreed_breaks + disputed_breaks {
    at = rng.below(log.size - 1)
    comment = ["", " #", " # checked"][rng.below(3)]
    typed = log[..=at].join("\n") + comment + line_end + log[at + 1..].join("\n")
    result = record.of(typed) catch mistakes {
      expect disputed_breaks.has(line_end)
      expect mistakes.all.map(mistake => mistake.line) == [some(at + 1)]
      continue
    }

    expect result == clean
  }
}

// A circuit.

test "a circuit's report agrees with its games, played second by second" (seed: u64) {
  var rng = random.new(seed)
  model = random_circuit(edit rng)
  logs = model.games.map(game => game.log(edit rng).join("\n"))
  text = circuit.report(List.filled_by(logs.size, file => fixture.read("{file}", logs[file])))
  expect squeezed_rows(text) == model.report()
}

// The standings, lineups and players. The first file decides the case of a code.
fn totals_and_places(report: Str) -> List<Text> {
  sections_of(report)
    .filter(section => section.title == "Standings" or section.title.has(':'))
    .map(section => "{section.title}\n{section.body}".upper_ascii())
}

test "the order of a circuit's files changes no total and no place" (seed: u64) {
  var rng = random.new(seed)
  model = random_circuit(edit rng)
  var fixtures = model.games.map(game => fixture.read("log", game.log(edit rng).join("\n")))
  before = totals_and_places(circuit.report(fixtures))
  rng.shuffle(edit fixtures)
  expect before.size >= 5
  expect totals_and_places(circuit.report(fixtures)) == before
}

test "a game that wasn't played changes no total and no place" (seed: u64) {
  var rng = random.new(seed)
  model = random_circuit(edit rng)
  var fixtures = model.games.map(game => fixture.read("log", game.log(edit rng).join("\n")))
  before = totals_and_places(circuit.report(fixtures))
  codes = some_of(model.groups().flatten(), 2, edit rng)
  log = called_off_game(edit rng, codes[0], codes[1]).log(edit rng).join("\n")
  fixtures.insert(rng.below(fixtures.size + 1), fixture.read("off", log))
  expect totals_and_places(circuit.report(fixtures)) == before
}
