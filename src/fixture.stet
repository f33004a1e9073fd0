// One game of a circuit.
import ./court { Tally }
import ./game { Game, replay }
import ./history
import ./log { Log }
import ./record
import ./roster { Side }

// `file` is the log's name on the command line, and `game` is what its corrected `log` describes.
pub data Fixture { file: Text, log: Log, game: Game }

pub fn read(file: Str, input: [u8]) -> Fixture {
  // A log is refused, rebuilt and judged just as it is on its own.
  claim succeeds
    == (log.read(input) returns whole and history.is_possible_until(whole, whole.events.size))
  claim if succeeds {
    result.file == file
      and identical(result.log, log.read(input))
      and identical(result.game, replay(result.log))
  }

  claim if succeeds and record.of(input) returns own { result.is_over_limit() == own.is_over_limit }

  corrected = log.read(input)
  game = replay(corrected)
  Fixture { file, log: corrected, game }
}

pub fn Fixture.is_over_limit(self) -> Bool { @game.is_over_limit(@log.header.limit) }

// Whether it's in the standings and totals. A game that's unfinished or was called off isn't.
pub fn Fixture.counts(self) -> Bool {
  claim every side: Side {
    result == (@game.has_ended and @game.court(side).total != Tally {})
  }

  has_goal = @game.home.total.scored > 0 or @game.away.total.scored > 0
  @game.has_ended and (@game.seconds_played() > 0 or has_goal)
}

fn Fixture.record_text(self) -> Text { record.without_corrections(@log, @game) }

// The game in the file `again` was already given in the file `first`.
pub data Repeat { first: Text, again: Text }

// Two logs are one game if they give the same record, apart from the list of corrections.
pub fn repeats(fixtures: [Fixture]) -> List<Repeat> {
  claim result.is_empty() == every at, later in fixtures {
    every earlier in fixtures[..at] { earlier.record_text() != later.record_text() }
  }

  var found = List<Repeat>(), first_files = Map<Text, Text>()
  for done, next in fixtures {
    invariant every text: Text {
      first_files.has(text) == any earlier in fixtures[..done] { earlier.record_text() == text }
    }

    text = next.record_text()
    if first_files.get(text) is some(first) {
      found.push(Repeat { first, again: next.file })
    } else {
      first_files[text] = next.file
    }
  }

  found
}
