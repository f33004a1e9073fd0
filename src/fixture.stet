// One game of a circuit.
import ./court { Tally }
import ./game { Game }
import ./history
import ./log { Log }
import ./record
import ./roster { Side }

// `file` is the log's name on the command line.
pub data Fixture { file: Text, typed: Log, played: Game }

pub fn read(file: Str, input: [u8]) -> Fixture {
  // A log is refused, rebuilt and judged just as it is on its own.
  claim succeeds
    == (log.read(input) returns whole and history.is_possible_until(whole, whole.events.size))
  claim if succeeds {
    result.file == file
      and identical(result.typed, log.read(input))
      and identical(result.played, game.replay(result.typed))
  }

  claim if succeeds and record.of(input) returns own { result.is_over_limit() == own.is_over_limit }

  typed = log.read(input)
  played = game.replay(typed)
  Fixture { file, typed, played }
}

pub fn Fixture.is_over_limit(self) -> Bool { @played.is_over_limit(@typed.header.limit) }

// Whether it's in the standings and totals. A game that's unfinished or was called off isn't.
pub fn Fixture.counts(self) -> Bool {
  claim every side: Side {
    result == (@played.has_ended and @played.court(side).total != Tally {})
  }

  has_goal = @played.home.total.scored > 0 or @played.away.total.scored > 0
  @played.has_ended and (@played.seconds_played() > 0 or has_goal)
}

fn Fixture.record_text(self) -> Text { record.without_corrections(@typed, @played) }

// The game in the file `again` was already given in the file `first`.
pub data Repeat { first: Text, again: Text }

// Two logs are one game if they give the same record, apart from the list of corrections.
pub fn repeats(fixtures: [Fixture]) -> List<Repeat> {
  claim result.is_empty() == every at, later in fixtures {
    every earlier in fixtures[..at] { earlier.record_text() != later.record_text() }
  }

  var found = List<Repeat>(), first_files = Map<Text, Text>()
  for done, next in fixtures {
    invariant every text: Text {
      first_files.has(text) == any earlier in fixtures[..done] { earlier.record_text() == text }
    }

    text = next.record_text()
    if first_files.get(text) is some(first) {
      found.push(Repeat { first, again: next.file })
    } else {
      first_files[text] = next.file
    }
  }

  found
}
