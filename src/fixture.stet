// One game of a circuit.
import ./game { Game }
import ./log { Log }
import ./record

// `file` is the log's name on the command line.
pub data Fixture { file: Text, typed: Log, played: Game }

pub fn read(file: Str, input: [u8]) -> Fixture {
  typed = log.read(input)
  played = game.replay(typed)
  Fixture { file, typed, played }
}

pub fn Fixture.is_over_limit(self) -> Bool { @played.is_over_limit(@typed.header.limit) }

// The game in the file `again` was already given in the file `first`.
pub data Repeat { first: Text, again: Text }

// Two logs are one game if they give the same record, apart from the list of corrections.
pub fn repeats(fixtures: [Fixture]) -> List<Repeat> {
  var found = List<Repeat>(), first_files = Map<Text, Text>()
  for next in fixtures {
    text = record.without_corrections(next.typed, next.played)
    if first_files.get(text) is some(first) {
      found.push(Repeat { first, again: next.file })
    } else {
      first_files[text] = next.file
    }
  }

  found
}
