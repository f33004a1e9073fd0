// One game of a circuit.
import ./game { Game }
import ./log { Log }

// `file` is the log's name on the command line.
pub data Fixture { file: Text, typed: Log, played: Game }

pub fn read(file: Str, input: [u8]) -> Fixture {
  typed = log.read(input)
  played = game.replay(typed)
  Fixture { file, typed, played }
}

pub fn Fixture.is_over_limit(self) -> Bool { @played.is_over_limit(@typed.header.limit) }
