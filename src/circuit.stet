// Writes the report on a whole circuit.
import ./fixture { Fixture }
import ./record { columns, flag, section }

pub fn report(fixtures: [Fixture]) -> Text {
  section("Games", columns("LLRLRL", fixtures.map(game_row)))
}

fn game_row(game: Fixture) -> List<Text> {
  var row: List<Text> = [
    game.file,
    game.typed.teams.home.code,
    "{game.played.home.total.scored}",
    game.typed.teams.away.code,
    "{game.played.away.total.scored}",
    record.status(game.typed, game.played),
  ]
  row + flag(game.is_over_limit())
}
