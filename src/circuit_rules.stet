// What a circuit's games add up to, for claims. None of this is built into the program.
import ./entrant { Appearance }
import ./fixture { Fixture }

// Both teams' parts in each game, once.
pub spec fn appearances_in(fixtures: [Fixture]) -> [Appearance] {
  fixtures.flat_map(game => [Appearance { game, side: :home }, Appearance { game, side: :away }])
}

// This team's part in each game that has an `end`.
pub spec fn counted(fixtures: [Fixture], key: Str) -> [Appearance] {
  appearances_in(fixtures)
    .filter(part => part.team().key() == key)
    .filter(part => part.game.played.has_ended)
}
