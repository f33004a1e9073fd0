// What a circuit's games add up to, for claims. None of this is built into the program.
import ./court { Tally }
import ./entrant { Appearance }
import ./fixture { Fixture }

// Both teams' parts in each game, once.
pub spec fn appearances_in(fixtures: [Fixture]) -> [Appearance] {
  fixtures.flat_map(fixture => [
    Appearance { fixture, side: :home },
    Appearance { fixture, side: :away },
  ])
}

// This team's part in each game that has an `end`, and at least one second or one goal.
pub spec fn counted(fixtures: [Fixture], key: Str) -> [Appearance] {
  appearances_in(fixtures)
    .filter(part => part.team().key() == key)
    .filter(part => part.fixture.game.has_ended and part.court().total != Tally {})
}

pub spec fn has_team(fixtures: [Fixture], key: Str) -> Bool {
  any part in appearances_in(fixtures) { part.team().key() == key }
}

pub spec fn difference_in(parts: [Appearance]) -> Int {
  parts.sum(part => part.court().total.scored - part.court().total.conceded)
}

pub spec fn points_in(parts: [Appearance]) -> Int {
  2 * parts.count(part => part.court().total.scored > part.court().total.conceded)
    + parts.count(part => part.court().total.scored == part.court().total.conceded)
}

// This team's games against those that are level with it on points.
pub spec fn against_level(fixtures: [Fixture], key: Str) -> [Appearance] {
  counted(fixtures, key).filter(part => {
    points_in(counted(fixtures, part.opponent().key())) == points_in(counted(fixtures, key))
  })
}

// What a team is ranked by, with the most important first.
pub spec fn merit(fixtures: [Fixture], key: Str) -> (Int, Int, Int, Int, Int) {
  (
    points_in(counted(fixtures, key)),
    points_in(against_level(fixtures, key)),
    difference_in(against_level(fixtures, key)),
    difference_in(counted(fixtures, key)),
    counted(fixtures, key).sum(part => part.court().total.scored),
  )
}
