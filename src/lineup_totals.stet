// A team's lineups, added up over the games of a circuit.
import ./court { Court, Spell, Tally }
import ./entrant { Appearance, Entrant }
import ./header { Limit }
import ./lineup { breaks_limit }

// `is_over` says whether it played over the limit in any of its games.
pub data LineupTotal { games: Int = 0, tally: Tally = Tally {}, is_over: Bool = false }

// The key is the lineup's numbers, since its players' classes can differ from log to log.
pub type LineupTotals = Map<List<Int>, LineupTotal>

spec fn spells_of(spells: [Spell], numbers: [Int]) -> [Spell] {
  spells.filter(spell => spell.lineup.players.map(player => player.number) == numbers)
}

pub spec fn total_of(totals: LineupTotals, numbers: List<Int>) -> LineupTotal {
  totals.get(numbers) else LineupTotal {}
}

// The total is what the lineup with these numbers played in these games.
pub spec fn is_sum(total: LineupTotal, parts: [Appearance], numbers: [Int]) -> Bool {
  total.games == parts.count(part => spells_of(part.court().spells, numbers).size > 0)
    and total.tally.seconds == parts.sum(
      part => spells_of(part.court().spells, numbers).sum(spell => spell.tally.seconds)
    )
    and total.tally.scored
      == parts.sum(part => spells_of(part.court().spells, numbers).sum(spell => spell.tally.scored))
    and total.tally.conceded == parts.sum(
      part => spells_of(part.court().spells, numbers).sum(spell => spell.tally.conceded)
    )
    and total.is_over == any part in parts {
      any spell in spells_of(part.court().spells, numbers) {
        breaks_limit(spell.lineup.players, part.fixture.log.header.limit)
      }
    }
}

pub fn of(team: Entrant) -> LineupTotals {
  claim every numbers: List<Int> {
    is_sum(total_of(result, numbers), team.games_that_count(), numbers)
  }

  // The lineups add up to the team's playing time, and to its goals for and against.
  claim result.values().sum(total => total.tally.seconds) == team.total().seconds
  claim result.values().sum(total => total.tally.scored) == team.total().scored
  claim result.values().sum(total => total.tally.conceded) == team.total().conceded

  parts = team.games_that_count()
  var totals = LineupTotals()
  for at, part in parts {
    invariant every numbers: List<Int> { is_sum(total_of(totals, numbers), parts[..at], numbers) }
    invariant totals.values().sum(total => total.tally.seconds)
      == parts[..at].sum(done => done.court().total.seconds)
    invariant totals.values().sum(total => total.tally.scored)
      == parts[..at].sum(done => done.court().total.scored)
    invariant totals.values().sum(total => total.tally.conceded)
      == parts[..at].sum(done => done.court().total.conceded)

    add_game(edit totals, part.court(), part.fixture.log.header.limit)
  }

  totals
}

// `now` is `was` and one more game, in which the lineup played these spells.
spec fn has_gained(now: LineupTotal, was: LineupTotal, spells: [Spell], limit: Limit) -> Bool {
  now.games == was.games + min(spells.size, 1)
    and now.tally.seconds == was.tally.seconds + spells.sum(spell => spell.tally.seconds)
    and now.tally.scored == was.tally.scored + spells.sum(spell => spell.tally.scored)
    and now.tally.conceded == was.tally.conceded + spells.sum(spell => spell.tally.conceded)
    and now.is_over
      == (was.is_over or any spell in spells { breaks_limit(spell.lineup.players, limit) })
}

fn add_game(edit totals: LineupTotals, court: Court, limit: Limit) {
  claim every key: List<Int> {
    has_gained(
      total_of(totals, key),
      total_of(old totals, key),
      spells_of(court.spells, key),
      limit,
    )
  }

  claim totals.values().sum(total => total.tally.seconds)
    == (old totals).values().sum(total => total.tally.seconds) + court.total.seconds
  claim totals.values().sum(total => total.tally.scored)
    == (old totals).values().sum(total => total.tally.scored) + court.total.scored
  claim totals.values().sum(total => total.tally.conceded)
    == (old totals).values().sum(total => total.tally.conceded) + court.total.conceded

  var seen = Set<List<Int>>()
  for at, spell in court.spells {
    invariant every key: List<Int> {
      seen.has(key) == (spells_of(court.spells[..at], key).size > 0)
    }

    invariant every key: List<Int> {
      has_gained(
        total_of(totals, key),
        total_of(old totals, key),
        spells_of(court.spells[..at], key),
        limit,
      )
    }

    invariant totals.values().sum(total => total.tally.seconds)
      == (old totals).values().sum(total => total.tally.seconds)
        + court.spells[..at].sum(done => done.tally.seconds)
    invariant totals.values().sum(total => total.tally.scored)
      == (old totals).values().sum(total => total.tally.scored)
        + court.spells[..at].sum(done => done.tally.scored)
    invariant totals.values().sum(total => total.tally.conceded)
      == (old totals).values().sum(total => total.tally.conceded)
        + court.spells[..at].sum(done => done.tally.conceded)

    numbers = spell.lineup.numbers()
    edit total = totals.get_or_insert(numbers, LineupTotal {})
    if seen.add(numbers) { total.games += 1 }
    total.tally = total.tally.plus(spell.tally)
    if spell.lineup.is_over(limit) { total.is_over = true }
  }
}

// By most time, and then by numbers.
pub fn in_order(totals: LineupTotals) -> List<MapEntry<List<Int>, LineupTotal>> {
  totals.entry_list().sorted_by(entry => (-entry.value.tally.seconds, empty_places_last(entry.key)))
}

fn empty_places_last(numbers: [Int]) -> List<(Bool, Int)> {
  var places = numbers.map(number => (false, number))
  places.grow_to(lineup.places, (true, 0))
  places
}
