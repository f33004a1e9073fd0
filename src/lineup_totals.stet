// A team's lineups, added up over the games of a circuit.
import ./court { Court, Tally }
import ./entrant { Entrant }
import ./header { Limit }
import ./lineup

// `is_over` says whether it played over the limit in any of its games.
pub data LineupTotal { games: Int = 0, tally: Tally = Tally {}, is_over: Bool = false }

// The key is the lineup's numbers, since its players' classes can differ from log to log.
pub type LineupTotals = Map<List<Int>, LineupTotal>

pub fn of(team: Entrant) -> LineupTotals {
  var totals = LineupTotals()
  for part in team.finished() {
    add_game(edit totals, part.court(), part.game.typed.header.limit)
  }

  totals
}

fn add_game(edit totals: LineupTotals, court: Court, limit: Limit) {
  var seen = Set<List<Int>>()
  for spell in court.spells {
    numbers = spell.lineup.numbers()
    edit total = totals.get_or_insert(numbers, LineupTotal {})
    if seen.add(numbers) { total.games += 1 }
    total.tally = total.tally.plus(spell.tally)
    if spell.lineup.is_over(limit) { total.is_over = true }
  }
}

// By most time, and then by numbers.
pub fn in_order(totals: LineupTotals) -> List<MapEntry<List<Int>, LineupTotal>> {
  totals.entry_list().sorted_by(entry => (-entry.value.tally.seconds, empty_places_last(entry.key)))
}

fn empty_places_last(numbers: [Int]) -> List<(Bool, Int)> {
  var places = numbers.map(number => (false, number))
  places.grow_to(lineup.places, (true, 0))
  places
}
