// Proves that the order of a circuit's files changes no total and no place.
import ./circuit_rules { against_level, appearances_in, counted, has_team, merit, points_in }
import ./entrant { Appearance, Entrant }
import ./fixture { Fixture }
import ./lineup_totals { LineupTotal, is_sum, total_of }
import ./standings { Standing }

pub proof fn changes_no_place(a: [Fixture], b: [Fixture]) {
  require is_permutation(a, b)
  claim if standings.of(a) returns first and standings.of(b) returns second {
    every one in first, other in second {
      if one.team.key == other.team.key {
        one.place == other.place
          and one.rank == other.rank
          and is_permutation(one.team.games_that_count(), other.team.games_that_count())
      }
    }
  }

  prove every key: Text {
    is_permutation(counted(a, key), counted(b, key)) and has_team(a, key) == has_team(b, key)
  } by {
    same_games(a, b, key)
  }

  prove every key: Text { merit(a, key) == merit(b, key) } by { same_merit(a, b, key) }

  if standings.of(a) returns first and standings.of(b) returns second {
    prove every one in first {
      one.place == 1 + first.count(row => merit(a, row.team.key) > merit(a, one.team.key))
    }

    prove every one in second {
      one.place == 1 + second.count(row => merit(a, row.team.key) > merit(a, one.team.key))
    }

    prove every one in first {
      first.count(row => merit(a, row.team.key) > merit(a, one.team.key))
        == second.count(row => merit(a, row.team.key) > merit(a, one.team.key))
    } by {
      same_count(first, second, key => merit(a, key) > merit(a, one.team.key))
    }
  }
}

// By the lemma above, the same games count for a team in any order of the files.
pub proof fn changes_no_total(one: Entrant, other: Entrant, numbers: List<Int>) {
  require is_permutation(one.games_that_count(), other.games_that_count())
  claim one.total() == other.total()
  claim if lineup_totals.of(one) returns first and lineup_totals.of(other) returns second {
    total_of(first, numbers) == total_of(second, numbers)
  }

  if lineup_totals.of(one) returns first and lineup_totals.of(other) returns second {
    same_sum(
      total_of(first, numbers),
      total_of(second, numbers),
      one.games_that_count(),
      other.games_that_count(),
      numbers,
    )
  }
}

proof fn same_sum(
  one: LineupTotal,
  other: LineupTotal,
  a: [Appearance],
  b: [Appearance],
  numbers: [Int],
) {
  require is_permutation(a, b), is_sum(one, a, numbers), is_sum(other, b, numbers)
  claim one == other

  permutation_has_same_items(a, b)
}

proof fn same_games(a: [Fixture], b: [Fixture], key: Text) {
  require is_permutation(a, b)
  claim is_permutation(counted(a, key), counted(b, key)) and has_team(a, key) == has_team(b, key)

  prove every part in appearances_in(a) + appearances_in(b) {
    appearances_in(a).count_of(part) == appearances_in(b).count_of(part)
  } by {
    once_for_each_game(a, part)
  }

  prove is_permutation(appearances_in(a), appearances_in(b))
}

proof fn once_for_each_game(fixtures: [Fixture], part: Appearance) {
  claim appearances_in(fixtures).count_of(part) == fixtures.count_of(part.fixture)

  if fixtures.size > 0 { once_for_each_game(fixtures[..fixtures.size - 1], part) }
}

proof fn same_merit(a: [Fixture], b: [Fixture], key: Text) {
  require is_permutation(a, b)
  claim merit(a, key) == merit(b, key)

  same_games(a, b, key)
  prove every team: Text { points_in(counted(a, team)) == points_in(counted(b, team)) } by {
    same_games(a, b, team)
  }

  prove is_permutation(against_level(a, key), against_level(b, key))
}

proof fn same_count(first: [Standing], second: [Standing], test: fn(Text) -> Bool) {
  require first.all_distinct(row => row.team.key), second.all_distinct(row => row.team.key)
  require every key: Text {
    (any row in first { row.team.key == key }) == any row in second { row.team.key == key }
  }

  claim first.count(row => test(row.team.key)) == second.count(row => test(row.team.key))

  same_keys(first.map(row => row.team.key), second.map(row => row.team.key))
  prove first.map(row => row.team.key).count(test) == second.map(row => row.team.key).count(test)
}

proof fn same_keys(a: [Text], b: [Text]) {
  require a.all_distinct(key => key), b.all_distinct(key => key)
  require every key: Text { a.has(key) == b.has(key) }
  claim is_permutation(a, b)
}
