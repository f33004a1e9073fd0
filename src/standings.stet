// Ranks the teams of a circuit.
import ./circuit_rules { against_level, counted, difference_in, has_team, merit, points_in }
import ./entrant { Appearance, Entrant }
import ./fixture { Fixture }

pub table Outcome | points: Int {
  won             | 2
  drawn           | 1
  lost            | 0
}

pub fn outcome(part: Appearance) -> Outcome {
  goals = part.court().total
  if goals.scored > goals.conceded {
    :won
  } else if goals.scored == goals.conceded {
    :drawn
  } else {
    :lost
  }
}

// The first field that differs decides, and the higher rank is the better. A team's rivals are the
// teams that are level with it on points.
pub data Rank {
  points: Int,
  points_against_rivals: Int,
  difference_against_rivals: Int,
  difference: Int,
  scored: Int,
}

pub Rank is Ordered

spec fn Rank.fields(self) -> (Int, Int, Int, Int, Int) {
  (@points, @points_against_rivals, @difference_against_rivals, @difference, @scored)
}

pub data Standing { team: Entrant, rank: Rank, place: Int }

// The best team comes first. Teams of the same rank share a place, in order of code.
pub fn of(fixtures: [Fixture]) -> List<Standing> {
  // Each team has one row, made from its own games that count.
  claim result.all_distinct(row => row.team.key)
  claim every key: Text {
    (any row in result { row.team.key == key }) == has_team(fixtures, key)
  }

  claim every row in result {
    identical(row.team.games_that_count(), counted(fixtures, row.team.key))
  }

  // No team gets anything from a game in which none of its lineups played.
  claim every row in result {
    every part in row.team.games_that_count() { part.court().spells.size > 0 }
  }

  claim every row in result { row.rank.fields() == merit(fixtures, row.team.key) }
  claim every row in result {
    row.place == 1 + result.count(other => other.rank.fields() > row.rank.fields())
  }

  claim every at in 1..result.size { result[at - 1].place <= result[at].place }

  teams = entrant.all_in(fixtures)
  points = Map.of(teams, team => (copy team.key, points_from(team.games_that_count())))
  prove every key: Text {
    (points.get(key) else 0) == points_in(counted(fixtures, key))
  }

  ranks = teams.map(team => rank_of(team, points))
  prove every at, team in teams { ranks[at].fields() == merit(fixtures, team.key) }
  rows = List.filled_by(teams.size, at => Standing {
    team: teams[at],
    rank: ranks[at],
    place: 1 + ranks.count(other => other > ranks[at]),
  })

  prove every row in rows {
    row.place == 1 + rows.count(other => other.rank.fields() > row.rank.fields())
  }

  rows.sorted_by(row => (row.place, row.team.key[..]))
}

// `points` has every team's, by its key.
fn rank_of(team: Entrant, points: Map<Text, Int>) -> Rank {
  spec level = team.games_that_count()
    .filter(part => (points.get(part.opponent().key()) else 0) == (points.get(team.key) else 0))
  claim result.fields()
    == (
      points.get(team.key) else 0,
      points_in(level),
      difference_in(level),
      difference_in(team.games_that_count()),
      team.games_that_count().sum(part => part.court().total.scored),
    )

  own = points[team.key]
  against_rivals = team.games_that_count().filter(part => points[part.opponent().key()] == own)
  total = team.total()
  Rank {
    points: own,
    points_against_rivals: points_from(against_rivals),
    difference_against_rivals: against_rivals.sum(part => part.court().total.difference()),
    difference: total.difference(),
    scored: total.scored,
  }
}

fn points_from(parts: [Appearance]) -> Int {
  claim result == points_in(parts)

  parts.sum(part => outcome(part).points)
}
