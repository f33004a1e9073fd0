// Ranks the teams of a circuit.
import ./entrant { Appearance, Entrant }
import ./fixture { Fixture }

pub table Outcome | points: Int {
  won             | 2
  drawn           | 1
  lost            | 0
}

pub fn outcome(part: Appearance) -> Outcome {
  goals = part.court().total
  if goals.scored > goals.conceded {
    :won
  } else if goals.scored == goals.conceded {
    :drawn
  } else {
    :lost
  }
}

// The first field that differs decides, and the higher rank is the better. A team's rivals are the
// teams that are level with it on points.
pub data Rank {
  points: Int,
  points_against_rivals: Int,
  difference_against_rivals: Int,
  difference: Int,
  scored: Int,
}

pub Rank is Ordered

pub data Standing { team: Entrant, rank: Rank, place: Int }

// The best team comes first. Teams of the same rank share a place, in order of code.
pub fn of(fixtures: [Fixture]) -> List<Standing> {
  teams = entrant.all_in(fixtures)
  points = Map.of(teams, team => (copy team.key, points_from(team.finished())))
  ranks = teams.map(team => rank_of(team, points))
  rows = List.filled_by(teams.size, at => Standing {
    team: teams[at],
    rank: ranks[at],
    place: 1 + ranks.count(other => other > ranks[at]),
  })

  rows.sorted_by(row => (row.place, row.team.key[..]))
}

// `points` has every team's, by its key.
fn rank_of(team: Entrant, points: Map<Text, Int>) -> Rank {
  own = points[team.key]
  against_rivals = team.finished().filter(part => points[part.opponent().key()] == own)
  total = team.total()
  Rank {
    points: own,
    points_against_rivals: points_from(against_rivals),
    difference_against_rivals: against_rivals.sum(part => part.court().total.difference()),
    difference: total.difference(),
    scored: total.scored,
  }
}

fn points_from(parts: [Appearance]) -> Int { parts.sum(part => outcome(part).points) }
