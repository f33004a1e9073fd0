// One team of a circuit, and its games added up.
import ./circuit_rules { appearances_in, counted, has_team }
import ./court { Court, Tally }
import ./fixture { Fixture }
import ./roster { Side, Team }

// One team's part in one game.
pub data Appearance { fixture: read Fixture, side: Side }

pub fn Appearance.team(self) -> read Team { @fixture.log.teams.on(@side) }

pub fn Appearance.opponent(self) -> read Team {
  if @side is :home { @fixture.log.teams.away } else { @fixture.log.teams.home }
}

pub fn Appearance.court(self) -> read Court { @fixture.game.court(@side) }

// `appearances` has all of the team's games, finished or not, in the order of the files.
pub data Entrant { key: Text, appearances: List<Appearance> } where appearances.size > 0

// Every team that's in any log.
pub fn all_in(fixtures: [Fixture]) -> List<Entrant> {
  claim result.all_distinct(team => team.key)
  claim every key: Text {
    (any team in result { team.key == key }) == has_team(fixtures, key)
  }

  // Each game that counts does so once for each of its teams, and for no other.
  claim every team in result {
    identical(team.games_that_count(), counted(fixtures, team.key))
  }

  var all = List<Appearance>()
  for at, fixture in fixtures {
    invariant identical(all, appearances_in(fixtures[..at]))

    all.push(Appearance { fixture, side: :home })
    all.push(Appearance { fixture, side: :away })
  }

  groups = all.group_by(part => part.team().key())
  teams = groups.map((key, appearances) => Entrant { key, appearances })
  prove every team in teams {
    identical(team.appearances, all.filter(part => part.team().key() == team.key))
  }

  teams
}

pub fn Entrant.code(self) -> Text { @appearances[0].team().code }

pub fn Entrant.name(self) -> Text {
  named = @appearances.first_where(part => not part.team().given_name.is_empty())
  if named is some(part) { part.team().given_name } else { @code() }
}

pub fn Entrant.games_that_count(self) -> List<Appearance> {
  @appearances.filter(part => part.fixture.counts())
}

pub fn Entrant.total(self) -> Tally {
  claim result.seconds == @games_that_count().sum(part => part.court().total.seconds)
  claim result.scored == @games_that_count().sum(part => part.court().total.scored)
  claim result.conceded == @games_that_count().sum(part => part.court().total.conceded)

  var total = Tally {}
  for part in @games_that_count() { total = total.plus(part.court().total) }
  total
}
