// Writes the report on a whole circuit.
import ./breaches
import ./career
import ./clock
import ./entrant { Entrant }
import ./fixture { Fixture }
import ./lineup { breaks_limit }
import ./lineup_totals
import ./points
import ./record
import ./roster { Side }
import ./standings { Standing }
import ./tables { balance, columns, flag, section, tally_cells, tally_titles }

// Each team's code as the report shows it, by its key.
type Codes = Map<Text, Text>

fn codes_of(ranked: [Standing]) -> Codes {
  Map.of(ranked, standing => (copy standing.team.key, standing.team.code()))
}

pub fn report(fixtures: [Fixture]) -> Text {
  claim result.contains(limit_check(fixtures, codes_of(standings.of(fixtures))))

  // If any two games were judged by different limits or caps, the report shows every log's.
  claim every one in fixtures, other in fixtures {
    if one.log.header.limit != other.log.header.limit {
      result.contains(limit_differences(fixtures))
    }
  }

  ranked = standings.of(fixtures)
  codes = codes_of(ranked)
  var sections: List<Text> = [
    section("Standings", standings_table(ranked)),
    section("Games", columns("LLRLRL", fixtures.map(fixture => game_row(fixture, codes)))),
    limit_check(fixtures, codes),
  ]
  if has_limit_differences(fixtures) { sections.push(limit_differences(fixtures)) }
  differences = ranked.flat_map(standing => difference_rows(standing.team))
  if not differences.is_empty() { sections.push(roster_differences(differences)) }
  tables.join_sections(sections + ranked.flat_map(standing => team_sections(standing.team)))
}

fn standings_table(ranked: [Standing]) -> Text {
  var rows: List<List<Text>> = [
    ["Place", "Team", "Name", "Games", "Won", "Drawn", "Lost", "For", "Against", "+/-", "Points"],
  ]
  for standing in ranked {
    outcomes = standing.team.games_that_count().map(standings.outcome)
    total = standing.team.total()
    rows.push([
      "{standing.place}",
      standing.team.code(),
      standing.team.name(),
      "{outcomes.size}",
      "{outcomes.count(outcome => outcome is :won)}",
      "{outcomes.count(outcome => outcome is :drawn)}",
      "{outcomes.count(outcome => outcome is :lost)}",
      "{total.scored}",
      "{total.conceded}",
      balance(total),
      "{standing.rank.points}",
    ])
  }

  columns("RLLRRRRRRRR", rows)
}

fn game_row(fixture: Fixture, codes: Codes) -> List<Text> {
  var row: List<Text> = [
    fixture.file,
    codes[fixture.log.teams.home.key()],
    "{fixture.game.home.total.scored}",
    codes[fixture.log.teams.away.key()],
    "{fixture.game.away.total.scored}",
    record.status(fixture.log, fixture.game),
  ]
  row + flag(fixture.is_over_limit())
}

fn limit_check(fixtures: [Fixture], codes: Codes) -> Text {
  // It gives the all-clear only if no lineup of any game played over that game's limit.
  claim if any fixture in fixtures { has_breach(fixture) } {
    result == section("Limit", breaches.table_of(all_breach_rows(fixtures, codes), ["Log"]))
  } else {
    result == section("Limit", breaches.all_clear)
  }

  rows = all_breach_rows(fixtures, codes)
  section(
    "Limit",
    if rows.is_empty() { breaches.all_clear } else { breaches.table_of(rows, ["Log"]) },
  )
}

spec fn has_breach(fixture: Fixture) -> Bool {
  any spell in fixture.game.home.spells + fixture.game.away.spells {
    breaks_limit(spell.lineup.players, fixture.log.header.limit)
  }
}

fn all_breach_rows(fixtures: [Fixture], codes: Codes) -> List<List<Text>> {
  claim every fixture in fixtures {
    every row in breach_rows(fixture, codes) { result.has(row) }
  }

  claim result.is_empty() == not any fixture in fixtures { has_breach(fixture) }

  fixtures.flat_map(fixture => breach_rows(fixture, codes))
}

// The rows of the game's own record, each with its file.
fn breach_rows(fixture: Fixture, codes: Codes) -> List<List<Text>> {
  claim result.is_empty() == not has_breach(fixture)
  claim every side: Side {
    every row in breaches.rows_of(
      fixture.log.header,
      codes[fixture.log.teams.on(side).key()],
      fixture.game.court(side),
    ) {
      any listed in result {
        listed.size > 0 and listed[0] == fixture.file and listed[1..] == row
      }
    }
  }

  rows = breaches.rows_of(
    fixture.log.header,
    codes[fixture.log.teams.home.key()],
    fixture.game.home,
  ) + breaches.rows_of(fixture.log.header, codes[fixture.log.teams.away.key()], fixture.game.away)
  rows.map(row => [fixture.file] + row)
}

fn has_limit_differences(fixtures: [Fixture]) -> Bool {
  fixtures.any(fixture => fixture.log.header.limit != fixtures[0].log.header.limit)
}

fn limit_differences(fixtures: [Fixture]) -> Text {
  var rows: List<List<Text>> = [["Log", "Limit", "Cap"]]
  for fixture in fixtures {
    limit = fixture.log.header.limit
    cap = if limit.cap is some(most) { points.show(most) } else { "none" }
    rows.push([fixture.file, points.show(limit.base), cap])
  }

  section("Limit differences", columns("LRR", rows))
}

fn roster_differences(rows: [List<Text>]) -> Text {
  var table: List<List<Text>> = [["Team", "No.", "Log", "Name", "Class", "Allowance"]]
  table.extend(rows)
  section("Roster differences", columns("LRLLRR", table))
}

fn difference_rows(team: Entrant) -> List<List<Text>> {
  var rows = List<List<Text>>()
  for player in career.all_in(team).filter(player => player.has_differences()) {
    for listing in player.listings {
      rows.push([
        team.code(),
        "{player.number}",
        listing.file,
        listing.member.name,
        points.show(listing.member.player.class),
        tables.allowance_cell(listing.member.player),
      ])
    }
  }

  rows
}

fn team_sections(team: Entrant) -> List<Text> {
  [
    section("{team.name()}: lineups", lineup_table(team)),
    section("{team.name()}: players", player_table(team)),
  ]
}

fn lineup_table(team: Entrant) -> Text {
  var rows: List<List<Text>> = [["Lineup", "Games"] + tally_titles]
  for entry in lineup_totals.in_order(lineup_totals.of(team)) {
    total = entry.value
    rows.push(
      [lineup.show(entry.key), "{total.games}"] + tally_cells(total.tally) + flag(total.is_over)
    )
  }

  rows.push(["Total", "{team.games_that_count().size}"] + tally_cells(team.total()))
  columns("LRRRRR", rows)
}

fn player_table(team: Entrant) -> Text {
  var rows: List<List<Text>> = [["No.", "Name", "Games", "Time", "In box", "Goals", "+/-"]]
  for player in career.all_in(team) {
    total = player.total()
    rows.push([
      "{player.number}",
      player.name(),
      "{total.games}",
      clock.show(total.tally.seconds),
      tables.box_cell(total.seconds_in_box),
      "{total.goals}",
      balance(total.tally),
    ])
  }

  columns("RLRRRRR", rows)
}
