// Writes the game record.
import ./breaches
import ./corrections { Correction }
import ./court { Court }
import ./events { Action }
import ./game { Game, replay }
import ./header { Header, Limit }
import ./history
import ./lineup { Lineup, Player, breaks_limit }
import ./log { Log }
import ./roster { Side, Teams }
import ./tables {
  balance, columns, flag, line, lineup_cells, lineup_titles, section, tally_cells, tally_titles,
}
import ./clock
import ./points

pub data Record { text: Text, is_over_limit: Bool }

pub fn of(input: [u8]) -> Record {
  // There's a record if the log can be read and all of its events could have happened.
  claim succeeds
    == (log.read(input) returns read and history.is_possible_until(read, read.events.size))
  claim if succeeds and log.read(input) returns read {
    result.is_over_limit
      == (history.is_over_limit(read, :home) or history.is_over_limit(read, :away))
  }

  claim if succeeds and log.read(input) returns read {
    result.text.contains(limit_check(read, replay(read)))
  }

  corrected = log.read(input)
  game = replay(corrected)
  proof history.breaches_are_what_played(corrected, :home, corrected.events.size)
  proof history.breaches_are_what_played(corrected, :away, corrected.events.size)
  Record {
    text: text_of(corrected, game),
    is_over_limit: game.is_over_limit(corrected.header.limit),
  }
}

fn text_of(log: Log, game: Game) -> Text {
  claim result.contains(limit_check(log, game))

  text = without_corrections(log, game)
  if log.corrections.is_empty() { text } else { text + "\n" + correction_list(log.corrections) }
}

// The record, apart from its list of corrections.
pub fn without_corrections(log: Log, game: Game) -> Text {
  claim result.contains(limit_check(log, game))

  limit = log.header.limit
  var sections: List<Text> = [
    summary(log, game),
    score_by_period(log, game),
    limit_check(log, game),
  ]
  if not game.has_ended { sections.push(on_court_now(log, game)) }
  for side in Side.all {
    name = log.teams.on(side).name()
    sections.push(section("{name}: lineups", lineups(game.court(side), limit)))
    sections.push(section("{name}: players", player_table(log, side, game.court(side))))
  }

  if not log.events.is_empty() { sections.push(play_by_play(log)) }
  tables.join_sections(sections)
}

pub fn status(log: Log, game: Game) -> Text {
  timing = log.header.timing
  if not game.has_ended {
    "Unfinished at {timing.stamp_text(game.now)}"
  } else if game.now.clock > 0 or game.now.period < timing.periods {
    "Ended early at {timing.stamp_text(game.now)}"
  } else {
    "Final"
  }
}

fn summary(log: Log, game: Game) -> Text {
  title = if log.header.title.is_empty() { "" } else { line(log.header.title) }
  scores = Side.all.map(side => "{log.teams.on(side).name()} {game.court(side).total.scored}")
  time = clock.show(game.seconds_played())
  title + line(scores.join(", ")) + line("{status(log, game)}, {time} played")
}

fn score_by_period(log: Log, game: Game) -> Text {
  var rows: List<List<Text>> = [["Team"]]
  for side in Side.all { rows.push([log.teams.on(side).code]) }
  for period in 1..=game.now.period {
    rows[0].push(log.header.timing.period_name(period))
    for at, side in Side.all {
      goals = log.events.count(event => {
        event.stamp.period == period and event.action is :goal(by, _) and by == side
      })

      rows[at + 1].push("{goals}")
    }
  }

  columns("L" + "R".repeat(game.now.period), rows)
}

fn limit_check(log: Log, game: Game) -> Text {
  // It lists each team's spells over the limit, and gives the all-clear only if there are none.
  claim if (game.home.spells + game.away.spells).any(
    spell => breaks_limit(spell.lineup.players, log.header.limit)
  ) {
    result == limit_section(
      log.header,
      breaches.table_of(
        breaches.rows_of(log.header, log.teams.home.code, game.home)
          + breaches.rows_of(log.header, log.teams.away.code, game.away)
      ),
    )
  } else {
    result == limit_section(log.header, breaches.all_clear)
  }

  rows = breaches.rows_of(log.header, log.teams.home.code, game.home)
    + breaches.rows_of(log.header, log.teams.away.code, game.away)
  limit_section(
    log.header,
    if rows.is_empty() { breaches.all_clear } else { breaches.table_of(rows) },
  )
}

fn limit_section(header: Header, body: Str) -> Text {
  allowances = if header.allowances.is_empty() { "" } else { " plus allowances" }
  cap = if header.limit.cap is some(most) { ", capped at {points.show(most)}" } else { "" }
  section("Limit: {points.show(header.limit.base)}{allowances}{cap}", body)
}

// In an unfinished game, the scorer can check a substitution before play restarts.
fn on_court_now(log: Log, game: Game) -> Text {
  limit = log.header.limit
  var rows: List<List<Text>> = [["Team"] + lineup_titles]
  for side in Side.all {
    players = game.court(side).lineup
    rows.push(
      [log.teams.on(side).code] + lineup_cells(players, limit) + flag(players.is_over(limit))
    )
  }

  section("On court now", columns("LLRR", rows))
}

// The lineup that played longest comes first.
fn lineups(court: Court, limit: Limit) -> Text {
  var rows: List<List<Text>> = [lineup_titles + tally_titles]
  for entry in court.by_lineup().entry_list().sorted_by(entry => -entry.value.seconds) {
    rows.push(
      lineup_cells(entry.key, limit) + tally_cells(entry.value) + flag(entry.key.is_over(limit))
    )
  }

  rows.push(["Total", "", ""] + tally_cells(court.total))
  columns("LRRRRRR", rows)
}

fn player_table(log: Log, side: Side, court: Court) -> Text {
  goals = log.goals_by_number(side)
  var rows: List<List<Text>> = [
    ["No.", "Name", "Class", "Allowance", "Time", "In box", "Goals", "+/-"],
  ]
  for member in log.teams.on(side).members.values().sorted_by(member => member.player.number) {
    player = member.player
    tally = court.tally_of(player.number)
    rows.push([
      "{player.number}",
      member.name,
      points.show(player.class),
      tables.allowance_cell(player),
      clock.show(tally.seconds),
      tables.box_cell(court.box.seconds_served(player.number)),
      "{goals.get(player.number) else 0}",
      balance(tally),
    ])
  }

  columns("RLRRRRRR", rows)
}

fn play_by_play(log: Log) -> Text {
  var rows = List<List<Text>>(), home = 0, away = 0
  for event in log.events {
    if event.action is :goal(:home, _) { home += 1 }
    if event.action is :goal(:away, _) { away += 1 }
    rows.push([
      log.header.timing.period_name(event.stamp.period),
      clock.show(event.stamp.clock),
      "{home}-{away}",
      describe(event.action, log.teams),
    ])
  }

  section("Play by play", columns("LRRL", rows))
}

// Words the action as the scorer would type it.
fn describe(action: Action, teams: Teams) -> Text {
  match action {
    :goal(side, none) => "goal {teams.on(side).code}"
    :goal(side, some(scorer)) => "goal {teams.on(side).code} {scorer.number}"
    :sub(side, change) =>
      "sub {teams.on(side).code} off {places(change.off)} on {places(change.on)}"
    :lineup(side, call) => "lineup {teams.on(side).code} {places(call.named)}"
    :penalty(side, penalty) => {
      full = if penalty.is_full { " full" } else { "" }
      "penalty {teams.on(side).code} {penalty.number} {clock.show(penalty.seconds)}{full}"
    }
    :release(side, player) => "release {teams.on(side).code} {player.number}"
    :end => "end"
  }
}

fn places(players: [Player?]) -> Text {
  players.map(place => if place is some(player) { "{player.number}" } else { "none" }).join(" ")
}

fn correction_list(in_effect: [Correction]) -> Text {
  var text = ""
  for correction in in_effect {
    what = match correction.change {
      :fix(now) => "changed line {correction.target} from '{correction.was}' to '{now}'"
      :void => "voided line {correction.target}, '{correction.was}'"
      :insert(added) => "inserted '{added}' after line {correction.target}"
    }

    text.add(line("Line {correction.line} {what}"))
  }

  section("Corrections", text)
}
