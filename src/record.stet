// Writes the game record.
import ./breaches
import ./corrections { Correction }
import ./court { Court }
import ./events { Action }
import ./game { Game }
import ./header { Header, Limit }
import ./history
import ./lineup { Lineup, Player, breaks_limit }
import ./log { Log }
import ./roster { Side, Teams }
import ./tables {
  balance, columns, flag, line, lineup_cells, lineup_titles, section, tally_cells, tally_titles,
}
import ./clock
import ./points

pub data Record { text: Text, is_over_limit: Bool }

pub fn of(input: [u8]) -> Record {
  // There's a record if the log can be read and all of its events could have happened.
  claim succeeds
    == (log.read(input) returns read and history.is_possible_until(read, read.events.size))
  claim if succeeds and log.read(input) returns read {
    result.is_over_limit
      == (history.is_over_limit(read, :home) or history.is_over_limit(read, :away))
  }

  claim if succeeds and log.read(input) returns read {
    result.text.contains(limit_check(read, game.replay(read)))
  }

  typed = log.read(input)
  played = game.replay(typed)
  proof history.breaches_are_what_played(typed, :home, typed.events.size)
  proof history.breaches_are_what_played(typed, :away, typed.events.size)
  Record { text: text_of(typed, played), is_over_limit: played.is_over_limit(typed.header.limit) }
}

fn text_of(typed: Log, played: Game) -> Text {
  claim result.contains(limit_check(typed, played))

  text = without_corrections(typed, played)
  if typed.corrections.is_empty() { text } else { text + "\n" + correction_list(typed.corrections) }
}

// The record, apart from its list of corrections.
pub fn without_corrections(typed: Log, played: Game) -> Text {
  claim result.contains(limit_check(typed, played))

  limit = typed.header.limit
  var sections: List<Text> = [
    summary(typed, played),
    score_by_period(typed, played),
    limit_check(typed, played),
  ]
  if not played.has_ended { sections.push(on_court_now(typed, played)) }
  for side in Side.all {
    name = typed.teams.on(side).name()
    sections.push(section("{name}: lineups", lineups(played.court(side), limit)))
    sections.push(section("{name}: players", player_table(typed, side, played.court(side))))
  }

  if not typed.events.is_empty() { sections.push(play_by_play(typed)) }
  tables.join_sections(sections)
}

pub fn status(typed: Log, played: Game) -> Text {
  timing = typed.header.timing
  if not played.has_ended {
    "Unfinished at {timing.stamp_text(played.now)}"
  } else if played.now.clock > 0 or played.now.period < timing.periods {
    "Ended early at {timing.stamp_text(played.now)}"
  } else {
    "Final"
  }
}

fn summary(typed: Log, played: Game) -> Text {
  title = if typed.header.title.is_empty() { "" } else { line(typed.header.title) }
  scores = Side.all.map(side => "{typed.teams.on(side).name()} {played.court(side).total.scored}")
  time = clock.show(played.seconds_played())
  title + line(scores.join(", ")) + line("{status(typed, played)}, {time} played")
}

fn score_by_period(typed: Log, played: Game) -> Text {
  var rows: List<List<Text>> = [["Team"]]
  for side in Side.all { rows.push([typed.teams.on(side).code]) }
  for period in 1..=played.now.period {
    rows[0].push(typed.header.timing.period_name(period))
    for at, side in Side.all {
      goals = typed.events.count(event => {
        event.stamp.period == period and event.action is :goal(by, _) and by == side
      })

      rows[at + 1].push("{goals}")
    }
  }

  columns("L" + "R".repeat(played.now.period), rows)
}

fn limit_check(typed: Log, played: Game) -> Text {
  // It lists each team's spells over the limit, and gives the all-clear only if there are none.
  claim if (played.home.spells + played.away.spells).any(
    spell => breaks_limit(spell.lineup.players, typed.header.limit)
  ) {
    result == limit_section(
      typed.header,
      breaches.table_of(
        breaches.rows_of(typed.header, typed.teams.home.code, played.home)
          + breaches.rows_of(typed.header, typed.teams.away.code, played.away)
      ),
    )
  } else {
    result == limit_section(typed.header, breaches.all_clear)
  }

  rows = breaches.rows_of(typed.header, typed.teams.home.code, played.home)
    + breaches.rows_of(typed.header, typed.teams.away.code, played.away)
  limit_section(
    typed.header,
    if rows.is_empty() { breaches.all_clear } else { breaches.table_of(rows) },
  )
}

fn limit_section(header: Header, body: Str) -> Text {
  allowances = if header.allowances.is_empty() { "" } else { " plus allowances" }
  cap = if header.limit.cap is some(most) { ", capped at {points.show(most)}" } else { "" }
  section("Limit: {points.show(header.limit.base)}{allowances}{cap}", body)
}

// In an unfinished game, the scorer can check a substitution before play restarts.
fn on_court_now(typed: Log, played: Game) -> Text {
  limit = typed.header.limit
  var rows: List<List<Text>> = [["Team"] + lineup_titles]
  for side in Side.all {
    players = played.court(side).lineup
    rows.push(
      [typed.teams.on(side).code] + lineup_cells(players, limit) + flag(players.is_over(limit))
    )
  }

  section("On court now", columns("LLRR", rows))
}

// The lineup that played longest comes first.
fn lineups(court: Court, limit: Limit) -> Text {
  var rows: List<List<Text>> = [lineup_titles + tally_titles]
  for entry in court.by_lineup().entry_list().sorted_by(entry => -entry.value.seconds) {
    rows.push(
      lineup_cells(entry.key, limit) + tally_cells(entry.value) + flag(entry.key.is_over(limit))
    )
  }

  rows.push(["Total", "", ""] + tally_cells(court.total))
  columns("LRRRRRR", rows)
}

fn player_table(typed: Log, side: Side, court: Court) -> Text {
  goals = typed.goals_by_number(side)
  var rows: List<List<Text>> = [
    ["No.", "Name", "Class", "Allowance", "Time", "In box", "Goals", "+/-"],
  ]
  for member in typed.teams.on(side).members.values().sorted_by(member => member.player.number) {
    player = member.player
    tally = court.tally_of(player.number)
    rows.push([
      "{player.number}",
      member.name,
      points.show(player.class),
      tables.allowance_cell(player),
      clock.show(tally.seconds),
      tables.box_cell(court.box.seconds_served(player.number)),
      "{goals.get(player.number) else 0}",
      balance(tally),
    ])
  }

  columns("RLRRRRRR", rows)
}

fn play_by_play(typed: Log) -> Text {
  var rows = List<List<Text>>(), home = 0, away = 0
  for event in typed.events {
    if event.action is :goal(:home, _) { home += 1 }
    if event.action is :goal(:away, _) { away += 1 }
    rows.push([
      typed.header.timing.period_name(event.stamp.period),
      clock.show(event.stamp.clock),
      "{home}-{away}",
      describe(event.action, typed.teams),
    ])
  }

  section("Play by play", columns("LRRL", rows))
}

// Words the action as the scorer would type it.
fn describe(action: Action, teams: Teams) -> Text {
  match action {
    :goal(side, none) => "goal {teams.on(side).code}"
    :goal(side, some(scorer)) => "goal {teams.on(side).code} {scorer.number}"
    :sub(side, change) =>
      "sub {teams.on(side).code} off {places(change.off)} on {places(change.on)}"
    :lineup(side, call) => "lineup {teams.on(side).code} {places(call.named)}"
    :penalty(side, penalty) => {
      full = if penalty.is_full { " full" } else { "" }
      "penalty {teams.on(side).code} {penalty.number} {clock.show(penalty.seconds)}{full}"
    }
    :release(side, player) => "release {teams.on(side).code} {player.number}"
    :end => "end"
  }
}

fn places(players: [Player?]) -> Text {
  players.map(place => if place is some(player) { "{player.number}" } else { "none" }).join(" ")
}

fn correction_list(in_effect: [Correction]) -> Text {
  var text = ""
  for correction in in_effect {
    what = match correction.change {
      :fix(now) => "changed line {correction.target} from '{correction.was}' to '{now}'"
      :void => "voided line {correction.target}, '{correction.was}'"
      :insert(added) => "inserted '{added}' after line {correction.target}"
    }

    text.add(line("Line {correction.line} {what}"))
  }

  section("Corrections", text)
}
