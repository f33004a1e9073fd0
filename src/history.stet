// The game that a log describes, for claims. None of this is built into the program.
// `at` counts the events that are done, so it means "just before event number `at`".
import ./clock { Stamp }
import ./court_rules { TeamState, after_action, after_clock, allows, can_reach }
import ./lineup { Lineup, Player, breaks_limit }
import ./log { Log }
import ./roster { Side }

pub spec fn stamp(log: Log, at: Int) -> Stamp {
  if log.events.get(at - 1) is some(last) { return last.stamp }
  Stamp { period: 1, clock: log.header.timing.period_length }
}

// The seconds of play between this event and the one before.
pub spec fn gap(log: Log, at: Int) -> Int {
  log.header.timing.elapsed(stamp(log, at + 1)) - log.header.timing.elapsed(stamp(log, at))
}

pub spec fn team(log: Log, side: Side, at: Int) -> TeamState {
  decreases at

  if 0 < at <= log.events.size {
    then = after_clock(team(log, side, at - 1), gap(log, at - 1))
    return after_action(then, side, log.events[at - 1])
  }

  starters = if side is :home { log.teams.home.starters } else { log.teams.away.starters }
  TeamState { players: starters.players, changed_at: stamp(log, 0), box: [], stretches: [] }
}

pub spec fn has_ended(log: Log, at: Int) -> Bool {
  log.events.get(at - 1) is some(last) and last.action is :end
}

pub spec fn is_tied(log: Log, at: Int) -> Bool {
  0 <= at <= log.events.size
    and log.events[..at].count(event => event.action is :goal(:home, _))
      == log.events[..at].count(event => event.action is :goal(:away, _))
}

pub spec fn has_scored_at(log: Log, side: Side, when: Stamp, at: Int) -> Bool {
  any earlier in 0..at {
    log.events.get(earlier) is some(event)
      and event.stamp == when
      and event.action is :goal(by, _)
      and by == side
  }
}

// Whether this event could have happened after the ones before it.
pub spec fn is_possible(log: Log, at: Int) -> Bool {
  opaque
  event = log.events.get(at) else return false
  not has_ended(log, at)
    and can_reach(log.header.timing, stamp(log, at), event.stamp, is_tied(log, at))
    and allows(after_clock(team(log, :home, at), gap(log, at)), :home, event.action)
    and allows(after_clock(team(log, :away, at), gap(log, at)), :away, event.action)
    and not (event.action is :goal(by, _) and has_scored_at(log, by, event.stamp, at))
}

pub spec fn is_possible_until(log: Log, end: Int) -> Bool {
  every at in 0..end { is_possible(log, at) }
}

pub spec fn on_court(log: Log, side: Side, at: Int) -> [Player] { team(log, side, at).players }

// The clock ran up to this event, or it's a goal. Any other event is part of a stoppage.
pub spec fn is_play(log: Log, at: Int) -> Bool {
  log.events.get(at) is some(event) and (gap(log, at) > 0 or event.action is :goal(_, _))
}

pub spec fn has_played(log: Log, side: Side, players: [Player], end: Int) -> Bool {
  any at in 0..end { is_play(log, at) and on_court(log, side, at) == players }
}

pub spec fn seconds_by(log: Log, side: Side, players: [Player], end: Int) -> Int {
  range_list(0, end).sum(at => if on_court(log, side, at) == players { gap(log, at) } else { 0 })
}

// The goals that `scorer` made while `side` had these players on court.
pub spec fn goals_during(log: Log, side: Side, players: [Player], scorer: Side, end: Int) -> Int {
  range_list(0, end).count(
    at => on_court(log, side, at) == players
      and log.events.get(at) is some(event)
      and event.action is :goal(by, _)
      and by == scorer
  )
}

pub spec fn opponent(side: Side) -> Side {
  if side is :home { :away } else { :home }
}

pub spec fn runs_forward(log: Log, end: Int) -> Bool {
  every at in 0..end { gap(log, at) >= 0 }
}

// A lineup of this team played over the limit, or is over it where an unfinished log stops.
pub spec fn is_over_limit(log: Log, side: Side) -> Bool {
  end = log.events.size
  (any at in 0..end {
    is_play(log, at) and breaks_limit(on_court(log, side, at), log.header.limit)
  }) or (not has_ended(log, end) and breaks_limit(on_court(log, side, end), log.header.limit))
}

// The lineups with a stretch are those that played, and never one that a stoppage passed through.
pub proof fn stretches_are_what_played(log: Log, side: Side, players: [Player], end: Int) {
  require 0 <= end <= log.events.size
  claim has_played(log, side, players, end)
    == any stretch in team(log, side, end).stretches { stretch.players == players }
  decreases end

  if end > 0 { stretches_are_what_played(log, side, players, end - 1) }
}

// Only a team's own `sub` or `lineup` changes who counts toward its limit. A penalty never does.
pub proof fn only_sub_and_lineup_lines_change_lineups(log: Log, side: Side, at: Int) {
  require 0 <= at < log.events.size
  claim on_court(log, side, at + 1) == on_court(log, side, at)
    or (log.events[at].action is :sub(by, _) | :lineup(by, _) and by == side)
}

// After a `lineup` line, the players on court are the ones that it names, and nobody else.
pub proof fn those_named_are_on_court(log: Log, side: Side, at: Int) {
  require 0 <= at < log.events.size
  claim if log.events[at].action is :lineup(by, call) and by == side {
    every player: Player {
      on_court(log, side, at + 1).has(player) == call.named.has(player)
    }
  }
}

// If it names those who are already there, in any order, nothing happens but the play up to it.
pub proof fn naming_the_same_lineup_changes_nothing(log: Log, side: Side, at: Int, now: Lineup) {
  require 0 <= at < log.events.size, now.players == on_court(log, side, at)
  claim if log.events[at].action is :lineup(by, call)
      and by == side
      and (every player: Player { call.named.has(player) == now.players.has(player) }) {
    every either: Side {
      team(log, either, at + 1) == after_clock(team(log, either, at), gap(log, at))
    }
  }

  if log.events[at].action is :lineup(_, call)
      and (every player: Player { call.named.has(player) == now.players.has(player) }) {
    lineup.same_players_make_one_lineup(call.lineup, now)
  }
}

// Whether or not the line names its scorer, somebody was on court and out of the box to score it.
pub proof fn every_goal_has_a_scorer(log: Log, side: Side, at: Int) {
  require 0 <= at < log.events.size, is_possible(log, at)

  spec then = after_clock(team(log, side, at), gap(log, at))
  claim if log.events[at].action is :goal(by, _) and by == side {
    any player in then.players {
      every penalty in then.box { penalty.number != player.number }
    }
  }
}

pub proof fn breaches_are_what_played(log: Log, side: Side, end: Int) {
  require 0 <= end <= log.events.size
  claim (any stretch in team(log, side, end).stretches {
    breaks_limit(stretch.players, log.header.limit)
  })
    == any at in 0..end {
      is_play(log, at) and breaks_limit(on_court(log, side, at), log.header.limit)
    }

  decreases end

  if end > 0 { breaches_are_what_played(log, side, end - 1) }
}

pub proof fn stretches_add_up(log: Log, side: Side, players: [Player], end: Int) {
  require 0 <= end <= log.events.size, runs_forward(log, end)

  spec stretches = team(log, side, end).stretches
  claim stretches.sum(stretch => if stretch.players == players { stretch.seconds } else { 0 })
    == seconds_by(log, side, players, end)
  claim stretches.sum(stretch => if stretch.players == players { stretch.scored } else { 0 })
    == goals_during(log, side, players, side, end)
  claim stretches.sum(stretch => if stretch.players == players { stretch.conceded } else { 0 })
    == goals_during(log, side, players, opponent(side), end)

  decreases end

  if end > 0 { stretches_add_up(log, side, players, end - 1) }
}

// Each stretch begins when the one before it ends, and with other players. So a breach is listed
// once, from the moment that it began.
pub proof fn stretches_follow_on(log: Log, side: Side, end: Int) {
  require 0 <= end <= log.events.size, runs_forward(log, end)

  spec timing = log.header.timing
  spec now = team(log, side, end)
  claim every at in 1..now.stretches.size {
    now.stretches[at - 1].players != now.stretches[at].players
  }

  claim every at, stretch in now.stretches {
    timing.elapsed(stretch.since) == now.stretches[..at].sum(earlier => earlier.seconds)
  }

  // The induction also needs these, for the stretch that may begin next.
  claim now.stretches.sum(stretch => stretch.seconds) == timing.elapsed(stamp(log, end))
  claim (now.stretches.last() is some(last) and last.players == now.players)
    or timing.elapsed(now.changed_at) == timing.elapsed(stamp(log, end))

  decreases end

  if end > 0 { stretches_follow_on(log, side, end - 1) }
}
