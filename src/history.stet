// The game that a log describes, for claims. None of this is built into the program.
// `at` counts the events that are done, so it means "just before event number `at`".
import ./clock { Stamp }
import ./court_rules { TeamState, after_action, after_clock, allows, can_reach }
import ./log { Log }
import ./roster { Side }

pub spec fn stamp(log: Log, at: Int) -> Stamp {
  if log.events.get(at - 1) is some(last) { return last.stamp }
  Stamp { period: 1, clock: log.header.timing.period_length }
}

// The seconds of play between this event and the one before.
pub spec fn gap(log: Log, at: Int) -> Int {
  log.header.timing.elapsed(stamp(log, at + 1)) - log.header.timing.elapsed(stamp(log, at))
}

pub spec fn team(log: Log, side: Side, at: Int) -> TeamState {
  decreases at

  if 0 < at <= log.events.size {
    then = after_clock(team(log, side, at - 1), gap(log, at - 1))
    return after_action(then, side, log.events[at - 1])
  }

  starters = if side is :home { log.teams.home.starters } else { log.teams.away.starters }
  TeamState { players: starters.players, changed_at: stamp(log, 0), box: [], played: [] }
}

pub spec fn has_ended(log: Log, at: Int) -> Bool {
  log.events.get(at - 1) is some(last) and last.action is :end
}

pub spec fn is_tied(log: Log, at: Int) -> Bool {
  0 <= at <= log.events.size
    and log.events[..at].count(event => event.action is :goal(:home, _))
      == log.events[..at].count(event => event.action is :goal(:away, _))
}

// Whether this event could have happened after the ones before it.
pub spec fn is_possible(log: Log, at: Int) -> Bool {
  opaque
  event = log.events.get(at) else return false
  not has_ended(log, at)
    and can_reach(log.header.timing, stamp(log, at), event.stamp, is_tied(log, at))
    and allows(after_clock(team(log, :home, at), gap(log, at)), :home, event.action)
    and allows(after_clock(team(log, :away, at), gap(log, at)), :away, event.action)
}

pub spec fn is_possible_until(log: Log, end: Int) -> Bool {
  every at in 0..end { is_possible(log, at) }
}
