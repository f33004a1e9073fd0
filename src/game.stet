// Rebuilds the game from its events, and refuses an event that couldn't have happened.
import ./clock { Stamp, Timing }
import ./court { Court }
import ./court_rules { after_action, after_clock, allows, can_reach }
import ./events { Event }
import ./header { Limit }
import ./history
import ./lines { Problem }
import ./lineup { Lineup }
import ./log { Log }
import ./repeated_goal
import ./roster { Side }

pub type Game {
  timing: Timing,
  pub readonly home: Court,
  pub readonly away: Court,
  pub readonly now: Stamp,
  pub readonly has_ended: Bool = false,
}
  claim @now.clock <= @timing.length_of(@now.period)

  // Both teams' lineups have played all of the game time, and each goal is against the other team.
  claim @home.total.seconds == @timing.elapsed(@now) == @away.total.seconds
  claim @home.total.scored == @away.total.conceded and @away.total.scored == @home.total.conceded

// This is the game that the log describes, just before event number `at`.
pub spec fn Game.follows(self, log: Log, at: Int) -> Bool {
  @timing == log.header.timing
    and @now == history.stamp(log, at)
    and @has_ended == history.has_ended(log, at)
    and @home.state() == history.team(log, :home, at)
    and @away.state() == history.team(log, :away, at)
}

// Stops at the first impossible event, since who is on court isn't known after it.
pub fn replay(log: Log) -> Game {
  claim if succeeds {
    result.follows(log, log.events.size) and history.runs_forward(log, log.events.size)
  }

  // A log is refused only for an impossible event, and the one mistake names the first one's line.
  claim succeeds == history.is_possible_until(log, log.events.size)
  claim if fails mistakes {
    mistakes.all.size == 1 and any at, event in log.events {
      mistakes.all[0].line == event.line
        and history.is_possible_until(log, at)
        and not history.is_possible(log, at)
    }
  }

  // No goal is lost or counted twice, and the game is played up to its last event.
  claim if succeeds {
    result.home.total.scored == log.events.count(event => event.action is :goal(:home, _))
      and result.away.total.scored == log.events.count(event => event.action is :goal(:away, _))
  }

  // Of the goals that make up a team's score, no two have the same period and clock.
  claim if succeeds {
    every later, b in log.events {
      every a in log.events[..later] {
        if a.action is :goal(one, _) and b.action is :goal(other, _) and one == other {
          a.stamp.period != b.stamp.period or a.stamp.clock != b.stamp.clock
        }
      }
    }
  }

  claim if succeeds and log.events.last() is some(last) {
    result.seconds_played() == log.header.timing.elapsed(last.stamp)
  }

  timing = log.header.timing
  now = timing.tip_off()
  var game = Game {
    timing,
    home: Court.new(log.teams.home.starters, now),
    away: Court.new(log.teams.away.starters, now),
    now,
  }

  var goal_lines = Map<(Side, Stamp), Int>()
  for at, event in log.events {
    invariant game.follows(log, at) and history.is_possible_until(log, at)
    invariant history.runs_forward(log, at)
    invariant game.away.total.scored
      == log.events[..at].count(done => done.action is :goal(:away, _))
    invariant game.home.total.scored
      == log.events[..at].count(done => done.action is :goal(:home, _))
    invariant every side: Side, stamp: Stamp {
      goal_lines.has((side, stamp)) == history.has_scored_at(log, side, stamp, at)
    }

    game.apply(event) catch problem { fail lines.mistake_at(event.line, problem.message) }
    if event.action is :goal(side, _) {
      if goal_lines.get((side, event.stamp)) is some(first) {
        fail lines.mistake_at(event.line, repeated_goal.message(log, side, event, first))
      }

      goal_lines[(side, event.stamp)] = event.line
    }
  }

  game
}

// A lineup is listed if it played, with the time and the goals from when it was on court.
pub proof fn each_lineup_gets_its_own_play(log: Log, side: Side, team: Lineup) {
  spec end = log.events.size
  claim if replay(log) returns game and game.court(side).by_lineup() returns tallies {
    if tallies.get(team) is some(tally) {
      history.has_played(log, side, team.players, end)
        and tally.seconds == history.seconds_by(log, side, team.players, end)
        and tally.scored == history.goals_during(log, side, team.players, side, end)
        and tally.conceded
          == history.goals_during(log, side, team.players, history.opponent(side), end)
    } else {
      not history.has_played(log, side, team.players, end)
    }
  }

  if replay(log) returns game {
    prove game.court(side).state() == history.team(log, side, end)
    court.spells_add_up_as_stretches(game.court(side).spells, team)
  }

  history.stretches_are_what_played(log, side, team.players, end)
  if history.runs_forward(log, end) { history.stretches_add_up(log, side, team.players, end) }
}

pub fn Game.court(self, side: Side) -> read Court {
  if side is :home { @home } else { @away }
}

pub fn Game.seconds_played(self) -> Int { @timing.elapsed(@now) }

// Whether a lineup played over the limit, or would if the game went on as it stands.
pub fn Game.is_over_limit(self, limit: Limit) -> Bool {
  claim result
    == ((any spell in @home.spells + @away.spells {
      lineup.breaks_limit(spell.lineup.players, limit)
    })
      or (not @has_ended
        and (lineup.breaks_limit(@home.lineup.players, limit)
          or lineup.breaks_limit(@away.lineup.players, limit))))

  has_played = not (@home.breaches(limit).is_empty() and @away.breaches(limit).is_empty())
  has_played or (not @has_ended and (@home.lineup.is_over(limit) or @away.lineup.is_over(limit)))
}

fn Game.apply(edit self, event: Event) {
  claim @timing == old @timing
  claim if succeeds {
    @now == event.stamp
      and @home.total.scored
        == old @home.total.scored + (if event.action is :goal(:home, _) { 1 } else { 0 })
      and @away.total.scored
        == old @away.total.scored + (if event.action is :goal(:away, _) { 1 } else { 0 })
  }

  // Each team plays up to the event as it stood, and then the event takes effect.
  spec seconds = (old @timing).elapsed(event.stamp) - (old @timing).elapsed(old @now)
  spec home_then = after_clock((old @home).state(), seconds)
  spec away_then = after_clock((old @away).state(), seconds)
  claim if succeeds {
    @home.state() == after_action(home_then, :home, event)
      and @away.state() == after_action(away_then, :away, event)
      and @has_ended == (event.action is :end)
  }

  claim succeeds
    == (not old @has_ended
      and can_reach(
        @timing,
        old @now,
        event.stamp,
        old @home.total.scored == old @away.total.scored,
      )
      and allows(home_then, :home, event.action)
      and allows(away_then, :away, event.action))

  // Within a stoppage nothing is played, so no lineup can be judged.
  claim if @timing.elapsed(event.stamp) == old @seconds_played()
      and event.action is not :goal(_, _) {
    @home.spells == old @home.spells and @away.spells == old @away.spells
  }

  // If the clock ran or a goal was scored, both lineups that were on court are there to be judged.
  claim if succeeds and (@seconds_played() > old @seconds_played() or event.action is :goal(_, _)) {
    (@home.spells.last() is some(home) and home.lineup == old @home.lineup)
      and (@away.spells.last() is some(away) and away.lineup == old @away.lineup)
  }

  if @has_ended { fail Problem { message: "the game has already ended" } }

  @run_clock_to(event.stamp)
  match event.action {
    :goal(:home, scorer) => {
      @home.score(scorer)
      @away.concede()
    }
    :goal(:away, scorer) => {
      @away.score(scorer)
      @home.concede()
    }
    :sub(:home, change) => @home.substitute(change, @now)
    :sub(:away, change) => @away.substitute(change, @now)
    :lineup(:home, call) => @home.line_up(call.lineup, @now)
    :lineup(:away, call) => @away.line_up(call.lineup, @now)
    :penalty(:home, penalty) => @home.penalize(penalty)
    :penalty(:away, penalty) => @away.penalize(penalty)
    :release(:home, player) => @home.release(player)
    :release(:away, player) => @away.release(player)
    :end => @has_ended = true
  }
}

fn Game.run_clock_to(edit self, stamp: Stamp) {
  require stamp.clock <= @timing.length_of(stamp.period)  // This was checked as the line was read.
  claim succeeds
    == can_reach(@timing, old @now, stamp, old @home.total.scored == old @away.total.scored)
  spec seconds_run = (old @timing).elapsed(stamp) - (old @timing).elapsed(old @now)
  claim if succeeds {
    @home.state() == after_clock((old @home).state(), seconds_run)
      and @away.state() == after_clock((old @away).state(), seconds_run)
  }

  if stamp.is_before(@now) {
    fail Problem {
      message: "{@timing.stamp_text(stamp)} is out of order, after {@timing.stamp_text(@now)}",
    }
  }

  if stamp.period > max(@now.period, @timing.periods) and @home.total.scored != @away.total.scored {
    fail Problem {
      message: "overtime needs a tie, but the score is {@home.total.scored}-{@away.total.scored}",
    }
  }

  seconds = @timing.elapsed(stamp) - @timing.elapsed(@now)
  if seconds > 0 {
    @home.run_clock(seconds)
    @away.run_clock(seconds)
  }

  @now = stamp
}
