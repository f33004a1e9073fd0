// What one event does to one team, for claims. None of this is built into the program.
import ./clock { Stamp, Timing }
import ./events { Action, Event }
import ./lineup { Player, has_number }
import ./penalty_box { Penalty, after_goal, after_play, is_in_box }
import ./roster { Side }
import ./substitution_rules { can_substitute, substituted }

// Unbroken play by these players, who came together at `since`.
pub spec data Stretch {
  players: List<Player>,
  since: Stamp,
  seconds: Int,
  scored: Int,
  conceded: Int,
}

pub spec data TeamState {
  players: List<Player>,
  changed_at: Stamp,
  box: List<Penalty>,
  stretches: List<Stretch>,
}

// The play goes to whoever is on court, and continues the last stretch if that was theirs.
pub spec fn credited(team: TeamState, seconds: Int, scored: Int, conceded: Int) -> [Stretch] {
  if team.stretches.last() is some(last) and last.players == team.players {
    team.stretches.with_item_at(team.stretches.size - 1, Stretch {
      ..last,
      seconds: last.seconds + seconds,
      scored: last.scored + scored,
      conceded: last.conceded + conceded,
    })
  } else {
    team.stretches
      + [Stretch { players: team.players, since: team.changed_at, seconds, scored, conceded }]
  }
}

pub spec fn after_clock(team: TeamState, seconds: Int) -> TeamState {
  if seconds <= 0 { return team }
  TeamState { ..team, box: after_play(team.box, seconds), stretches: credited(team, seconds, 0, 0) }
}

// `team` is the one on `side`, and the event may be the other's.
pub spec fn after_action(team: TeamState, side: Side, event: Event) -> TeamState {
  match event.action {
    :goal(by, _) if by == side => TeamState { ..team, stretches: credited(team, 0, 1, 0) }
    :goal(_, _) => TeamState {
      ..team,
      box: after_goal(team.box),
      stretches: credited(team, 0, 0, 1),
    }
    :sub(by, change) if by == side => TeamState {
      ..team,
      players: substituted(team.players, change),
      changed_at: event.stamp,
    }
    :lineup(by, call) if by == side and call.lineup.players != team.players => TeamState {
      ..team,
      players: call.lineup.players,
      changed_at: event.stamp,
    }
    :penalty(by, penalty) if by == side => TeamState { ..team, box: team.box + [penalty] }
    :release(by, player) if by == side => TeamState {
      ..team,
      box: team.box.filter(penalty => penalty.number != player.number),
    }
    else => team
  }
}

// Whether the action fits who this team has on court and in the box.
pub spec fn allows(team: TeamState, side: Side, action: Action) -> Bool {
  match action {
    :goal(by, some(scorer)) if by == side =>
      has_number(team.players, scorer.number) and not is_in_box(team.box, scorer.number)
    :goal(by, none) if by == side => any player in team.players {
      not is_in_box(team.box, player.number)
    }
    :sub(by, change) if by == side => can_substitute(team.players, team.box, change)
    :lineup(by, call) if by == side => every penalty in team.box {
      has_number(call.lineup.players, penalty.number)
    }
    :penalty(by, penalty) if by == side => has_number(team.players, penalty.number)
    :release(by, player) if by == side => is_in_box(team.box, player.number)
    else => true
  }
}

// The clock never runs backward, and each overtime begins with a tie.
pub spec fn can_reach(timing: Timing, now: Stamp, next: Stamp, is_tied: Bool) -> Bool {
  if next.period == now.period {
    next.clock <= now.clock
  } else {
    next.period > now.period and (next.period <= timing.periods or is_tied)
  }
}
