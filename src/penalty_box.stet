// One team's penalties. They run on the game clock, so they carry over between periods.
import ./lines { Problem }
import ./clock

// A `full` penalty isn't ended by a goal.
pub data Penalty { number: Int, seconds: clock.Length, is_full: Bool }

pub type PenaltyBox {
  // What's left of each penalty, oldest first. A player with several serves them one at a time.
  pub readonly pending: List<Penalty> = [],
  served: Map<Int, Int> = Map(),
}

pub spec fn is_in_box(pending: [Penalty], number: Int) -> Bool {
  any penalty in pending { penalty.number == number }
}

// The seconds that this player has left to serve.
pub spec fn owed(pending: [Penalty], number: Int) -> Int {
  claim result >= 0 and (result > 0) == is_in_box(pending, number)

  pending.sum(penalty => if penalty.number == number { penalty.seconds } else { 0 })
}

// What's left after this much play. A penalty only runs once its player's earlier ones are over.
pub spec fn after_play(pending: [Penalty], seconds: Int) -> [Penalty] {
  last = pending.last() else return []
  earlier = pending[..pending.size - 1]
  runs = max(seconds - owed(earlier, last.number), 0)
  after_play(earlier, seconds)
    + if runs < last.seconds { [Penalty { ..last, seconds: last.seconds - runs }] } else { [] }
}

// This penalty is being served, and isn't `full`.
pub spec fn goal_can_end(pending: [Penalty], at: Int) -> Bool {
  0 <= at < pending.size
    and not pending[at].is_full
    and not is_in_box(pending[..at], pending[at].number)
}

// What's left after the other team's goal.
pub spec fn after_goal(pending: [Penalty]) -> [Penalty] {
  oldest =
    range_list(0, pending.size).find_where(at => goal_can_end(pending, at)) else return pending
  pending.without(oldest)
}

pub fn PenaltyBox.empty() -> PenaltyBox { PenaltyBox {} }

pub fn PenaltyBox.holds(self, number: Int) -> Bool {
  @pending.any(penalty => penalty.number == number)
}

pub fn PenaltyBox.seconds_served(self, number: Int) -> Int { @served.get(number) else 0 }

pub fn PenaltyBox.add(edit self, penalty: Penalty) { @pending.push(penalty) }

pub fn PenaltyBox.run_clock(edit self, seconds: Int) {
  proved require seconds > 0
  claim @pending == after_play(old @pending, seconds)

  // Each player in the box serves every second until nothing is owed, and no longer.
  claim every number: Int {
    owed(@pending, number) == max(owed(old @pending, number) - seconds, 0)
  }

  claim every number: Int {
    @seconds_served(number)
      == (old self).seconds_served(number) + min(owed(old @pending, number), seconds)
  }

  var spent = Map<Int, Int>(), remaining = List<Penalty>()
  for at, penalty in @pending {
    invariant remaining == after_play(@pending[..at], seconds)
    invariant every number: Int {
      (spent.get(number) else 0) == min(owed(@pending[..at], number), seconds)
    }

    invariant every number: Int {
      owed(remaining, number) == max(owed(@pending[..at], number) - seconds, 0)
    }

    invariant every number: Int {
      (@served.get(number) else 0) == (old @served.get(number) else 0) + (spent.get(number) else 0)
    }

    edit already = spent.get_or_insert(penalty.number, 0)
    serves = min(penalty.seconds, seconds - already)
    already += serves
    @served.get_or_insert(penalty.number, 0) += serves
    if serves < penalty.seconds {
      remaining.push(Penalty { ..penalty, seconds: penalty.seconds - serves })
    }
  }

  @pending = remaining
}

// The other team's goal ends one penalty: the oldest that's being served and isn't `full`.
pub fn PenaltyBox.concede(edit self) {
  claim @pending == after_goal(old @pending)

  // A goal never ends a full penalty, or more than one.
  claim @pending.filter(penalty => penalty.is_full)
    == (old @pending).filter(penalty => penalty.is_full)
  claim @pending.size >= (old @pending).size - 1

  var seen = Set<Int>()
  for at, penalty in @pending {
    invariant every number: Int { seen.has(number) == is_in_box(@pending[..at], number) }
    invariant every earlier in 0..at { not goal_can_end(@pending, earlier) }

    is_being_served = seen.add(penalty.number)
    if is_being_served and not penalty.is_full {
      _ = @pending.remove(at)
      return
    }
  }
}

// Ends all of the player's penalties.
pub fn PenaltyBox.release(edit self, number: Int) {
  claim succeeds == is_in_box(old @pending, number)
  claim @pending == (old @pending).filter(penalty => penalty.number != number)

  if not @holds(number) { fail Problem { message: "{number} isn't serving a penalty" } }
  @pending.retain(penalty => penalty.number != number)
}
