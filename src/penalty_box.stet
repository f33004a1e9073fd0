// One team's penalties. They run on the game clock, so they carry over between periods.
import ./lines { Problem }
import ./clock

// A `full` penalty isn't ended by a goal.
pub data Penalty { number: Int, seconds: clock.Length, is_full: Bool }

pub type PenaltyBox {
  // What's left of each penalty, oldest first. A player with several serves them one at a time.
  pub readonly pending: List<Penalty> = [],
  served: Map<Int, Int> = Map(),
}

pub spec fn is_in_box(pending: [Penalty], number: Int) -> Bool {
  any penalty in pending { penalty.number == number }
}

pub fn PenaltyBox.empty() -> PenaltyBox { PenaltyBox {} }

pub fn PenaltyBox.holds(self, number: Int) -> Bool {
  @pending.any(penalty => penalty.number == number)
}

pub fn PenaltyBox.seconds_served(self, number: Int) -> Int { @served.get(number) else 0 }

pub fn PenaltyBox.add(edit self, penalty: Penalty) { @pending.push(penalty) }

pub fn PenaltyBox.run_clock(edit self, seconds: Int) {
  var spent = Map<Int, Int>(), remaining = List<Penalty>()
  for penalty in @pending {
    edit already = spent.get_or_insert(penalty.number, 0)
    serves = min(penalty.seconds, seconds - already)
    already += serves
    @served.get_or_insert(penalty.number, 0) += serves
    if serves < penalty.seconds {
      remaining.push(Penalty { ..penalty, seconds: penalty.seconds - serves })
    }
  }

  @pending = remaining
}

// The other team's goal ends one penalty: the oldest that's being served and isn't `full`.
pub fn PenaltyBox.concede(edit self) {
  var seen = Set<Int>()
  for at, penalty in @pending {
    is_being_served = seen.add(penalty.number)
    if is_being_served and not penalty.is_full {
      _ = @pending.remove(at)
      return
    }
  }
}

// Ends all of the player's penalties.
pub fn PenaltyBox.release(edit self, number: Int) {
  if not @holds(number) { fail Problem { message: "{number} isn't serving a penalty" } }
  @pending.retain(penalty => penalty.number != number)
}
