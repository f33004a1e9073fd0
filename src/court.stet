// One team's part of the game: who is on court now, and what each of its lineups has played.
import ./clock { Stamp }
import ./court_rules { Stretch, TeamState, after_clock, credited }
import ./events { Substitution }
import ./header { Limit }
import ./lines { Problem }
import ./lineup { Lineup, Player, has_number }
import ./penalty_box { Penalty, PenaltyBox, after_goal, is_in_box }
import ./substitution_rules as rules

pub data Tally { seconds: Int = 0, scored: Int = 0, conceded: Int = 0 }

pub fn Tally.plus(self, other: Tally) -> Tally {
  Tally {
    seconds: @seconds + other.seconds,
    scored: @scored + other.scored,
    conceded: @conceded + other.conceded,
  }
}

pub fn Tally.difference(self) -> Int { @scored - @conceded }

// Some time has passed or a goal was scored.
spec fn is_play(tally: Tally) -> Bool {
  tally.seconds >= 0
    and tally.scored >= 0
    and tally.conceded >= 0
    and tally.seconds + tally.scored + tally.conceded > 0
}

// An unbroken stretch of play by one lineup.
pub data Spell { lineup: Lineup, since: Stamp, tally: Tally }

pub spec fn Spell.stretch(self) -> Stretch {
  Stretch {
    players: @lineup.players,
    since: @since,
    seconds: @tally.seconds,
    scored: @tally.scored,
    conceded: @tally.conceded,
  }
}

// The tally is these spells added up.
pub spec fn adds_up(spells: [Spell], tally: Tally) -> Bool {
  tally.seconds == spells.sum(spell => spell.tally.seconds)
    and tally.scored == spells.sum(spell => spell.tally.scored)
    and tally.conceded == spells.sum(spell => spell.tally.conceded)
}

// A substitution only changes `lineup`. It takes play to make a spell, and only spells are judged,
// so the lineups that a team passes through during a stoppage leave no trace.
pub type Court {
  pub readonly lineup: Lineup,
  changed_at: Stamp,
  pub readonly box: PenaltyBox = PenaltyBox.empty(),
  pub readonly spells: List<Spell> = [],
  pub readonly total: Tally = Tally {},
}
  // A player serving a penalty is in the lineup, and so counts toward the limit.
  claim every penalty in @box.pending {
    any player in @lineup.players { player.number == penalty.number }
  }

  claim adds_up(@spells, @total)

  // Every spell saw some play.
  claim every spell in @spells { is_play(spell.tally) }

pub spec fn Court.state(self) -> TeamState {
  TeamState {
    players: @lineup.players,
    changed_at: @changed_at,
    box: @box.pending,
    stretches: @spells.map(spell => spell.stretch()),
  }
}

pub fn Court.new(take starters: Lineup, tip_off: Stamp) -> Court {
  Court { lineup: starters, changed_at: tip_off }
}

pub fn Court.substitute(edit self, change: Substitution, stamp: Stamp) {
  claim @spells == old @spells and @total == old @total and identical(@box, old @box)
  claim succeeds == rules.can_substitute(old @lineup.players, @box.pending, change)
  claim if succeeds {
    @lineup.players == rules.substituted(old @lineup.players, change) and @changed_at == stamp
  }

  // Those who came on are on court, and so are those who didn't go off. Nobody else is.
  claim if succeeds {
    every player: Player {
      @lineup.players.has(player)
        == (change.on.has(player)
          or ((old @lineup.players).has(player) and not rules.names(change.off, player.number)))
    }
  }

  var next = copy @lineup
  for at, place in change.off {
    invariant next.players == rules.without(@lineup.players, change.off[..at])
    invariant next.players.size
      == @lineup.players.size - at + change.off[..at].count(done => done is none)
    invariant rules.can_go_off(@lineup.players, change.off[..at])

    if place is some(player) { next.remove(player.number) }
  }

  spec staying = next.players
  for at, place in change.on {
    invariant next.players == rules.joined_by(staying, change.on[..at])
    invariant next.players.size <= staying.size + at
    invariant rules.can_come_on(@lineup.players, change.on[..at])
    invariant every player: Player {
      next.players.has(player) == (staying.has(player) or change.on[..at].has(player))
    }

    if place is some(player) {
      if @lineup.has(player.number) { fail lineup.already_on_court(player.number) }
      next.add(player)
    }
  }

  if @lineup.players.size + change.off.count(place => place is none) > lineup.places {
    fail Problem { message: "there are too few empty places on court" }
  }

  @change_to(next, stamp)
}

// Naming the lineup that's already there isn't a change, so its spell keeps its date.
pub fn Court.line_up(edit self, named: Lineup, stamp: Stamp) {
  claim @spells == old @spells and @total == old @total and identical(@box, old @box)
  claim succeeds == every penalty in @box.pending { has_number(named.players, penalty.number) }
  claim if succeeds { @lineup == named }
  claim if named == old @lineup { succeeds and identical(self, old self) }
  claim if succeeds and named != old @lineup { @changed_at == stamp }

  if named != @lineup { @change_to(named, stamp) }
}

fn Court.change_to(edit self, take next: Lineup, stamp: Stamp) {
  // A player in the box has to stay in the lineup, to go on counting toward the limit.
  if @box.pending.first_where(penalty => not next.has(penalty.number)) is some(penalty) {
    fail Problem {
      message: "{penalty.number} is serving a penalty, and can't go off until released",
    }
  }

  @lineup = next
  @changed_at = stamp
}

pub fn Court.penalize(edit self, penalty: Penalty) {
  // Any player on court can be sent to the box, and stays in the lineup.
  claim succeeds == has_number(@lineup.players, penalty.number)
  claim if succeeds { @box.pending == old @box.pending + [penalty] }
  claim identical(self, Court { ..old self, box: @box })

  if not @lineup.has(penalty.number) { fail lineup.not_on_court(penalty.number) }
  @box.add(penalty)
}

pub fn Court.release(edit self, player: Player) {
  claim succeeds == is_in_box(old @box.pending, player.number)
  claim @box.pending == (old @box.pending).filter(penalty => penalty.number != player.number)
  claim identical(self, Court { ..old self, box: @box })

  @box.release(player.number)
}

pub fn Court.run_clock(edit self, seconds: Int) {
  require seconds > 0
  claim @state() == after_clock((old self).state(), seconds)

  @box.run_clock(seconds)
  @credit(Tally { seconds })
}

pub fn Court.score(edit self, scorer: Player?) {
  spec was = (old self).state()
  claim fails
    == if scorer is some(player) {
      is_in_box(was.box, player.number) or not has_number(was.players, player.number)
    } else {
      every player in was.players { is_in_box(was.box, player.number) }
    }

  claim if succeeds {
    @state() == TeamState { ..was, stretches: credited(was, 0, 1, 0) }
  }

  if scorer is some(player) {
    if not @lineup.has(player.number) { fail lineup.not_on_court(player.number) }
    if @box.holds(player.number) {
      fail Problem { message: "{player.number} is serving a penalty, and can't score" }
    }
  } else if @lineup.players.all(player => @box.holds(player.number)) {
    fail Problem { message: "the team has nobody on court and out of the box, and can't score" }
  }

  @credit(Tally { scored: 1 })
}

pub fn Court.concede(edit self) {
  spec was = (old self).state()
  claim @state() == TeamState { ..was, box: after_goal(was.box), stretches: credited(was, 0, 0, 1) }

  @box.concede()
  @credit(Tally { conceded: 1 })
}

fn Court.credit(edit self, play: Tally) {
  proved require is_play(play)
  claim @state().stretches == credited((old self).state(), play.seconds, play.scored, play.conceded)

  // The play goes to the lineup on court, and no earlier spell is lost or changes hands.
  claim @spells.last() is some(last) and last.lineup == @lineup
  claim @spells.size >= (old @spells).size
  claim every at, spell in old @spells {
    if spell.lineup == @lineup { @spells[at].lineup == @lineup } else { @spells[at] == spell }
  }

  @total = @total.plus(play)
  if edit @spells.last() is some(spell) and spell.lineup == @lineup {
    spell.tally = spell.tally.plus(play)
  } else {
    @spells.push(Spell { lineup: @lineup, since: @changed_at, tally: play })
  }
}

// The spells that were played over the limit.
pub fn Court.breaches(self, limit: Limit) -> List<Spell> {
  claim result == @spells.filter(spell => lineup.breaks_limit(spell.lineup.players, limit))

  @spells.filter(spell => spell.lineup.is_over(limit))
}

// The spells that this player was in, added up. That includes any time in the penalty box.
pub fn Court.tally_of(self, number: Int) -> Tally {
  var tally = Tally {}
  for spell in @spells {
    if spell.lineup.has(number) { tally = tally.plus(spell.tally) }
  }

  tally
}

// Each lineup's spells added up, in the order in which the lineups first played.
pub fn Court.by_lineup(self) -> Map<Lineup, Tally> {
  claim result.values().sum(tally => tally.seconds) == @total.seconds
  claim result.values().sum(tally => tally.scored) == @total.scored
  claim result.values().sum(tally => tally.conceded) == @total.conceded
  claim every players, tally in result {
    adds_up(@spells.filter(spell => spell.lineup == players), tally)
  }

  claim every players: Lineup {
    result.has(players) == any spell in @spells { spell.lineup == players }
  }

  var tallies = Map<Lineup, Tally>()
  for at, spell in @spells {
    invariant tallies.values().sum(tally => tally.seconds)
      == @spells[..at].sum(done => done.tally.seconds)
    invariant tallies.values().sum(tally => tally.scored)
      == @spells[..at].sum(done => done.tally.scored)
    invariant tallies.values().sum(tally => tally.conceded)
      == @spells[..at].sum(done => done.tally.conceded)
    invariant every players: Lineup {
      adds_up(
        @spells[..at].filter(done => done.lineup == players),
        tallies.get(players) else Tally {},
      )
    }

    invariant every players: Lineup {
      tallies.has(players) == any done in @spells[..at] { done.lineup == players }
    }

    edit sum = tallies.get_or_insert(spell.lineup, Tally {})
    sum = sum.plus(spell.tally)
  }

  tallies
}

pub proof fn spells_add_up_as_stretches(spells: [Spell], team: Lineup) {
  spec own = spells.filter(spell => spell.lineup == team)
  spec stretches = spells.map(spell => spell.stretch())
  claim own.sum(spell => spell.tally.seconds)
    == stretches.sum(stretch => if stretch.players == team.players { stretch.seconds } else { 0 })
  claim own.sum(spell => spell.tally.scored)
    == stretches.sum(stretch => if stretch.players == team.players { stretch.scored } else { 0 })
  claim own.sum(spell => spell.tally.conceded)
    == stretches.sum(stretch => if stretch.players == team.players { stretch.conceded } else { 0 })
  claim (any spell in spells { spell.lineup == team })
    == any stretch in stretches { stretch.players == team.players }
}
