// What a substitution means, for claims. None of this is built into the program.
import ./events { Substitution }
import ./lineup { Player, has_number, with_player }
import ./penalty_box { Penalty, is_in_box }

pub spec fn names(places: [Player?], number: Int) -> Bool {
  any place in places { place is some(player) and player.number == number }
}

// Each player is on court, and is named once.
pub spec fn can_go_off(players: [Player], off: [Player?]) -> Bool {
  every at, place in off {
    if place is some(player) {
      has_number(players, player.number) and not names(off[..at], player.number)
    }
  }
}

// Each player is off court, and is named once.
pub spec fn can_come_on(players: [Player], on: [Player?]) -> Bool {
  every at, place in on {
    if place is some(player) {
      not has_number(players, player.number) and not names(on[..at], player.number)
    }
  }
}

pub spec fn can_substitute(players: [Player], box: [Penalty], change: Substitution) -> Bool {
  can_go_off(players, change.off)
    and can_come_on(players, change.on)
    and change.off.count(place => place is none) <= 4 - players.size
    and every penalty in box { not names(change.off, penalty.number) }
}

pub spec fn without(players: [Player], off: [Player?]) -> [Player] {
  players.filter(player => not names(off, player.number))
}

pub spec fn joined_by(players: [Player], on: [Player?]) -> [Player] {
  last = on.last() else return players
  before = joined_by(players, on[..on.size - 1])
  if last is some(player) { with_player(before, player) } else { before }
}

// Who is on court after the substitution, in order of number.
pub spec fn substituted(players: [Player], change: Substitution) -> [Player] {
  joined_by(without(players, change.off), change.on)
}
