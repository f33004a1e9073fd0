// The four places of a `start` line or a `lineup` line.
//
// Both lines accept the same thing: four places in any order, each of them `none` or a different
// player on the team's roster. They differ only in what they say of a mistake, and in which they
// name if there are several.
import ./lines { Problem, Words }
import ./lineup { Lineup, Player, already_on_court, places }
import ./roster { Team }
import ./substitution_rules as rules

// The places in the order typed, and the lineup that they make.
pub type RollCall { pub readonly named: List<Player?>, pub readonly lineup: Lineup }
  claim @named.size == 4
  claim every player: Player { @lineup.players.has(player) == @named.has(player) }

fn RollCall.of(take named: List<Player?>) -> RollCall {
  require named.size == places
  claim succeeds == rules.can_come_on([], old named)
  claim if succeeds { result.named == old named }

  var lineup = Lineup.empty()
  for at, place in named {
    invariant rules.can_come_on([], named[..at])
    invariant every player: Player { lineup.players.has(player) == named[..at].has(player) }

    if place is some(player) {
      if lineup.has(player.number) { fail Problem { message: "{player.number} is named twice" } }
      lineup.add(player)
    }
  }

  RollCall { named, lineup }
}

// Names the mistake that's furthest left. A fifth place stays in `words`, where `lines.read_each`
// refuses it as it does any word too many.
pub fn read_start(edit words: Words, team: Team) -> RollCall {
  var named = List<Player?>()
  while named.size < places {
    place = team.read_place(edit words)
    if place is some(player) and named.has(place) { fail already_on_court(player.number) }
    named.push(place)
  }

  RollCall.of(named)
}

// Names a word that isn't a place first, then a wrong count, and then a player who is named twice.
pub fn read_lineup(edit words: Words, team: Team) -> RollCall {
  var named = List<Player?>()
  while not words.is_done() { named.push(team.read_place(edit words)) }
  if named.size != places {
    fail Problem {
      message: "a lineup has {places} places, not {named.size}: write 'none' for an empty place",
    }
  }

  RollCall.of(named)
}
