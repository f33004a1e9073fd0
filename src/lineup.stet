// The players that a team has on court, and whether they fit under the limit.
import ./header { Limit }
import ./lines { Problem }
import ./points { Class }

pub const places = 4

// `allowance` is the half points that this player adds to the team's limit.
pub data Player { number: Int, class: Class, allowance: Size = 0 }

// Includes anyone who is in the penalty box. The players are in order of number, so two lineups
// of the same players are equal.
pub type Lineup { pub readonly players: List<Player> = [] }
  // There's no fifth player, and nobody is on court twice.
  claim @players.size <= places
  claim every i in 1..@players.size { @players[i - 1].number < @players[i].number }

pub proof fn same_players_make_one_lineup(a: Lineup, b: Lineup) {
  require every player: Player { a.players.has(player) == b.players.has(player) }
  claim a.players == b.players

  same_members_sorted(a.players, b.players, (one, other) => one.number < other.number)
}

pub fn Lineup.empty() -> Lineup { Lineup {} }

pub fn Lineup.has(self, number: Int) -> Bool { @players.any(player => player.number == number) }

pub spec fn has_number(players: [Player], number: Int) -> Bool {
  any player in players { player.number == number }
}

// These players and one more, in order of number.
pub spec fn with_player(players: [Player], player: Player) -> [Player] {
  players.filter(other => other.number < player.number)
    + [player]
    + players.filter(other => other.number > player.number)
}

pub fn Lineup.add(edit self, player: Player) {
  claim fails == (has_number(old @players, player.number) or (old @players).size == 4)
  claim if succeeds {
    @players == with_player(old @players, player) and @players.size == (old @players).size + 1
  }

  if @has(player.number) { fail already_on_court(player.number) }
  if @players.size == places {
    fail Problem { message: "there's no empty place on court for {player.number}" }
  }

  at = @players.find_where(other => other.number > player.number) else @players.size
  @players.insert(at, player)
}

pub fn Lineup.remove(edit self, number: Int) {
  claim succeeds == has_number(old @players, number)
  claim if succeeds {
    @players == (old @players).filter(player => player.number != number)
      and @players.size == (old @players).size - 1
  }

  at = @players.find_where(player => player.number == number) else fail not_on_court(number)
  _ = @players.remove(at)
}

pub fn not_on_court(number: Int) -> Problem { Problem { message: "{number} isn't on court" } }

pub fn already_on_court(number: Int) -> Problem {
  Problem { message: "{number} is already on court" }
}

// The players' classes added up, in half points.
pub fn Lineup.points(self) -> Size { @players.sum(player => player.class) }

// The most half points that this lineup may have.
pub fn Lineup.allowed(self, limit: Limit) -> Size {
  raised = limit.base + @players.sum(player => player.allowance)
  if limit.cap is some(cap) { min(raised, cap) } else { raised }
}

// The rule, for claims: the classes have to fit under the limit with allowances, and under the cap.
pub spec fn breaks_limit(players: [Player], limit: Limit) -> Bool {
  classes = players.sum(player => player.class)
  classes > limit.base + players.sum(player => player.allowance)
    or (limit.cap is some(cap) and classes > cap)
}

pub fn Lineup.is_over(self, limit: Limit) -> Bool {
  claim result == breaks_limit(@players, limit)

  // An allowance never counts against a team: a lineup under the plain limit is always legal.
  claim if @players.sum(player => player.class) <= limit.base <= (limit.cap else limit.base) {
    not result
  }

  @points() > @allowed(limit)
}

pub fn Lineup.numbers(self) -> List<Int> { @players.map(player => player.number) }

pub fn Lineup.text(self) -> Text { show(@numbers()) }

// A lineup's numbers, with "none" for each empty place.
pub fn show(numbers: [Int]) -> Text {
  var words = numbers.map(number => "{number}")
  words.grow_to(places, "none")
  words.join(" ")
}
