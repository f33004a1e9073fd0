// The clock-stamped lines, as they're typed. Whether they could have happened is up to game.stet.
import ./clock { Stamp, Timing }
import ./header { Header }
import ./lines { Line, Problem, Words }
import ./lineup { Player }
import ./penalty_box { Penalty }
import ./roll_call { RollCall }
import ./roster { Side, Team, Teams }

pub data Event { line: Int, stamp: Stamp, action: Action }

pub type Action =
  | goal(side: Side, scorer: Player?)
  | sub(side: Side, Substitution)
  | lineup(side: Side, RollCall)
  | penalty(side: Side, Penalty)
  | release(side: Side, player: Player)
  | end

// In both lists, none is an empty place.
pub data Substitution { off: List<Player?>, on: List<Player?> } where off.size == on.size

// Whether the line begins with something like a period, even one that this game doesn't have.
pub fn is_event(line: Line) -> Bool {
  keyword = line.keyword()
  digits = keyword.strip_prefix("p") else keyword.strip_prefix("ot") else return false
  digits.parse_digits(10) is not none
}

pub fn read(event_lines: [Line], header: Header, teams: Teams) -> List<Event> {
  claim if succeeds {
    result.map(event => event.line) == event_lines.map(line => line.number)
  }

  claim if succeeds {
    every event in result {
      event.stamp.clock <= header.timing.length_of(event.stamp.period)
    }
  }

  var events = List<Event>()
  lines.read_each(event_lines, (line, edit words) => {
    stamp = read_stamp(edit words, header.timing)
    events.push(Event { line, stamp, action: read_action(edit words, header, teams) })
  })

  events
}

fn read_stamp(edit words: Words, timing: Timing) -> Stamp {
  period = words.value(
    "a period, P1 to P{timing.periods} or OT1 to OT99",
    word => timing.parse_period(word),
  )
  left = words.value("the clock, such as 7:42", clock.parse)
  if left > timing.length_of(period) {
    length = clock.show(timing.length_of(period))
    fail Problem { message: "the clock only starts at {length} in {timing.period_name(period)}" }
  }

  Stamp { period, clock: left }
}

fn read_action(edit words: Words, header: Header, teams: Teams) -> Action {
  if words.accept("goal") {
    side = teams.read_side(edit words)
    :goal(side, if words.is_done() { none } else { teams.on(side).read_player(edit words) })
  } else if words.accept("sub") {
    side = teams.read_side(edit words)
    :sub(side, read_substitution(edit words, teams.on(side)))
  } else if words.accept("lineup") {
    side = teams.read_side(edit words)
    :lineup(side, roll_call.read_lineup(edit words, teams.on(side)))
  } else if words.accept("penalty") {
    side = teams.read_side(edit words)
    :penalty(side, read_penalty(edit words, teams.on(side), header.penalty_length))
  } else if words.accept("release") {
    side = teams.read_side(edit words)
    :release(side, teams.on(side).read_player(edit words))
  } else if words.accept("end") {
    :end
  } else {
    fail words.unexpected("goal, sub, lineup, penalty, release or end")
  }
}

fn read_substitution(edit words: Words, team: Team) -> Substitution {
  var off = List<Player?>(), on = List<Player?>()
  words.keyword("off")
  off.push(team.read_place(edit words))
  while not words.accept("on") {
    if words.is_done() { fail words.unexpected("'on'") }
    off.push(team.read_place(edit words))
  }

  while not words.is_done() { on.push(team.read_place(edit words)) }
  if off.size != on.size {
    fail Problem {
      message: "that's {off.size} off and {on.size} on: write 'none' for an empty place",
    }
  }

  Substitution { off, on }
}

fn read_penalty(edit words: Words, team: Team, usual_length: clock.Length) -> Penalty {
  number = team.read_player(edit words).number
  has_length = not (words.is_done() or words.peek().equals_no_case_ascii("full"))
  seconds = if has_length { words.length() } else { usual_length }
  Penalty { number, seconds, is_full: words.accept("full") }
}
