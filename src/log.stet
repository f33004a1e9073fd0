// Reads a whole log, by passing each kind of line to its module.
import ./corrections { Correction }
import ./events { Event }
import ./header { Header }
import ./lines { Line }
import ./roster { Side, Teams }

pub data Log { header: Header, teams: Teams, events: List<Event>, corrections: List<Correction> }

// The goals of each of this team's players who has scored.
pub fn Log.goals_by_number(self, side: Side) -> Map<Int, Int> {
  var goals = Map<Int, Int>()
  for event in @events {
    if event.action is :goal(by, some(scorer)) and by == side { goals.increment(scorer.number) }
  }

  goals
}

// Each stage needs the ones before it, so only the mistakes of the first that fails are reported.
pub fn read(input: [u8]) -> Log {
  // Each event line of the corrected log is one event, in the same order.
  claim if succeeds {
    result.corrections == corrections.read(lines.split(input))
      and result.events.map(event => event.line)
        == corrections.apply(lines.split(input), result.corrections)
          .filter(events.is_event)
          .map(line => line.number)
  }

  // The limit and the rosters come from the corrected lines too.
  claim if succeeds {
    spec mended = corrections.apply(lines.split(input), result.corrections)
    result.header == header.read(mended.filter(is_header))
      and result.teams == roster.read(mended.filter(is_roster), result.header)
  }

  // No line is passed over, so a mistyped event can't go missing.
  claim if succeeds {
    every line in corrections.apply(lines.split(input), result.corrections) {
      is_header(line) or is_roster(line) or events.is_event(line)
    }
  }

  typed = lines.split(input)
  in_effect = corrections.read(typed)
  corrected = corrections.apply(typed, in_effect)
  refuse_unknown(corrected)
  rules = header.read(corrected.filter(is_header))
  teams = roster.read(corrected.filter(is_roster), rules)
  Log {
    header: rules,
    teams,
    events: events.read(corrected.filter(events.is_event), rules, teams),
    corrections: in_effect,
  }
}

fn is_header(line: Line) -> Bool { header.keywords.has(line.keyword()) }
fn is_roster(line: Line) -> Bool { roster.keywords.has(line.keyword()) }

fn refuse_unknown(corrected: [Line]) {
  claim succeeds
    == every line in corrected { is_header(line) or is_roster(line) or events.is_event(line) }

  unknown =
    corrected.filter(line => not (is_header(line) or is_roster(line) or events.is_event(line)))
  lines.read_each(unknown, (_, edit words) => {
    fail words.unexpected("a period such as P1, or a keyword such as player")
  })
}
