// Reads a whole log, by passing each kind of line to its module.
import ./events { Event }
import ./header { Header }
import ./lines { Line }
import ./roster { Teams }

pub data Log { header: Header, teams: Teams, events: List<Event> }

// Each stage needs the ones before it, so only the mistakes of the first that fails are reported.
pub fn read(input: [u8]) -> Log {
  typed = lines.split(input).filter(line => not line.text.is_empty())
  refuse_unknown(typed)
  rules = header.read(typed.filter(is_header))
  teams = roster.read(typed.filter(is_roster), rules)
  Log { header: rules, teams, events: events.read(typed.filter(events.is_event), rules, teams) }
}

fn is_header(line: Line) -> Bool { header.keywords.has(line.keyword()) }
fn is_roster(line: Line) -> Bool { roster.keywords.has(line.keyword()) }

fn refuse_unknown(typed: [Line]) {
  unknown = typed.filter(line => not (is_header(line) or is_roster(line) or events.is_event(line)))
  lines.read_each(unknown, (_, edit words) => {
    fail words.unexpected("a period such as P1, or a keyword such as player")
  })
}
