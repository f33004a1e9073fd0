// Helpers for the tests of several modules.
import ./lines { Mistakes }

// Each mistake that `attempt` fails with, as "3: message", one to a line.
pub fn mistakes_of<T>(attempt: fn() -> T fails Mistakes) -> Text {
  _ = attempt() catch mistakes {
    return mistakes.all.map(mistake => "{mistake.line else 0}: {mistake.message}").join("\n")
  }

  "no mistakes"
}

// A script has "; " between its lines, so that a short log fits on one line of a test.
pub fn script_to_log(script: Str) -> Text { script.replace("; ", "\n") }

// Some editors start a new line at each of these, and others don't.
pub const disputed_breaks: List<Text> = ["\r", "\u{b}", "\u{c}", "\u{85}", "\u{2028}", "\u{2029}"]

// The text's lines, each with one space between its words.
pub fn squeezed_rows(text: Str) -> List<Text> {
  text.lines().map(row => row.words().list().join(" "))
}

pub data Section { title: Text, body: Text }

// The parts of a record or a report that have a title. No body ends with a line break.
pub fn sections_of(output: Str) -> List<Section> {
  output.trim_suffix("\n").split_text("\n\n").filter_map(part => {
    (heading, body) = part.cut('\n')
    title = try (try heading.strip_prefix("== ")).strip_suffix(" ==")
    Section { title, body: body else "" }
  })
}

// The body of the section that has just this title.
pub fn section_of(output: Str, title: Str) -> Text {
  sections_of(output).first_where(section => section.title == title)?.body else "no such section"
}

// The first 20 lines of a log. In both teams, 1 to 4 start and are exactly on the limit.
pub const opening = """
  limit 8.0
  allowance female 0.5
  team A Aces
  player A 1 3.5
  player A 2 2.5
  player A 3 1.5
  player A 4 0.5
  player A 5 3.0
  player A 6 1.0
  player A 7 1.0 +female
  start A 1 2 3 4
  team B Bears
  player B 1 2.0
  player B 2 2.0
  player B 3 2.0
  player B 4 2.0
  player B 5 2.5
  player B 6 1.5
  start B 1 2 3 4
  # The events begin on line 21.

  """
