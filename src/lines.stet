// The log's lines, their words, and the mistakes that are found in them.
import ./clock
import ./points

// A line without its comment. `number` is where it was typed, counting from 1.
pub data Line { number: Int, text: Str }

// What's wrong with the line that's being read.
pub data Problem { message: Text }

// `line` is none if the mistake is that a line is missing.
pub data Mistake { line: Int?, message: Text }

// The reasons why a log is refused.
pub data Mistakes { all: List<Mistake> }

pub fn missing(message: Str) -> Mistakes { Mistakes { all: [Mistake { line: none, message }] } }

pub fn mistake_at(line: Int, message: Str) -> Mistakes {
  Mistakes { all: [Mistake { line, message }] }
}

pub spec fn are_numbered(lines: [Line]) -> Bool {
  every at, line in lines { line.number == at + 1 }
}

// Returns every line, even the blank ones, so that line n is at index n - 1.
pub fn split(log: [u8]) -> List<Line> {
  claim if succeeds { are_numbered(result) }

  var lines = List<Line>()
  for bytes in (log.strip_prefix("\u{feff}") else log).split('\n') {
    number = lines.size + 1
    text = bytes.utf8() else fail mistake_at(number, "the line isn't UTF-8 text")

    // One CR here is part of a CR LF, or ends the log.
    if has_line_break(text.trim_suffix("\r")) {
      fail mistake_at(number, "there's a line break inside this line: only LF or CR LF can end one")
    }

    lines.push(Line { number, text: without_comment(text.trim()) })
  }

  lines
}

// Editors disagree on whether such a break starts a new line, and corrections go by line numbers.
// So it can't be taken as a line's end or be ignored, even if nothing follows it.
fn has_line_break(text: Str) -> Bool {
  text.chars.any(c => c is '\r' | '\u{b}' | '\u{c}' | '\u{85}' | '\u{2028}' | '\u{2029}')
}

// Later in a line, a # has to stand alone to begin a comment, so that "Match #3" can be a title.
fn without_comment(text: Str) -> Str {
  if text.starts_with("#") { return "" }
  for at, byte in text.bytes {
    if byte == '#' and text[at - 1].is_space() and (text.get(at + 1) else ' ').is_space() {
      return text[..at].trim_end()
    }
  }

  text
}

pub fn single_spaced(text: Str) -> Text { text.words().list().join(" ") }

// The line's first word, in lower case.
pub fn Line.keyword(self) -> Text { (@text.words().first() else "").lower_ascii() }

// Calls `read` with each line's number and words, all of which it has to use. It goes on after a
// problem, so that the scorer hears of them all at once.
pub fn read_each(lines: [Line], read: fn(Int, edit Words) fails Problem) {
  var mistakes = List<Mistake>()
  for line in lines {
    var words = Words.new(line.text)
    {
      read(line.number, edit words)
      words.finish()
    } catch problem {
      mistakes.push(Mistake { line: line.number, message: problem.message })
    }
  }

  if not mistakes.is_empty() {
    fail Mistakes { all: mistakes.sorted_by(mistake => mistake.line else 0) }
  }
}

// The part of a line that hasn't been read yet.
pub type Words { pub readonly rest: Str }

pub fn Words.new(text: Str) -> Words { Words { rest: text.trim() } }

// The next word, or "" at the end of the line.
pub fn Words.peek(self) -> Str { @rest.words().first() else "" }

pub fn Words.is_done(self) -> Bool { @rest.is_empty() }

pub fn Words.skip(edit self) { @rest = @rest[@peek().size..].trim_start() }

// Skips the next word if it's this keyword, in either case.
pub fn Words.accept(edit self, keyword: Str) -> Bool {
  is_there = @peek().equals_no_case_ascii(keyword)
  if is_there { @skip() }
  is_there
}

pub fn Words.keyword(edit self, keyword: Str) {
  if not @accept(keyword) { fail @unexpected("'{keyword}'") }
}

pub fn Words.unexpected(self, wanted: Str) -> Problem {
  found = if @is_done() { "the line ends" } else { "found '{@peek()}'" }
  Problem { message: "expected {wanted}, but {found}" }
}

// Reads the next word with `parse`. `wanted` describes it, in case it's missing or malformed.
pub fn Words.value<T>(edit self, wanted: Str, parse: fn(Str) -> T?) -> T {
  if @is_done() { fail @unexpected(wanted) }
  value = parse(@peek()) else fail @unexpected(wanted)
  @skip()
  value
}

pub fn Words.word(edit self, wanted: Str) -> Text { @value<Text>(wanted, word => copy word) }

// Reads whole or half points. `bounded` is none for too many, and `wanted` gives that bound.
pub fn Words.points<T>(edit self, wanted: Str, bounded: fn(Int) -> T?) -> T {
  half_points = points.parse(@peek()) else fail @unexpected("whole or half points, such as 2.5")
  @value(wanted, _ => bounded(half_points))
}

pub fn Words.length(edit self) -> clock.Length {
  @value("a length of time, such as 3:00", word => clock.Length.of(try clock.parse(word)))
}

// Reads the rest of the line, with one space between words.
pub fn Words.phrase(edit self) -> Text {
  phrase = single_spaced(@rest)
  @rest = ""
  phrase
}

// Passes over the rest of the line, so that nothing in it is a mistake.
pub fn Words.ignore_rest(edit self) { @rest = "" }

pub fn Words.finish(self) {
  if not @is_done() { fail @unexpected("the end of the line") }
}
