// Applies the fix, void and insert lines. They work on text, before anything else is read, so they
// can mend any line, even one that makes no sense as it was typed.
import ./lines { Line, Problem, Words }

const keywords: List<Text> = ["fix", "void", "insert"]

pub type Change = fix(Text) | void | insert(Text)

// `line` is where the correction was typed, and `target` is the earlier line that it names, which
// was typed as `was`.
pub data Correction { line: Int, target: Int, was: Text, change: Change }

fn is_correction(line: Line) -> Bool { keywords.has(line.keyword()) }

// Returns the corrections that are in effect, in the order they were typed. Of the fixes and voids
// for one line, that's the last which hasn't been voided itself.
pub fn read(typed: [Line]) -> List<Correction> {
  // A correction can only name an earlier line, so going backward settles each before it's reached.
  var in_effect = List<Correction>(), settled = Set<Int>()
  lines.read_each(typed.filter(is_correction).reversed(), (number, edit words) => {
    if settled.has(number) {
      _ = words.phrase()
      return
    }

    correction = read_correction(number, edit words, typed[..number - 1])
    if correction.change is :insert(_) or settled.add(correction.target) {
      in_effect.push(correction)
    }
  })

  in_effect.reversed()
}

fn read_correction(line: Int, edit words: Words, earlier: [Line]) -> Correction {
  keyword = words.word("a keyword").lower_ascii()
  if keyword == "insert" { words.keyword("after") }
  target = words.value("the number of an earlier line", word => {
    number = try word.parse_digits(10)
    if 1 <= number <= earlier.size { number } else { none }
  })

  // Either of these most likely means that the scorer miscounted.
  named = earlier[target - 1]
  if keyword != "insert" and named.text.is_empty() {
    fail Problem { message: "line {target} has nothing to correct" }
  }

  if keyword != "void" and is_correction(named) {
    fail Problem { message: "line {target} is a correction, which can only be voided" }
  }

  change: Change = match keyword {
    "fix" => :fix(read_new_line(edit words))
    "insert" => :insert(read_new_line(edit words))
    else => :void
  }

  Correction { line, target, was: named.text, change }
}

fn read_new_line(edit words: Words) -> Text {
  if words.is_done() or keywords.has(words.peek().lower_ascii()) {
    fail words.unexpected("the line as it should be")
  }

  words.phrase()
}

spec fn replaces(correction: Correction, number: Int) -> Bool {
  correction.target == number and correction.change is not :insert(_)
}

// No line has more than one fix or void.
pub spec fn never_clash(corrections: [Correction]) -> Bool {
  every later, correction in corrections {
    every earlier in 0..later {
      correction.change is :insert(_) or not replaces(corrections[earlier], correction.target)
    }
  }
}

spec fn added_by(correction: Correction) -> [Line] {
  match correction.change {
    :fix(text) | :insert(text) => [Line { number: correction.line, text }]
    :void => []
  }
}

spec fn in_place_of(line: Line, corrections: [Correction]) -> [Line] {
  if corrections.first_where(correction => replaces(correction, line.number)) is some(found) {
    return added_by(found)
  }

  if line.text.size == 0 or is_correction(line) { [] } else { [line] }
}

spec fn inserted_after(number: Int, corrections: [Correction]) -> [Line] {
  corrections.flat_map(
    correction => if correction.target == number and correction.change is :insert(_) {
      added_by(correction)
    } else {
      []
    }
  )
}

// Returns the log as it should have been typed, with no blank lines. A line that comes from a
// correction has the correction's number, since that's where a mistake in it would be.
pub fn apply(typed: [Line], corrections: [Correction]) -> List<Line> {
  // Each line is kept, fixed or voided where it stands, and is followed by what's inserted after
  // it.
  claim if never_clash(corrections) {
    result == typed.flat_map(
      line => in_place_of(line, corrections) + inserted_after(line.number, corrections)
    )
  }

  var voided = Set<Int>(), fixed = Map<Int, Line>(), inserted = Map<Int, List<Line>>()
  for at, correction in corrections {
    invariant every number: Int {
      (inserted.get(number) else []) == inserted_after(number, corrections[..at])
    }

    invariant every number: Int {
      (fixed.has(number) or voided.has(number))
        == any done in corrections[..at] { replaces(done, number) }
    }

    invariant if never_clash(corrections) {
      every done in corrections[..at] {
        done.change is :insert(_)
          or added_by(done) == if fixed.get(done.target) is some(fix) { [fix] } else { [] }
      }
    }

    match correction.change {
      :fix(text) => fixed[correction.target] = Line { number: correction.line, text }
      :void => _ = voided.add(correction.target)
      :insert(text) =>
        inserted.get_or_insert(correction.target, []).push(Line { number: correction.line, text })
    }
  }

  var corrected = List<Line>()
  for at, line in typed {
    invariant if never_clash(corrections) {
      corrected == typed[..at].flat_map(
        done => in_place_of(done, corrections) + inserted_after(done.number, corrections)
      )
    }

    if fixed.get(line.number) is some(fix) {
      corrected.push(fix)
    } else if not (line.text.is_empty() or is_correction(line) or voided.has(line.number)) {
      corrected.push(line)
    }

    if inserted.get(line.number) is some(added) { corrected.extend(added) }
  }

  corrected
}
