// Applies the fix, void and insert lines. They work on text, before anything else is read, so they
// can mend any line, even one that makes no sense as it was typed.
import ./lines { Line, Problem, Words }

const keywords: List<Text> = ["fix", "void", "insert"]

pub type Change = fix(Text) | void | insert(Text)

// `line` is where the correction was typed, and `target` is the earlier line that it names.
// `was` has that line's words as they were typed, with one space between them.
pub data Correction { line: Int, target: Int, was: Text, change: Change }

fn is_correction(line: Line) -> Bool { keywords.has(line.keyword()) }

// What this line says by itself, if it's a correction. Only claims use this.
fn correction_on(line: Line, typed: [Line]) -> Correction? {
  if not is_correction(line) { return none }
  var words = Words.new(line.text)
  read_correction(line.number, edit words, typed[..line.number - 1]) catch _ { return none }
}

// A later correction in effect voids this one, or wins the line that this one fixes or voids.
spec fn is_overruled(correction: Correction, in_effect: [Correction]) -> Bool {
  any later in in_effect {
    later.line > correction.line
      and (replaces(later, correction.line)
        or (replaces(later, correction.target) and correction.change is not :insert(_)))
  }
}

// Returns the corrections that are in effect, in the order they were typed. Of the fixes and voids
// for one line, that's the last which hasn't been voided itself.
pub fn read(typed: [Line]) -> List<Correction> {
  proved require lines.are_numbered(typed)
  claim if succeeds { never_clash(result) }
  claim if succeeds {
    every at in 1..result.size { result[at - 1].line < result[at].line }
  }

  // Each of them was typed, and each that was typed is in effect unless it's overruled.
  claim if succeeds {
    every correction in result {
      1 <= correction.target < correction.line <= typed.size
        and correction_on(typed[correction.line - 1], typed) == correction
    }
  }

  claim if succeeds {
    every line in typed {
      if correction_on(line, typed) returns some(correction) {
        result.has(correction) == not is_overruled(correction, result)
      }
    }
  }

  // A correction can only name an earlier line. So going backward, a void is met before what it
  // strikes out, and the first fix or void that's met for a line is the one that wins.
  var in_effect = List<Correction>()
  var voided = Set<Int>()   // the lines that a void in effect strikes out
  var decided = Set<Int>()  // the lines whose last fix or void has been found
  spec order = typed.filter(is_correction).reversed()
  spec var done = 0
  lines.read_each(typed.filter(is_correction).reversed(), (number, edit words) => {
    invariant 0 <= done <= order.size
    invariant every later in 0..in_effect.size {
      every earlier in 0..later { in_effect[earlier].line > in_effect[later].line }
    }

    invariant every correction in in_effect {
      every left in done..order.size { order[left].number < correction.line }
    }

    invariant every target: Int {
      decided.has(target) == any correction in in_effect { replaces(correction, target) }
    }

    // A correction can't be fixed, so only a void can have decided it.
    invariant every line in typed {
      if is_correction(line) { voided.has(line.number) == decided.has(line.number) }
    }

    invariant never_clash(in_effect)
    invariant every correction in in_effect {
      1 <= correction.target < correction.line <= typed.size
        and correction_on(typed[correction.line - 1], typed) == correction
    }

    invariant every line in order[..done] {
      if correction_on(line, typed) returns some(correction) {
        in_effect.has(correction) == not is_overruled(correction, in_effect)
      }
    }

    spec done += 1

    // A void is the only way to mend a correction, so one that's voided may be malformed.
    if voided.has(number) {
      words.ignore_rest()
      return
    }

    correction = read_correction(number, edit words, typed[..number - 1])
    if correction.change is not :insert(_) {
      if decided.has(correction.target) { return }
      decided.add(correction.target)
    }

    if correction.change is :void { voided.add(correction.target) }
    in_effect.push(correction)
  })

  prove done == order.size
  prove every line in typed { not is_correction(line) or order.has(line) }
  prove every correction: Correction {
    is_overruled(correction, in_effect.reversed()) == is_overruled(correction, in_effect)
  }

  in_effect.reversed()
}

fn read_correction(line: Int, edit words: Words, earlier: [Line]) -> Correction {
  claim if succeeds { result.line == line and 1 <= result.target <= earlier.size }
  claim if succeeds and is_correction(earlier[result.target - 1]) { result.change is :void }

  keyword = words.word("a keyword").lower_ascii()
  if keyword == "insert" { words.keyword("after") }
  target = words.value("the number of an earlier line", word => {
    number = try word.parse_digits(10)
    if 1 <= number <= earlier.size { number } else { none }
  })

  // Either of these most likely means that the scorer miscounted.
  named = earlier[target - 1]
  if keyword != "insert" and named.text.is_empty() {
    fail Problem { message: "line {target} has nothing to correct" }
  }

  if keyword != "void" and is_correction(named) {
    fail Problem { message: "line {target} is a correction, which can only be voided" }
  }

  change: Change = match keyword {
    "fix" => :fix(read_new_line(edit words))
    "insert" => :insert(read_new_line(edit words))
    else => :void
  }

  Correction { line, target, was: lines.single_spaced(named.text), change }
}

fn read_new_line(edit words: Words) -> Text {
  if words.is_done() or keywords.has(words.peek().lower_ascii()) {
    fail words.unexpected("the line as it should be")
  }

  words.phrase()
}

spec fn replaces(correction: Correction, number: Int) -> Bool {
  correction.target == number and correction.change is not :insert(_)
}

// No line has more than one fix or void.
pub spec fn never_clash(corrections: [Correction]) -> Bool {
  every later, correction in corrections {
    every earlier in 0..later {
      correction.change is :insert(_) or not replaces(corrections[earlier], correction.target)
    }
  }
}

spec fn added_by(correction: Correction) -> [Line] {
  match correction.change {
    :fix(text) | :insert(text) => [Line { number: correction.line, text }]
    :void => []
  }
}

spec fn in_place_of(line: Line, corrections: [Correction]) -> [Line] {
  if corrections.first_where(correction => replaces(correction, line.number)) is some(found) {
    return added_by(found)
  }

  if line.text.size == 0 or is_correction(line) { [] } else { [line] }
}

spec fn inserted_after(number: Int, corrections: [Correction]) -> [Line] {
  corrections.flat_map(
    correction => if correction.target == number and correction.change is :insert(_) {
      added_by(correction)
    } else {
      []
    }
  )
}

// Returns the log as it should have been typed, with no blank lines. A line that comes from a
// correction has the correction's number, since that's where a mistake in it would be.
pub fn apply(typed: [Line], corrections: [Correction]) -> List<Line> {
  proved require never_clash(corrections)

  // Each line is kept, fixed or voided where it stands, and its inserted lines follow it.
  claim result == typed.flat_map(
    line => in_place_of(line, corrections) + inserted_after(line.number, corrections)
  )

  var voided = Set<Int>(), fixed = Map<Int, Line>(), inserted = Map<Int, List<Line>>()
  for at, correction in corrections {
    invariant every number: Int {
      (inserted.get(number) else []) == inserted_after(number, corrections[..at])
    }

    invariant every number: Int {
      (fixed.has(number) or voided.has(number))
        == any done in corrections[..at] { replaces(done, number) }
    }

    invariant every done in corrections[..at] {
      done.change is :insert(_)
        or added_by(done) == if fixed.get(done.target) is some(fix) { [fix] } else { [] }
    }

    match correction.change {
      :fix(text) => fixed[correction.target] = Line { number: correction.line, text }
      :void => _ = voided.add(correction.target)
      :insert(text) =>
        inserted.get_or_insert(correction.target, []).push(Line { number: correction.line, text })
    }
  }

  var corrected = List<Line>()
  for at, line in typed {
    invariant corrected == typed[..at].flat_map(
      done => in_place_of(done, corrections) + inserted_after(done.number, corrections)
    )

    if fixed.get(line.number) is some(fix) {
      corrected.push(fix)
    } else if not (line.text.is_empty() or is_correction(line) or voided.has(line.number)) {
      corrected.push(line)
    }

    if inserted.get(line.number) is some(added) { corrected.extend(added) }
  }

  corrected
}
