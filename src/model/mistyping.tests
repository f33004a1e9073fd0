// Ways to type a log carelessly that mustn't change the game that it describes.
import random

// Types the log with wrong, extra and missing lines, and corrects each of them sooner or later.
pub fn typed_badly(log: [Text], edit rng: random.Rng) -> List<Text> {
  var typed: List<Text> = ["# a game"], owed = List<Text>(), last_line = 1
  for line in log {
    wrong = if rng.below(2) == 0 { "oops" } else { copy log[rng.below(log.size)] }
    slip = rng.below(10)
    if slip == 0 {
      owed.push("insert after {last_line} {line}")
      continue
    }

    if slip == 1 {
      typed.push(wrong)
      owed.push("void {typed.size}")
    }

    typed.push(if slip == 2 or slip == 3 { wrong } else { line })
    last_line = typed.size
    if slip == 3 { typed.push("fix {last_line} still wrong") }
    if slip == 2 or slip == 3 { owed.push("fix {last_line} {line}") }
    if slip == 4 {
      typed.push(if rng.below(2) == 0 { "void {last_line}" } else { "fix {last_line} {wrong}" })
      owed.push("void {typed.size}")
    }

    if rng.below(5) == 0 { typed.append(replace(edit owed, [])) }
  }

  typed + owed
}

// Types any run of spaces and tabs between a line's words, and perhaps around them.
pub fn respaced(line: Str, edit rng: random.Rng) -> Text {
  gaps = [" ", "\t", "  ", "\t\t", " \t "]
  var typed = ""
  for word in line.words() { typed += gaps[rng.below(gaps.size)] + word }
  if rng.below(2) == 0 { copy typed.trim() } else { typed + gaps[rng.below(gaps.size)] }
}
