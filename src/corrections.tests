import ./helpers { mistakes_of, script_to_log }

// Returns a script too, in which each corrected line begins with its number.
fn corrected(script: Str) -> Text {
  log = script_to_log(script)
  typed = lines.split(log)
  apply(typed, read(typed)).map(line => "{line.number} {line.text}").join("; ")
}

fn refusal(script: Str) -> Text { mistakes_of(() => corrected(script)) }

test "a line is fixed, voided or inserted in its place" {
  expect corrected("a; b; c; FIX 2 x  y") == "1 a; 4 x y; 3 c"
  expect corrected("a; b; c; void 2") == "1 a; 3 c"
  expect corrected("a; b; insert after 1 x; insert after 1 y") == "1 a; 3 x; 4 y; 2 b"
}

test "blank lines and comments are counted" {
  expect corrected("# note; ; a; fix 3 x # misread; insert after 1 y") == "5 y; 4 x"
}

test "the last correction of a line wins" {
  expect corrected("a; fix 1 x; fix 1 y") == "3 y"
  expect corrected("a; fix 1 x; void 1") == ""
  expect corrected("a; void 1; fix 1 x") == "3 x"
}

test "voiding a correction undoes it" {
  expect corrected("a; fix 1 x; fix 1 y; void 3") == "2 x"
  expect corrected("a; void 1; void 2") == "1 a"
  expect corrected("a; void 1; void 2; void 3") == ""
  expect corrected("a; insert after 1 x; void 2") == "1 a"
  expect corrected("a; fix 99; void 2") == "1 a"
}

test "an inserted line stays when the line before it is voided" {
  expect corrected("a; b; insert after 1 x; void 1") == "3 x; 2 b"
}

test "a correction that names the wrong line is refused" {
  target = each(0, 2, 3)
  expect refusal("a; void {target}; b")
    == "2: expected the number of an earlier line, but found '{target}'"
  expect refusal("# note; fix 1 x") == "2: line 1 has nothing to correct"
  expect refusal("a; fix 1 x; {each("fix", "insert after")} 2 y")
    == "3: line 2 is a correction, which can only be voided"
}

test "mistyped corrections are all reported, in order" {
  expect refusal("a; fix 1; fix 1 void 1; void 1 x; insert 1 x").lines() == [
    "2: expected the line as it should be, but the line ends",
    "3: expected the line as it should be, but found 'void'",
    "4: expected the end of the line, but found 'x'",
    "5: expected 'after', but found '1'",
  ]
}
