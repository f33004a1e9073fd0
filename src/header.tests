import ./helpers { mistakes_of }

fn header_of(text: Str) -> Header { read(lines.split(text)) }
fn refusal(text: Str) -> Text { mistakes_of(() => header_of(text)) }

test "only the limit has to be given" {
  expect header_of("limit 8") == Header {
    timing: Timing { periods: 4, period_length: 480, overtime_length: 180 },
    penalty_length: 30,
    limit: Limit { base: 16 },
  }
}

test "every setting is read" {
  text = "game Cup  Final\nPeriods 2 10:00\novertime 2:00\npenalty 1:00\ncap 8.5\nlimit 7.5\n"
    + "allowance Junior 0.5 for 2"
  expect header_of(text) == Header {
    title: "Cup Final",
    timing: Timing { periods: 2, period_length: 600, overtime_length: 120 },
    penalty_length: 60,
    limit: Limit { base: 15, cap: 17 },
    allowances: [Allowance { tag: "junior", amount: 1, lowest: 4, highest: 4 }],
  }
}

test "an allowance's tag may be typed with its +" {
  expect header_of("limit 8\nallowance +female 0.5").allowances
    == [Allowance { tag: "female", amount: 1 }]
}

test "an allowance depends on the class, and different tags add up" {
  header = header_of(
    "limit 8\nallowance female 0.5 for 0.5-1.5\nallowance female 1 for 2-3\nallowance veteran 0.5"
  )
  expect header.allowance_for(3, []) == 0
  expect header.allowance_for(each(1, 3), ["female"]) == 1
  expect header.allowance_for(each(4, 6), ["female"]) == 2
  expect header.allowance_for(7, ["female"]) == 0
  expect header.allowance_for(4, ["veteran", "female"]) == 3
  expect header.allowance_for(4, ["veteran", "veteran"]) == 1
}

test "a header that's unclear is refused" {
  expect refusal("game Final") == "0: the header has no line such as 'limit 8.0'"
  expect refusal("limit 8\nlimit 7") == "2: 'limit' was already given on line 1"
  expect refusal("cap 7.5\nlimit 8") == "1: the cap is below the limit"
  expect refusal("periods 0 8:00") == "1: expected a number of periods from 1 to 99, but found '0'"
  expect refusal("periods 4 0:00") == "1: expected a length of time, such as 3:00, but found '0:00'"
  expect refusal("allowance a 1 for 2-1")
    == "1: expected a range of classes, such as 0.5-1.5, but found '2-1'"
  expect refusal("allowance a 1 for 1-2\nallowance a 0.5 for 2-3")
    == "2: 'a' already has an allowance for some of these classes"
}

test "a tag in another case isn't another tag" {
  expect refusal("limit 8\nallowance élite 0.5\nallowance Élite 0.5")
    == "3: 'élite' already has an allowance for some of these classes"
}

test "numbers that are too high are reported with the header's other mistakes" {
  text = "limit 80\ncap 105\novertime 3\nallowance a 5\nallowance b 0.5 for 0.5-15"
  expect refusal(text).lines() == [
    "1: expected a limit of at most 18.0, such as 8.0, but found '80'",
    "2: expected a cap of at most 18.0, such as 9.5, but found '105'",
    "3: expected a length of time, such as 3:00, but found '3'",
    "4: expected an allowance of at most 2.0, such as 0.5, but found '5'",
    "5: expected classes of at most 4.5, such as 0.5-1.5, but found '0.5-15'",
  ]
}
