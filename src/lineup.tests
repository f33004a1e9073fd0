// Takes each player's class and allowance, and numbers the players from 0.
fn lineup_of(values: [(Class, Size)]) -> Lineup {
  var lineup = Lineup.empty()
  for at, (class, allowance) in values { lineup.add(Player { number: at, class, allowance }) }
  lineup
}

test "a lineup exactly on the limit is legal, and half a point more isn't" {
  limit = Limit { base: 16 }
  expect not lineup_of([(7, 0), (6, 0), (2, 0), (1, 0)]).is_over(limit)
  expect lineup_of([(7, 0), (6, 0), (2, 0), (2, 0)]).is_over(limit)
}

test "each player's allowance raises the limit, as far as the cap" {
  lineup = lineup_of([(7, 2), (6, 0), (4, 1), (2, 0)])
  expect not lineup.is_over(Limit { base: 16 })
  expect lineup.is_over(Limit { base: 16, cap: 18 })
  expect lineup.allowed(Limit { base: 16, cap: 20 }) == 19
}

test "the order in which players come on doesn't matter" {
  var lineup = Lineup.empty()
  for number in [11, 2, 7] { lineup.add(Player { number, class: 1 }) }
  expect lineup.text() == "2 7 11 none"
}

test "nobody is on court twice, and there's no fifth player" {
  var lineup = lineup_of([(1, 0), (1, 0), (1, 0), (1, 0)])
  expect lineup.add(Player { number: 3, class: 1 }) fails Problem {
    message: "3 is already on court",
  }

  expect lineup.add(Player { number: 4, class: 1 }) fails Problem {
    message: "there's no empty place on court for 4",
  }

  expect lineup.remove(4) fails Problem { message: "4 isn't on court" }
}
