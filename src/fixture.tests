import ./helpers { opening }

fn are_one_game(a: Str, b: Str) -> Bool { not repeats([read("a", a), read("b", b)]).is_empty() }

const one_goal = opening + "P1 5:00 goal A 1\n"

test "logs that give the same record are one game, however they were typed" {
  other = each(
    one_goal + "# a copy",
    one_goal.replace("\n", "\r\n"),
    opening + "p1 05:00 GOAL a 01",
    opening + "P1 5:00 goal B 1\nfix 21 P1 5:00 goal A 1",
  )
  expect are_one_game(one_goal, other)
}

test "any other difference in the record makes another game" {
  other = each(
    one_goal + "game Replay",
    one_goal + "P1 5:00 end",
    one_goal + "fix 21 P1 5:00 goal A 2",
    one_goal.replace("B 6 1.5", "B 6 1.0"),
    one_goal.replace("team A Aces", "") + "team A Aces",
  )
  expect not are_one_game(one_goal, other)
}

test "a title can't pass for the list of corrections" {
  titled = one_goal + "game == Corrections ==\n"
  expect not are_one_game(titled, titled + "P1 4:00 goal B")
}
