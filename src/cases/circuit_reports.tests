// A circuit's report, in the order of its sections: standings, games, breaches and notices.
import server/scenarios { run_command, write_file }
import ../main { expect_circuit, prints, with_tool }
import ./logs { day1, day2 }
import ./rosters { elks, even_team, foxes, hawk_starters, hawks, owls, with_first_names }

with scenarios

const brief_hawks = with_first_names(hawk_starters)
const brief_owls = with_first_names(owls)

test "a circuit adds up a team's games, with its code in either case" {
  expect_circuit([("day1.txt", day1), ("day2.txt", day2)], prints("two_days.report.txt"))
}

test "level teams are ranked by the game between them" {
  a = "limit 8.0\n"
    + hawks
    + elks
    + "P1 7:50 goal HAW\nP1 7:40 goal HAW\nP1 7:30 goal HAW\nP1 7:20 goal HAW\n"
    + "P1 7:10 goal HAW\nP4 0:00 end\n"
  b = "limit 8.0\n"
    + owls
    + hawks
    + "P1 7:50 goal OWL\nP1 7:40 goal OWL\nP2 7:50 goal HAW\nP4 0:00 end\n"
  c = "limit 8.0\n"
    + hawks
    + foxes
    + "P1 7:50 goal HAW\nP1 7:40 goal HAW\nP1 7:30 goal HAW\nP4 0:00 end\n"
  d = "limit 8.0\n" + foxes + owls + "P1 7:50 goal FOX\nP4 0:00 end\n"
  e = "limit 8.0\n" + owls + elks + "P1 7:50 goal OWL\nP4 0:00 end\n"
  f = "limit 8.0\n"
    + foxes
    + elks
    + "P1 7:50 goal FOX\nP2 7:50 goal ELK\nP2 7:40 goal ELK\nP4 0:00 end\n"
  expect_circuit(
    [("a.txt", a), ("b.txt", b), ("c.txt", c), ("d.txt", d), ("e.txt", e), ("f.txt", f)],
    prints("round_robin.report.txt"),
  )
}

test "three level teams are ranked by goal difference among them, with one log piped in" {
  ab = "limit 8.0\n"
    + even_team("A")
    + even_team("B")
    + "P1 7:50 goal A 1\nP1 7:49 goal A 1\nP1 7:48 goal A 1\nP4 0:00 end\n"
  bc = "limit 8.0\n"
    + even_team("B")
    + even_team("C")
    + "P1 7:50 goal B 1\nP1 7:49 goal B 1\nP4 0:00 end\n"
  ca = "limit 8.0\n"
    + even_team("C")
    + even_team("A")
    + "P1 7:50 goal C 1\nP1 7:49 goal C 1\nP1 7:48 goal C 1\nP1 7:47 goal C 1\nP1 7:46 goal C 1\n"
    + "P2 7:50 goal A 2\nP2 7:49 goal A 2\nP2 7:48 goal A 2\nP2 7:47 goal A 2\nP4 0:00 end\n"
  with_tool(() => {
    write_file("ab.txt", ab)
    write_file("ca.txt", ca)
    expect run_command("--circuit ab.txt - ca.txt", input: bc) == prints("three_level.report.txt")
  })
}

test "a called-off game doesn't count, but one with a second or a goal does" {
  absent = even_team("ELK Ridge Elks", ["1 Bo", "2 Cy", "3 Di", "4 Ed"])
  off = "limit 8.0\n" + brief_hawks + absent + "P1 8:00 end\n"
  goal = "limit 8\n" + brief_hawks + brief_owls + "P1 8:00 goal OWL\nP1 8:00 end\n"
  second = "limit 8.5\n" + brief_hawks + brief_owls + "P1 7:59 end\nfix 1 limit 8.0\n"
  expect_circuit(
    [("off.txt", off), ("goal.txt", goal), ("second.txt", second)],
    prints("called_off.report.txt"),
  )
}

test "a game is OVER for a lineup that's on court and hasn't played yet" {
  now = "limit 8.0\n" + owls + elks + "P1 7:40 goal ELK 5\nP1 7:40 sub OWL off 6 on 14\n"
  expect_circuit([("now.txt", now)], prints("on_court.report.txt", exit_code: 1))
}

test "a circuit lists every breach, even in an unfinished game, which doesn't count" {
  a = "limit 8.0\n"
    + hawks
    + owls
    + "P1 6:20 sub OWL off 6 on 14\nP1 5:05 goal OWL 14\nP1 4:45 sub OWL off 14 on 6\n"
    + "P3 2:00 end\n"
  b = "limit 8.0\n" + owls + foxes + "P1 7:00 sub OWL off 3 on 14\nP1 6:30 goal FOX 4\n"
  c = "periods 2 4:00\nlimit 8.5\n"
    + owls
    + hawks
    + "P1 4:00 sub OWL off 6 on 14\nP1 3:00 goal HAW 7\nP2 4:00 sub HAW off 11 on none\n"
    + "P2 0:00 end\n"
  expect_circuit(
    [("a.txt", a), ("b.txt", b), ("c.txt", c)],
    prints("breaches.report.txt", exit_code: 1),
  )
}

test "a circuit says that one log has another limit" {
  sun = "limit 8.5\n"
    + brief_hawks
    + brief_owls
    + "P2 8:00 sub OWL off 6 on 14\nP2 5:00 goal OWL 14\nP4 0:00 end\n"
  sat = "limit 8\n"
    + brief_hawks.replace("Kofi", "Kofi Mensah")
    + brief_owls
    + "P1 7:31 goal HAW 7\nP4 0:00 end\n"
  expect_circuit([("sun.txt", sun), ("sat.txt", sat)], prints("two_limits.report.txt"))
}

test "a circuit says that one log has no cap, even if it's unfinished" {
  a = "limit 8.0\ncap 9.5\n" + brief_hawks + brief_owls + "P1 7:31 goal HAW 7\nP4 0:00 end\n"
  b = "limit 8.0\ncap 9.5\n" + brief_owls + brief_hawks + "P1 6:00 goal HAW 4\nP4 0:00 end\n"
  c = "limit 8.0\n" + brief_hawks + brief_owls + "P1 7:00 goal OWL 8\n"
  expect_circuit([("a.txt", a), ("b.txt", b), ("c.txt", c)], prints("missing_cap.report.txt"))
}

test "roster differences are only a notice" {
  sat = "limit 8.0\nallowance female 0.5\n"
    + hawks.replace(" Tom Reid", "")
    + owls.replace("Mori", "Mori +female")
    + "P1 7:50 goal HAW\nP2 7:50 goal OWL\nP4 0:00 end\n"
  sun = "limit 8.0\n"
    + owls.replace("Ian Ruiz", "Ivo Rossi")
    + hawks.replace("11 2.5", "11 2.0")
    + "P1 7:50 goal OWL\nP1 7:40 goal OWL\nP2 7:50 goal HAW\nP2 7:40 goal HAW\nP4 0:00 end\n"
  expect_circuit([("sat.txt", sat), ("sun.txt", sun)], prints("differences.report.txt"))
}
