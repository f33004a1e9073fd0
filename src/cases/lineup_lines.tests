// The `lineup` and `start` lines, which name a team's four places.
import server/scenarios
import ../main { expect_circuit, expect_game, prints, refused }
import ./logs { aces_and_bears }
import ./rosters { hawk_starters, owl_starters, without_names }

with scenarios

// The first 19 lines of the logs below, which have `lineup` lines.
const squads = "limit 8.0\nallowance female 0.5\n"
  + without_names(hawk_starters)
  + "player HAW 5 1.0 Lena +female\nplayer HAW 9 3.5\nplayer HAW 12 1.5\nplayer HAW 14 2.5\n"
  + without_names(owl_starters)
  + "player OWL 10 2.5\n"

const whole_changes_log = squads + """
  P1 7:31 goal HAW 7
  P1 5:00 lineup HAW 14 5 12 9
  P1 4:40 goal HAW 9
  P1 4:10 goal OWL 8
  P2 8:00 lineup HAW 2 9 11 12
  P2 3:00 goal HAW 11
  P3 8:00 lineup HAW 11 7 4 2
  P4 0:00 end

  """

test "lineup lines change several players at once" {
  expect_game(whole_changes_log, prints("whole_changes.record.txt"))
}

const mixed_log = squads + """
  P1 6:00 lineup HAW 4 7 9 11
  P1 6:00 sub HAW off 4 7 on 2 12
  P1 5:30 goal HAW 9
  P1 0:00 sub OWL off 1 on 10
  P2 8:00 lineup OWL 1 3 6 10
  P4 0:00 end

  """

test "lineup and sub lines are mixed at one stoppage" {
  expect_game(mixed_log, prints("mixed.record.txt"))
}

const restated_log = squads + """
  P1 0:00 lineup OWL 1 3 8 10
  P2 8:00 lineup OWL 10 8 3 1
  P2 7:00 goal OWL 10
  P2 6:00 lineup OWL 1 3 8 10
  P2 5:30 lineup OWL 1 3 6 8
  P4 0:00 end

  """

test "a lineup that's named again keeps its breach's From" {
  expect_game(restated_log, prints("restated.record.txt", exit_code: 1))
}

const mended_log = squads + """
  P1 6:00 lineup HAW 2 4 7 7
  P1 5:00 goal HAW 9
  fix 20 p1 6:00 LINEUP haw 09 NONE 7 2
  P1 3:00 lineup HAW 2 7 9 11
  insert after 21 P1 4:00 lineup OWL 10 6 3 1

  """

test "lineup lines are corrected like any other event" {
  expect_game(mended_log, prints("mended.record.txt", exit_code: 1))
}

test "a mistyped lineup is refused at its line" {
  (places, message) = each(
    ("2 9 11 9", "9 is named twice"),
    ("2 9 11", "a lineup has 4 places, not 3: write 'none' for an empty place"),
    ("2 9 11 8", "expected a number on HAW's roster, but found '8'"),
  )
  input = squads + "P1 7:31 goal HAW 7\nP1 6:00 lineup HAW {places}\nP4 0:00 end\n"
  expect_game(input, refused("line 21: {message}"))
}

test "a lineup line can't leave out a player who is still in the box after a break" {
  input = aces_and_bears + "P1 0:10 penalty A 1\nP2 8:00 lineup A 2 3 6 none\nP4 0:00 end\n"
  expect_game(input, refused("line 18: 1 is serving a penalty, and can't go off until released"))
}

test "a start line can't name a player twice" {
  input = aces_and_bears.replace("start A 1 2 3 4", "start A 1 2 3 3")
  expect_game(input, refused("line 9: 3 is already on court"))
}

test "a start line can't leave out a place" {
  input = aces_and_bears.replace("start B 1 2 3 4", "start B 1 2 3")
  expect_game(input, refused("line 16: expected a number on B's roster, but the line ends"))
}

test "a circuit's logs can have lineup lines" {
  expect_circuit(
    [("a.txt", whole_changes_log), ("b.txt", restated_log)],
    prints("lineups.report.txt", exit_code: 1),
  )
}
