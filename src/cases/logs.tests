// The logs that the tests of several subjects use.
import ../helpers { opening }
import ./rosters { foxes, hawks, owls }

const example_log_bytes: [u8] = embed "../../examples/final.txt"
const example_record_bytes: [u8] = embed "../../examples/final.record.txt"
pub const example_log = example_log_bytes.utf8_lossy()
pub const example_record = example_record_bytes.utf8_lossy()

pub const legal_game = opening + "P1 5:00 goal A 1\nP4 0:00 end\n"

// The first 14 lines of a log. Team A starts with 8.5 points, which is over the limit.
pub const over_by_half = """
  limit 8.0
  allowance female 0.5
  team A
  player A 1 1.5 Jo
  player A 2 2.0
  player A 3 2.0
  player A 4 3.0
  start A 1 2 3 4
  team B
  player B 1 2.0
  player B 2 2.0
  player B 3 2.0
  player B 4 2.0
  start B 1 2 3 4

  """

pub const one_goal = over_by_half + "P1 7:31 goal A 4\nP4 0:00 end\n"

// The first 16 lines of a log, with no allowance. Both teams start exactly on the limit.
pub const aces_and_bears = """
  limit 8.0
  team A Aces
  player A 1 3.5
  player A 2 2.5
  player A 3 1.5
  player A 4 0.5
  player A 5 3.0
  player A 6 1.0
  start A 1 2 3 4
  team B Bears
  player B 1 2.0
  player B 2 2.0
  player B 3 2.0
  player B 4 2.0
  player B 5 2.5
  start B 1 2 3 4

  """

pub const day1 = "limit 8.0\n"
  + hawks
  + owls
  + "P1 7:31 goal HAW 7\nP1 4:12 penalty HAW 4\nP1 3:58 goal OWL 8\n"
  + "P3 8:00 sub HAW off 4 on 9\nP4 1:00 goal HAW 9\nP4 0:00 end\n"

pub const day2 = "limit 8.0\n"
  + foxes
  + hawks.replace("HAW", "haw")
  + "P1 6:00 goal FOX 1\nP2 5:00 goal FOX 2\nP2 4:00 penalty haw 4\n"
  + "P4 2:00 sub haw off 4 on 9\nfix 16 P2 5:00 goal haw 7\nOT1 1:10 goal haw 11\n"
  + "OT1 0:00 end\n"
