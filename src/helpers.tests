// Helpers for the tests of several modules.
import ./lines { Mistakes }

// Each mistake that `attempt` fails with, as "3: message", one to a line.
pub fn mistakes_of<T>(attempt: fn() -> T fails Mistakes) -> Text {
  _ = attempt() catch mistakes {
    return mistakes.all.map(mistake => "{mistake.line else 0}: {mistake.message}").join("\n")
  }

  "no mistakes"
}

// The first 20 lines of a log. In both teams, 1 to 4 start and are exactly on the limit.
pub const opening = """
  limit 8.0
  allowance female 0.5
  team A Aces
  player A 1 3.5
  player A 2 2.5
  player A 3 1.5
  player A 4 0.5
  player A 5 3.0
  player A 6 1.0
  player A 7 1.0 +female
  start A 1 2 3 4
  team B Bears
  player B 1 2.0
  player B 2 2.0
  player B 3 2.0
  player B 4 2.0
  player B 5 2.5
  player B 6 1.5
  start B 1 2 3 4
  # The events begin on line 21.

  """
