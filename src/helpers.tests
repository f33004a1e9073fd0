// Helpers for the tests of several modules.
import ./lines { Mistakes }

// Each mistake that `attempt` fails with, as "3: message", one to a line.
pub fn mistakes_of<T>(attempt: fn() -> T fails Mistakes) -> Text {
  _ = attempt() catch mistakes {
    return mistakes.all.map(mistake => "{mistake.line else 0}: {mistake.message}").join("\n")
  }

  "no mistakes"
}
