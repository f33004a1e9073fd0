// Words the refusal of a team's second goal at one clock, with advice on which line to void.
import ./corrections { Correction }
import ./events { Event }
import ./log { Log }
import ./roster { Side }

// `goal` repeats the one from `first_line`.
pub fn message(log: Log, side: Side, goal: Event, first_line: Int) -> Text {
  first_fix = fix_behind(first_line, log.corrections)
  second_fix = fix_behind(goal.line, log.corrections)
  undoing = how_to_undo(first_fix) + how_to_undo(second_fix)

  // Voiding a fix of the right line would only bring back what it replaced.
  to_void = second_fix?.target else goal.line
  stamp = log.header.timing.stamp_text(goal.stamp)
  "{log.teams.on(side).code} already has a goal at {stamp}, from line {first_line}. "
    + (if undoing.is_empty() { "Type" } else { "{undoing}Otherwise type" })
    + " 'void {to_void}', or fix the clock if this is another goal"
}

// The fix that the corrected line with this number comes from, if it comes from one.
fn fix_behind(number: Int, in_effect: [Correction]) -> read Correction? {
  in_effect.first_where(found => found.line == number and found.change is :fix(_))
}

// A fix may have named the wrong line, and then it's the fix that has to go.
fn how_to_undo(found: read Correction?) -> Text {
  fix = found else return ""
  "Line {fix.line} replaced line {fix.target}, '{fix.was}'. "
    + "If that was the wrong line, type 'void {fix.line}'. "
}
