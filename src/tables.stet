// Lays out the sections and tables of a game's record and of a circuit's report.
import printf
import unicode { Align }
import ./clock
import ./court { Tally }
import ./header { Limit }
import ./lineup { Lineup, Player }
import ./points

// Names come from the log, and may hold characters that a terminal would act on.
pub fn line(text: Str) -> Text { printf.replace_control_chars(text) + "\n" }

pub fn section(title: Str, body: Str) -> Text { line("== {title} ==") + body }

// Puts a blank line between each section and the next.
pub fn join_sections(sections: [Text]) -> Text {
  claim every part in sections { result.contains(part) }

  sections.join("\n")
}

// `layout` has a letter for each column: L to align it left, and R to align it right.
pub fn columns(layout: Str, rows: [List<Text>]) -> Text {
  unicode.format_table(rows, layout.bytes.map(letter => if letter == 'R' {
    Align.right
  } else {
    Align.left
  }))
}

pub const lineup_titles: List<Text> = ["Lineup", "Points", "Allowed"]

pub fn lineup_cells(players: Lineup, limit: Limit) -> List<Text> {
  [players.text(), points.show(players.points()), points.show(players.allowed(limit))]
}

pub const tally_titles: List<Text> = ["Time", "For", "Against", "+/-"]

pub fn tally_cells(tally: Tally) -> List<Text> {
  [clock.show(tally.seconds), "{tally.scored}", "{tally.conceded}", balance(tally)]
}

pub fn balance(tally: Tally) -> Text {
  difference = tally.difference()
  if difference > 0 { "+{difference}" } else { "{difference}" }
}

pub fn allowance_cell(player: Player) -> Text {
  if player.allowance > 0 { points.show(player.allowance) } else { "" }
}

pub fn box_cell(seconds: Int) -> Text {
  if seconds > 0 { clock.show(seconds) } else { "" }
}

// The cell, if any, that ends the row of a lineup or a game.
pub fn flag(is_over: Bool) -> List<Text> {
  if is_over { ["OVER"] } else { [] }
}
