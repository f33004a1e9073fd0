// The list of lineups that played over the limit, in a game's record or a circuit's report.
import ./court { Court, Spell }
import ./header { Header }
import ./lineup { breaks_limit }
import ./tables { columns, lineup_cells, lineup_titles, tally_cells, tally_titles }

pub const all_clear = "Every lineup that played was within its limit.\n"

// Each row is one from `rows_of`, after a cell for each of `leading_titles`.
pub fn table_of(rows: [List<Text>], leading_titles: List<Text> = []) -> Text {
  var table: List<List<Text>> = [leading_titles + ["Team", "From"] + lineup_titles + tally_titles]
  table.extend(rows)
  layout = "L".repeat(leading_titles.size) + "LLLRRRRRR"
  "These lineups played OVER the limit:\n" + columns(layout, table)
}

pub fn rows_of(header: Header, code: Str, court: Court) -> List<List<Text>> {
  spec over = court.spells.filter(spell => breaks_limit(spell.lineup.players, header.limit))
  claim result.size == over.size
  claim every at, spell in over { result[at] == row_of(header, code, spell) }

  court.breaches(header.limit).map(spell => row_of(header, code, spell))
}

fn row_of(header: Header, code: Str, spell: Spell) -> List<Text> {
  var row: List<Text> = [code, header.timing.stamp_text(spell.since)]
  row + lineup_cells(spell.lineup, header.limit) + tally_cells(spell.tally)
}
