// Shows where this reader departs from the old one.
import unicode
import ./book { OldReader, SavedRow }
import ./carrying
import ./history { Row }

pub fn text(saved_rows: [SavedRow]) -> Text {
  var lines = List<List<Text>>()
  for index, saved in saved_rows {
    row = Row.read(index + 1, saved)
    for at, walk in saved.walks {
      old_marks = OldReader.read_row(row.number, row.spot_count, walk.tally)
      for spot, mark in carrying.column(row, at) {
        if mark != old_marks[spot] {
          lines.push(["{row.number}", "{walk.year}", "{spot + 1}", "{old_marks[spot]}", "{mark}"])
        }
      }
    }
  }

  if lines.is_empty() { return "The old reader agrees on every tree.\n" }
  lines.insert(0, ["row", "year", "tree", "old", "new"])
  unicode.format_table(lines, List.filled(5, unicode.Align.right))
}
