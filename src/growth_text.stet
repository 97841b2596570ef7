// The text of the table of growth.
import unicode
import ./growth { Row }
import ./growth_rows
import ./naming { printed }
import ./number_text { signed }

// Lists the `top` types that changed most. One row has all the rest, so the columns add up.
pub fn of(types: [Row], top: Int) -> Text {
  (listed, total) = growth_rows.of(types, top)
  var lines: List<List<Text>> = [["bytes", "objects", "bytes now", "objects now", "type"]]
  for row in listed { lines.push(cells(row)) }
  lines.push(cells(total))
  "\nGrowth by type\n{unicode.format_table(lines, [:right; 4])}"
}

fn cells(row: Row) -> List<Text> {
  Row { type_name, change } = row
  [
    signed(change.growth()),
    signed(change.growth_in_objects()),
    change.after.bytes.with_commas(),
    change.after.objects.with_commas(),
    printed(type_name),
  ]
}
