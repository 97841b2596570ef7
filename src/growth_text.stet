// The text of the table of growth.
import unicode
import ./growth { Change }
import ./growth_rows
import ./naming { printed }
import ./number_text { signed }

// Lists the `top` types that changed most. One row has all the rest, so the columns add up.
pub fn of(changes: [Change], top: Int) -> Text {
  (listed, total) = growth_rows.of(changes, top)
  var rows: List<List<Text>> = [["bytes", "objects", "bytes now", "objects now", "type"]]
  for change in listed { rows.push(cells(change)) }
  rows.push(cells(total))
  "\nGrowth by type\n{unicode.format_table(rows, [:right; 4])}"
}

fn cells(change: Change) -> List<Text> {
  Change { type_name, before, after } = change
  [
    signed(change.growth()),
    signed(after.objects - before.objects),
    after.bytes.with_commas(),
    after.objects.with_commas(),
    printed(type_name),
  ]
}
