// The text of the table of owners.
import unicode
import ./groups { Groups }
import ./naming { printed }
import ./number_text { percentage, signed }
import ./owners { Row }

const headings: List<Text> = ["+bytes", "+members", "bytes", "share", "own", "members"]
const growth_columns = 2

// Passes the text to `add` a line at a time, since indents and names can make it far longer than
// the snapshot. The first row is the top group's.
pub fn write<E>(known: Groups, rows: [Row], has_growth: Bool, add: fn([u8]) fails E) {
  whole = rows[0].total.after.bytes
  var widths = headings.map(heading => heading.size)
  for row in rows {
    for i, cell in numbers(row, whole) { widths[i] = max(widths[i], cell.size) }
  }

  first = if has_growth { 0 } else { growth_columns }
  add(line(headings[first..], widths[first..], "group"))
  for row in rows {
    name = "{"  ".repeat(row.depth)}{printed(row.name(known))}"
    add(line(numbers(row, whole)[first..], widths[first..], name))
  }
}

fn numbers(row: Row, whole: Int) -> [Text; 6] {
  [
    signed(row.total.growth()),
    signed(row.own.growth_in_objects()),
    row.total.after.bytes.with_commas(),
    percentage(row.total.after.bytes, whole),
    row.own.after.bytes.with_commas(),
    row.own.after.objects.with_commas(),
  ]
}

fn line(cells: [Text], widths: [Int], name: Str) -> Text {
  var row = List.filled_by(cells.size, i => cells[i].pad_start(widths[i]))
  row.push(name)
  unicode.format_table([row], [])
}
