// How the tables print a share and a change.

// Rounds down, so that 100.0% means all of it.
pub fn percentage(part: Int, whole: Int) -> Text {
  tenths = part.mul_div(1000, whole, :floor) else return "-"
  "{tenths / 10}.{tenths % 10}%"
}

pub fn signed(number: Int) -> Text {
  if number > 0 { "+{number.with_commas()}" } else { number.with_commas() }
}
