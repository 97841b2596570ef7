// Why totals stay the same when they're regrouped by name, and then into rows.
part of growth

// These two add up the amounts before `end` that have this name.
spec fn bytes_named(names: [Text], amounts: [Amount], name: Text, end: Int) -> Int {
  require end <= names.size, end <= amounts.size
  decreases max(end, 0)

  if end <= 0 { return 0 }
  bytes_named(names, amounts, name, end - 1)
    + if names[end - 1] == name { amounts[end - 1].bytes } else { 0 }
}

spec fn objects_named(names: [Text], amounts: [Amount], name: Text, end: Int) -> Int {
  require end <= names.size, end <= amounts.size
  decreases max(end, 0)

  if end <= 0 { return 0 }
  objects_named(names, amounts, name, end - 1)
    + if names[end - 1] == name { amounts[end - 1].objects } else { 0 }
}

proof fn changing_one(
  names: [Text],
  before: [Amount],
  after: [Amount],
  at: Int,
  name: Text,
  end: Int,
) {
  require 0 <= at < names.size, before.size == names.size, after.size == names.size
  require after == before.with_item_at(at, after[at]), 0 <= end <= names.size
  decreases end

  spec counts = at < end and names[at] == name
  claim bytes_named(names, after, name, end) - bytes_named(names, before, name, end)
    == if counts { after[at].bytes - before[at].bytes } else { 0 }
  claim objects_named(names, after, name, end) - objects_named(names, before, name, end)
    == if counts { after[at].objects - before[at].objects } else { 0 }

  if end > 0 { changing_one(names, before, after, at, name, end - 1) }
}

// If each type has one row, adding up the rows is adding up the first `count` types.
proof fn rows_add_up(rows: [Row], types: Census, count: Int, part: fn(Amount) -> Int) {
  require 0 <= count <= types.size
  require every entry in types.entry_list() { rows.count(row => row.type_name == entry.key) == 1 }
  decreases count
  claim rows.sum(row => if is_early(types, count, row.type_name) {
    part(counted(types, row.type_name))
  } else {
    0
  }) == types.entry_list()[..count].sum(entry => part(entry.value))

  if count > 0 {
    rows_add_up(rows, types, count - 1, part)
    one_more_type(rows, types, count - 1, part)
  }
}

spec fn is_early(types: Census, count: Int, name: Text) -> Bool {
  any i in 0..min(count, types.size) { types.entry_list()[i].key == name }
}

proof fn one_more_type(rows: [Row], types: Census, at: Int, part: fn(Amount) -> Int) {
  require 0 <= at < types.size
  decreases rows.size

  spec entry = types.entry_list()[at]
  claim rows.sum(row => if is_early(types, at + 1, row.type_name) {
    part(counted(types, row.type_name))
  } else {
    0
  })
    == rows.sum(row => if is_early(types, at, row.type_name) {
      part(counted(types, row.type_name))
    } else {
      0
    }) + rows.count(row => row.type_name == entry.key) * part(entry.value)

  if rows.size > 0 { one_more_type(rows[..rows.size - 1], types, at, part) }
}
