// The rules of `owners`, done the slow and obvious way. This calls none of the code that it checks.
import ./labeled { Labeled }
import ./model

// The label and the type of each group on the way down from the top.
pub type GroupPath = List<(Text, Text)>

pub data Member { path: GroupPath, type_name: Text, bytes: Int }

// Each live object, with its group.
pub fn members(sample: Labeled) -> List<Member> {
  nearest = model.nearest_dominators(sample.heap)
  model.alive(sample.heap).map(object => {
    thing = sample.heap.things[object - 1]
    Member { path: path_of(sample, nearest, object), type_name: thing.kind.text, bytes: thing.size }
  })
}

fn path_of(sample: Labeled, nearest: [Int?], object: Int) -> GroupPath {
  if object == 0 { return [] }
  dominator = nearest[object] else panic("the object is alive")
  start = path_of(sample, nearest, dominator)
  type_name = sample.heap.things[object - 1].kind.text
  if start.size >= 1 and start[start.size - 1].1 == type_name { return start }
  if start.size >= 2 and start[start.size - 2].1 == type_name { return start[..start.size - 1] }
  start + [(label_of(sample, dominator, object), type_name)]
}

fn label_of(sample: Labeled, dominator: Int, object: Int) -> Text {
  first = sample.heap.links.find_where(link => {
    link.from == dominator and link.to == object and link.strength is :strong
  }) else return "(shared)"

  match sample.fields[first] {
    some(name) => if dominator == 0 { "root {name}" } else { ".{name}" }
    none => if dominator == 0 { "root []" } else { "[]" }
  }
}

// A row's numbers are each (earlier, later).
pub data Line { depth: Int, name: Text, bytes: (Int, Int), own: (Int, Int), members: (Int, Int) }

// The members that are counted. `earlier` is none without `--since`.
pub data Counted { earlier: List<Member>?, later: List<Member> }

pub fn counted(earlier: Labeled?, later: Labeled, only_type: Text?) -> Counted {
  Counted {
    earlier: earlier.map(sample => of_type(sample, only_type)),
    later: of_type(later, only_type),
  }
}

fn of_type(sample: Labeled, only_type: Text?) -> List<Member> {
  members(sample).filter(member => only_type is none or only_type == member.type_name)
}

fn Counted.sum(self, part: fn(Member) -> Int) -> (Int, Int) {
  ((@earlier else []).sum(part), @later.sum(part))
}

fn Counted.bytes(self, path: GroupPath) -> (Int, Int) {
  @sum(member => if member.path.starts_with(path) { member.bytes } else { 0 })
}

fn Counted.subgroups(self, path: GroupPath) -> List<GroupPath> {
  var found = List<GroupPath>()
  for member in (@earlier else []) + @later {
    if member.path.size > path.size and member.path.starts_with(path) {
      found.push_unique(member.path[..path.size + 1])
    }
  }

  found.sorted_by(below => {
    (before, after) = @bytes(below)
    (if @earlier is none { -after } else { before - after }, below[path.size])
  })
}

// The group and all below it, in the order that they'd be printed.
fn Counted.all_from(self, path: GroupPath) -> List<GroupPath> {
  [path] + @subgroups(path).flat_map(below => @all_from(below))
}

pub fn Counted.lines(self, top: Int, depth: Int) -> List<Line> {
  changes = @all_from([])[1..].map(path => (path, (@bytes(path).1 - @bytes(path).0).abs()))
  weights = changes.map(((path, _)) => {
    if @earlier is none { return (path, @bytes(path).1) }
    (path, changes.filter(other => other.0.starts_with(path)).map(other => other.1).max() else 0)
  })

  ranked = weights
    .filter(((path, weight)) => weight > 0 and path.size <= depth)
    .sorted_by(((_, weight)) => -weight)
  @lines_from([], ranked.first_items(top).map(((path, _)) => path))
}

fn Counted.lines_from(self, path: GroupPath, chosen: [GroupPath]) -> List<Line> {
  var lines: List<Line> = [
    Line {
      depth: path.size,
      name: if path.last() is some((label, kind)) { "{label} -> {kind}" } else { "(all alive)" },
      bytes: @bytes(path),
      own: @sum(member => if member.path == path { member.bytes } else { 0 }),
      members: @sum(member => Int(member.path == path)),
    },
  ]

  var others = List<GroupPath>()
  for below in @subgroups(path) {
    if chosen.has(below) { lines.append(@lines_from(below, chosen)) } else { others.push(below) }
  }

  if others.is_empty() { return lines }
  bytes = @sum(member => if is_within(member, others) { member.bytes } else { 0 })
  lines + [
    Line {
      depth: path.size + 1,
      name: if others.size == 1 { "(1 other group)" } else { "({others.size} other groups)" },
      bytes,
      own: bytes,
      members: @sum(member => Int(is_within(member, others))),
    },
  ]
}

fn is_within(member: Member, paths: [GroupPath]) -> Bool {
  paths.any(path => member.path.starts_with(path))
}
