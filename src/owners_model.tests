// The rules of `owners`, done the slow and obvious way. This calls none of the code that it checks.
import ./labeled { Labeled }
import ./model

// The label and the type of each group on the way down from the top.
pub type GroupPath = List<(Text, Text)>

pub data Member { path: GroupPath, type_name: Text, bytes: Int }

// Each live object, with its group.
pub fn members(sample: Labeled) -> List<Member> {
  nearest = model.nearest_dominators(sample.heap)
  model.alive(sample.heap).map(object => {
    thing = sample.heap.things[object - 1]
    Member { path: path_of(sample, nearest, object), type_name: thing.kind.text, bytes: thing.size }
  })
}

fn path_of(sample: Labeled, nearest: [Int?], object: Int) -> GroupPath {
  if object == 0 { return [] }
  dominator = nearest[object] else panic("the object is alive")
  start = path_of(sample, nearest, dominator)
  type_name = sample.heap.things[object - 1].kind.text
  if start.size >= 1 and start[start.size - 1].1 == type_name { return start }
  if start.size >= 2 and start[start.size - 2].1 == type_name { return start[..start.size - 1] }
  start + [(label_of(sample, dominator, object), type_name)]
}

fn label_of(sample: Labeled, dominator: Int, object: Int) -> Text {
  first = sample.heap.links.find_where(link => {
    link.from == dominator and link.to == object and link.strength is :strong
  }) else return "(shared)"

  match sample.fields[first] {
    some(name) => if dominator == 0 { "root {name}" } else { ".{name}" }
    none => if dominator == 0 { "root []" } else { "[]" }
  }
}
