import ./labeled
import ./owners_model
import ./runtime { Heap }

// The members of each group that has any, by its path.
fn by_path(groups: Groups, members: [Amount]) -> Map<Text, Amount> {
  var paths: List<Text> = [""], found = Map<Text, Amount>()
  for group in 1..members.size {
    paths.push("{paths[groups.at(group).parent]}/{groups.name(group)}")
    if members[group].objects > 0 { found[paths[group]] = members[group] }
  }

  found
}

fn member_counts(heap: Heap) -> List<(Text, Int)> {
  var groups = Groups.new()
  members = groups.count(heap.snapshot(), none)
  by_path(groups, members).map((path, amount) => (path, amount.objects))
}

// A chain of `count` objects that take turns to have these types.
fn chain(types: [Text], count: Int) -> Heap {
  var heap = Heap.new()
  for i in 0..count {
    heap.add_field(u32(i), "x", heap.allocate(types[i % types.size], 8))
  }

  heap
}

test "cycles of one or two types fold, and those of three don't" {
  expect member_counts(chain(["A"], 5)) == [("/root x -> A", 5)]
  expect member_counts(chain(["A", "B"], 5)) == [("/root x -> A", 3), ("/root x -> A/.x -> B", 2)]
  expect member_counts(chain(["A", "B", "C"], 5)).map(group => group.1) == [1, 1, 1, 1, 1]
}

test "nothing joins the top group, whatever its type is called" (name: Text) {
  type_name = each("(roots)", "(all alive)", name)
  expect member_counts(chain([type_name], 2)) == [("/root x -> {type_name}", 2)]
}

test "the label is the dominator's first strong reference" {
  var heap = chain(["A"], 1)
  (held, shared) = (heap.allocate("B", 8), heap.allocate("C", 8))
  heap.add_field(1, "weak", held, :weak)
  heap.add_field(1, "second", held)
  heap.add_field(1, "last", held)
  heap.add_field(root_set, "weak", shared, :weak)
  heap.add_field(held, "inner", shared)
  other = heap.allocate("D", 8)
  heap.add_element(root_set, 7, other)
  heap.add_field(other, "inner", shared)
  expect member_counts(heap) == [
    ("/root x -> A", 1),
    ("/root x -> A/.second -> B", 1),
    ("/(shared) -> C", 1),
    ("/root [] -> D", 1),
  ]
}

test "the groups are the model's, even after another heap has been sorted" (seed: u32) {
  later = labeled.from_seed(seed)
  only_type: Text? = each(none, "Node", "(roots)")
  var groups = Groups.new()
  for sample in [later.changed(seed), later] {
    var expected = Map<Text, Amount>()
    for member in owners_model.members(sample) {
      if only_type is some(wanted) and member.type_name != wanted { continue }
      path = member.path.map(((label, type_name)) => "/{label} -> {type_name}").join("")
      expected.get_or_insert(path, Amount {}).add(Amount { objects: 1, bytes: member.bytes })
    }

    members = groups.count(sample.snapshot(), only_type)
    expect by_path(groups, members) == expected and members[top] == Amount {}
  }
}
