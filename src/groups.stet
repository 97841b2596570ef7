// Sorts live objects into a tree of groups, by their types and by how their dominators hold them.
import ./dominators { Tree }
import ./holders { Amount }
import ./retention
import ./selection { Selection, selected_bytes, selected_objects }
import ./semidominators
import ./snapshot { Label, Snapshot, root_set }

// The group of all that's alive, which has no label, type or members.
pub const top: u32 = 0

// `label` and `type_name` are the numbers of texts, so that a long name is never read again.
pub data Group { parent: u32, label: u32, type_name: u32 }

// A group is its position in `known`, which is after its parent's. Snapshots that are sorted into
// the same Groups share each group that has the same path from the top.
pub type Groups {
  known: Map<Group, ()>,
  texts: Map<Text, ()>,  // the labels and the types
}
  claim @is_tree()

pub spec fn Groups.is_tree(self) -> Bool {
  @known.size > 0 and every group in 1..@known.size { @known.key_at(group).parent < group }
}

pub fn Groups.new() -> Groups {
  // The top's text is only there to keep its entry apart from any real group's.
  Groups {
    known: Map.of_pairs([(Group { parent: top, label: 0, type_name: 0 }, ())]),
    texts: Map.of_pairs([("(all alive)", ())]),
  }
}

pub fn Groups.size(self) -> Size { @known.size }
pub fn Groups.at(self, group: Int) -> Group { @known.key_at(group) }

pub fn Groups.name(self, group: Int) -> Text {
  Group { label, type_name, .. } = @at(group)
  if group == top { return @texts.key_at(label) }
  "{@texts.key_at(label)} -> {@texts.key_at(type_name)}"
}

// Sorts by label and then by type. Many groups may share a long text, so the texts are ranked
// first.
pub fn Groups.sort_by_name(self, edit listed: [u32]) {
  var is_used = List.filled(@texts.size, false), used = List<u32>()
  for group in listed {
    for text in [@at(group).label, @at(group).type_name] {
      if not replace(edit is_used[text], true) { used.push(text) }
    }
  }

  used.sort_by(text => @texts.key_at(text)[..])
  var ranks = List.filled(@texts.size, u32(0))
  for rank, text in used { ranks[text] = u32(rank) }
  listed.sort_by_int(group => ranks[@at(group).type_name])
  listed.sort_by_int(group => ranks[@at(group).label])
}

// Adds the groups that the heap needs. Returns the members of each group that's now known, counting
// only those that `only_type` selects if it's given.
pub fn Groups.count(edit self, heap: Snapshot, only_type: Text?) -> List<Amount> {
  // The members add up to what a report gives for the live heap, or for that type.
  claim result.sum(amount => amount.bytes) == selected_bytes(heap, only_type, heap.size())
  claim result.sum(amount => amount.objects) == selected_objects(heap, only_type, heap.size())
  claim if only_type is none {
    result.sum(amount => amount.bytes) == retention.live_bytes(heap)
      and result.sum(amount => amount.objects) == retention.live_objects(heap)
  }

  columns = heap.columns
  tree = Tree.of(heap)
  places = @place(heap, tree)
  selection = Selection.of(heap, only_type)

  var members = List.filled(@size(), Amount {})
  for object in 1..heap.size() {
    invariant members.sum(amount => amount.bytes) == selected_bytes(heap, only_type, object)
    invariant members.sum(amount => amount.objects) == selected_objects(heap, only_type, object)

    proof semidominators.nodes_are_the_live(tree.walk, object)
    node = tree.node(u32(object)) else continue
    if selection.has(heap, object) {
      members[places[node]].add(Amount { objects: 1, bytes: columns.sizes[object] })
    }
  }

  members
}

// Returns each node's group. A node comes after its dominator, so that one is already placed.
fn Groups.place(edit self, heap: Snapshot, tree: Tree) -> List<u32> {
  labels = first_labels(heap, tree)
  var seen = List.filled(heap.columns.names.size, Uses {})
  var places = List.filled(tree.objects.size, top)
  for node in 1..places.size {
    invariant @is_tree() and every group in places { group < @known.size }

    dominator = tree.dominators[node]
    start = places[dominator]
    above = @at(start).parent
    type_name = @type_text(heap, heap.columns.types[tree.objects[node]], edit seen)
    places[node] = if @has_type(start, type_name) {
      start
    } else if @has_type(above, type_name) {
      above
    } else {
      label = @label_text(heap, labels[node], is_root: dominator == root_set, edit seen)
      u32(@known.position_or_insert(Group { parent: start, label, type_name }, ()))
    }
  }

  places
}

fn Groups.has_type(self, group: u32, type_name: u32) -> Bool {
  group != top and @at(group).type_name == type_name
}

// For each node, the label of its dominator's first strong reference to it, if there is one.
fn first_labels(heap: Snapshot, tree: Tree) -> List<Label?> {
  columns = heap.columns
  var labels = List<Label?>.filled(tree.objects.size, none)
  for holder, object in tree.objects {
    for reference in columns.starts[object]..columns.starts[object + 1] {
      target = columns.targets[reference]
      if target.is_weak() { continue }
      node = tree.node(target.object()) else panic("what a live object holds is alive")
      if tree.dominators[node] == holder and labels[node] is none {
        labels[node] = columns.labels[reference]
      }
    }
  }

  labels
}

// The texts that have been made so far from one of a snapshot's names.
data Uses { as_type: u32? = none, as_field: u32? = none, as_root: u32? = none }

fn Groups.type_text(edit self, heap: Snapshot, name: u32, edit seen: [Uses]) -> u32 {
  @text_once("", heap.columns.names[name], edit seen[name].as_type)
}

fn Groups.label_text(
  edit self,
  heap: Snapshot,
  label: Label?,
  is_root: Bool,
  edit seen: [Uses],
) -> u32 {
  some(place) = label else return @text("(shared)")
  if place.is_element() {
    return @text(if is_root { "root []" } else { "[]" })
  }

  name = heap.columns.names[place.number()]
  edit uses = seen[place.number()]
  if is_root {
    @text_once("root ", name, edit uses.as_root)
  } else {
    @text_once(".", name, edit uses.as_field)
  }
}

fn Groups.text_once(edit self, prefix: Str, name: Str, edit kept: u32?) -> u32 {
  number = kept else @text("{prefix}{name}")
  kept = number
  number
}

fn Groups.text(edit self, text: Str) -> u32 { u32(@texts.position_or_insert(text, ())) }
