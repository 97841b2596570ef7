// The invented runtime: a heap that a simulated program can fill and change, and then take a
// snapshot of. It never collects, so garbage stays in the heap.
import ./snapshot { Columns, Label, Number, Snapshot, Strength, Target }

// A place that holds a reference.
pub type Slot = distinct Int

type Reference { holder: Number, label: Label, target: Target }

pub type Heap {
  names: Map<Text, Number> = Map(),
  types: List<u32> = [],
  sizes: List<u32> = [],
  references: List<Reference> = [],
}

// The new heap has only the root set.
pub fn Heap.new() -> Heap {
  var heap = Heap {}
  _ = heap.allocate("(roots)", 0)
  heap
}

// Returns the number of the name, and adds it if it's new.
pub fn Heap.name(edit self, text: Str) -> Number {
  unused = u32(@names.size)
  @names.get_or_insert(text, unused)
}

pub fn Heap.allocate(edit self, type_name: Str, size: u32) -> Number {
  @allocate_typed(@name(type_name), size)
}

// The type is given by the number of its name.
pub fn Heap.allocate_typed(edit self, type_name: Number, size: u32) -> Number {
  @types.push(type_name)
  @sizes.push(size)
  u32(@sizes.size - 1)
}

pub fn Heap.resize(edit self, object: Number, size: u32) { @sizes[object] = size }

// A field of `snapshot.root_set` is a root.
pub fn Heap.add_field(
  edit self,
  holder: Number,
  field: Str,
  object: Number,
  strength: Strength = :strong,
) -> ignorable Slot {
  label = Label.field(@name(field))
  @add(holder, label, Target.new(object, strength))
}

pub fn Heap.add_element(
  edit self,
  array: Number,
  index: Number,
  object: Number,
  strength: Strength = :strong,
) -> ignorable Slot {
  @add(array, Label.element(index), Target.new(object, strength))
}

pub fn Heap.add(edit self, holder: Number, label: Label, target: Target) -> ignorable Slot {
  @references.push(Reference { holder, label, target })
  Slot(@references.size - 1)
}

// Overwrites a reference, which lets go of the object that it pointed to.
pub fn Heap.store(edit self, slot: Slot, object: Number, strength: Strength = :strong) {
  @references[Int(slot)].target = Target.new(object, strength)
}

// Groups the references by their holders, with a counting sort that keeps their order.
pub fn Heap.snapshot(take self) -> Snapshot {
  var starts = List.filled(@sizes.size + 1, u32(0))
  for reference in @references { starts[reference.holder] += 1 }
  for object in 1..starts.size { starts[object] += starts[object - 1] }

  var targets = List.filled(@references.size, Target { bits: 0 })
  var labels = List.filled(@references.size, Label { bits: 0 })
  for reference in reverse @references {
    starts[reference.holder] -= 1
    at = starts[reference.holder]
    targets[at] = reference.target
    labels[at] = reference.label
  }

  names = @names.keys()
  columns = Columns { names, types: take @types, sizes: take @sizes, starts, targets, labels }
  Snapshot.of(columns) catch flaw { panic("the runtime's heap is broken: {flaw.message}") }
}
