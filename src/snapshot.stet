// A heap at one moment, as flat arrays. An object is an index into them.
//
// Object 0 isn't a real object. It stands for the root set, so its references are the roots, and a
// search of the heap has one place to start.

must not panic

pub const root_set: u32 = 0

// A target and a label each have 31 bits for a number, and a flag above them.
pub const flag: u32 = 1 << 31
pub const max_objects = 1 << 31
pub const max_references = (1 << 32) - 1

pub type Number = u32 where it < flag
pub type Strength = strong | weak

// The object that a reference points to, and whether it's weak.
pub data Target { bits: u32 }

pub fn Target.new(object: Number, strength: Strength) -> Target {
  claim result.object() == object and result.is_weak() == (strength is :weak)

  Target { bits: if strength is :weak { flag + object } else { object } }
}

pub fn Target.object(self) -> Number { @bits % flag }
pub fn Target.is_weak(self) -> Bool { @bits >= flag }

// Where a reference is in its holder: a field, by the number of its name, or an array's element.
pub data Label { bits: u32 }

pub fn Label.field(name: Number) -> Label { Label { bits: name } }
pub fn Label.element(index: Number) -> Label { Label { bits: flag + index } }
pub fn Label.number(self) -> Number { @bits % flag }
pub fn Label.is_element(self) -> Bool { @bits >= flag }

// The arrays before they've been checked. Object i has the references starts[i]..starts[i + 1].
pub data Columns {
  names: List<Text>,  // of types, fields and roots
  types: List<u32>,   // each object's type, by the number of its name
  sizes: List<u32>,   // each object's own bytes
  starts: List<u32>,
  targets: List<Target>,
  labels: List<Label>,
}

pub table Flaw | message: Str {
  bad_counts   | "its numbers of objects and references are impossible"
  bad_root_set | "its root set has a size"
  bad_starts   | "its references aren't divided among its objects in order"
  bad_type     | "an object's type has no name"
  bad_target   | "a reference points to no object"
  bad_label    | "a reference's field has no name"
}

pub spec fn is_well_formed(heap: Columns) -> Bool {
  1 <= heap.sizes.size <= max_objects
    and heap.types.size == heap.sizes.size
    and heap.starts.size == heap.sizes.size + 1
    and heap.labels.size == heap.targets.size
    and heap.sizes[0] == 0
    and heap.starts[0] == 0
    and heap.starts[heap.sizes.size] == heap.targets.size
    and every i in 1..heap.starts.size { heap.starts[i - 1] <= heap.starts[i] }
    and every name in heap.types { name < heap.names.size }
    and every target in heap.targets { 1 <= target.object() < heap.sizes.size }
    and every label in heap.labels { label.is_element() or label.number() < heap.names.size }
}

pub type Snapshot { pub readonly columns: Columns }
  claim is_well_formed(@columns)

pub fn Snapshot.of(take columns: Columns) -> Snapshot fails Flaw {
  claim succeeds == is_well_formed(old columns)
  claim if succeeds { result.columns == old columns }

  count = columns.sizes.size
  name_count = columns.names.size
  if not 1 <= count <= max_objects { fail :bad_counts }
  if columns.types.size != count or columns.starts.size != count + 1 { fail :bad_counts }
  if columns.labels.size != columns.targets.size { fail :bad_counts }
  if columns.sizes[root_set] != 0 { fail :bad_root_set }
  if columns.starts[0] != 0 or columns.starts[count] != columns.targets.size { fail :bad_starts }
  if not columns.starts.is_sorted() { fail :bad_starts }
  if columns.types.any(name => name >= name_count) { fail :bad_type }
  if columns.targets.any(target => not 1 <= target.object() < count) { fail :bad_target }
  if columns.labels.any(label => not label.is_element() and label.number() >= name_count) {
    fail :bad_label
  }

  Snapshot { columns }
}

// The number of objects, including the root set.
pub fn Snapshot.size(self) -> Size { @columns.sizes.size }

pub fn Snapshot.type_name(self, object: u32) -> Str {
  require object < @columns.types.size

  @columns.names[@columns.types[object]]
}
