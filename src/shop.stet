// The simulated program: a web shop that serves one visitor after another.
//
// It has two leaks. A checkout subscribes a listener that holds its session, and never
// unsubscribes it, and the audit log is a linked list that's never trimmed. It also has a decoy:
// the thumbnail cache refers to a lot of memory, but only weakly.
//
// With the same seed, a run with fewer visits is an earlier moment of a run with more.
import random
import ./runtime { Heap, Slot }
import ./snapshot { Number, Snapshot, root_set }

// A visit makes at most 16 objects and 26 references, so this many always fit in a snapshot.
pub type Visits = Int where 0 <= it <= 100_000_000

const product_count = 2000
const open_session_count = 1000

type Shop {
  heap: Heap,
  rng: random.Rng,
  products: List<Number>,
  sessions: Number,  // an array of the open sessions, in which new ones replace old
  session_slots: List<Slot> = [],
  thumbnails: Number,
  thumbnail_count: Number = 0,
  listeners: Number,
  listener_count: Number = 0,
  newest_entry: Number,
  newest_entry_slot: Slot,
}

pub fn run(visits: Visits, seed: Int) -> Snapshot {
  var shop = Shop.open(seed)
  for visit in 0..visits { shop.serve(visit) }

  shop.heap.resize(shop.thumbnails, array_size(shop.thumbnail_count))
  shop.heap.resize(shop.listeners, array_size(shop.listener_count))
  heap = take shop.heap
  heap.snapshot()
}

fn array_size(length: Int) -> u32 { u32(16 + 8 * length) }

// Makes an object, and stores it in a field of its owner.
fn add_part(
  edit heap: Heap,
  owner: Number,
  field: Str,
  type_name: Str,
  size: Int,
) -> ignorable Number {
  part = heap.allocate(type_name, u32(size))
  heap.add_field(owner, field, part)
  part
}

fn Shop.open(seed: Int) -> Shop {
  var heap = Heap.new(), rng = random.new(seed)
  server = add_part(edit heap, root_set, "server", "Server", 96)
  sessions = add_part(edit heap, server, "sessions", "Session[]", array_size(open_session_count))
  cache = add_part(edit heap, server, "thumbnails", "WeakCache", 32)
  thumbnails = add_part(edit heap, cache, "entries", "Image[]", array_size(0))
  bus = add_part(edit heap, root_set, "events", "EventBus", 48)
  listeners = add_part(edit heap, bus, "listeners", "Listener[]", array_size(0))

  log = add_part(edit heap, root_set, "audit", "AuditLog", 32)
  newest_entry = heap.allocate("LogEntry", 40)
  newest_entry_slot = heap.add_field(log, "newest", newest_entry)

  catalog = add_part(edit heap, server, "catalog", "Product[]", array_size(product_count))
  var products = List<Number>()
  for index in 0..product_count {
    product = heap.allocate("Product", 64)
    heap.add_element(catalog, u32(index), product)
    add_part(edit heap, product, "description", "String", 8 * rng.between(10, 100))
    products.push(product)
  }

  Shop { heap, rng, products, sessions, thumbnails, listeners, newest_entry, newest_entry_slot }
}

fn Shop.serve(edit self, visit: Int) {
  session = @open_session(visit)
  @fill_cart(session)
  if @rng.chance(0.05) { @show_thumbnail() }
  if @rng.chance(0.6) { @check_out(session) }
}

fn Shop.open_session(edit self, visit: Int) -> Number {
  session = @heap.allocate("Session", 80)
  add_part(edit @heap, session, "token", "String", 48)
  if visit < open_session_count {
    @session_slots.push(@heap.add_element(@sessions, u32(visit), session))
  } else {
    @heap.store(@session_slots[visit % open_session_count], session)
  }

  session
}

fn Shop.fill_cart(edit self, session: Number) {
  item_count = @rng.between(1, 8)
  cart = add_part(edit @heap, session, "cart", "Cart", 32)
  items = add_part(edit @heap, cart, "items", "CartItem[]", array_size(item_count))
  @heap.add_field(cart, "session", session)
  for index in 0..item_count {
    item = @heap.allocate("CartItem", 32)
    @heap.add_element(items, u32(index), item)
    @heap.add_field(item, "product", @products[@rng.below(product_count)])
  }
}

// The page is sent and forgotten, so nothing but the cache refers to the image.
fn Shop.show_thumbnail(edit self) {
  image = @heap.allocate("Image", u32(1024 * @rng.between(8, 32)))
  @heap.add_element(@thumbnails, @thumbnail_count, image, :weak)
  @thumbnail_count += 1
}

fn Shop.check_out(edit self, session: Number) {
  listener = @heap.allocate("Listener", 32)
  @heap.add_field(listener, "session", session)
  @heap.add_element(@listeners, @listener_count, listener)
  @listener_count += 1

  entry = @heap.allocate("LogEntry", 40)
  add_part(edit @heap, entry, "message", "String", 8 * @rng.between(8, 24))
  @heap.add_field(entry, "previous", @newest_entry)
  @heap.store(@newest_entry_slot, entry)
  @newest_entry = entry
}
