// Heaps that are written by hand, for the tests in this folder to share.
import ../runtime { Heap }
import ../snapshot { Snapshot, root_set }

// Two tabs share a font, and one has an image. The cache is a shorter way to that image, but it's
// weak, and it's the only way to a second image.
pub fn browser() -> Heap {
  var heap = Heap.new()
  tabs = heap.allocate("Array", 32)
  news = heap.allocate("Tab", 100)
  mail = heap.allocate("Tab", 100)
  font = heap.allocate("Font", 2000)
  image = heap.allocate("Image", 5000)
  cache = heap.allocate("Cache", 16)
  heap.add_field(root_set, "cache", cache)
  heap.add_field(root_set, "tabs", tabs)
  heap.add_element(cache, 0, image, :weak)
  heap.add_element(cache, 1, heap.allocate("Image", 9000), :weak)
  heap.add_element(tabs, 0, news)
  heap.add_element(tabs, 1, mail)
  heap.add_field(news, "font", font)
  heap.add_field(mail, "font", font)
  heap.add_field(mail, "logo", image)
  heap
}

// A list that ends in a Blob, and a tree whose node holds its child in an array.
pub fn list_and_tree() -> Snapshot {
  var heap = Heap.new()
  for (holder, field, type_name, size) in [
    (root_set, "list", "Link", 16),
    (1, "next", "Link", 16),
    (2, "next", "Link", 16),
    (3, "value", "Blob", 40),
    (root_set, "tree", "Node", 24),
    (5, "children", "Nodes", 8),
    (6, "first", "Node", 40),
  ] {
    heap.add_field(holder, field, heap.allocate(type_name, u32(size)))
  }

  _ = heap.allocate("Junk", 19)
  heap.snapshot()
}

// A tree whose nodes hold their children in arrays, a list that's held at both ends, and garbage.
pub fn page() -> Heap {
  var heap = Heap.new()
  (body, children) = (heap.allocate("Node", 40), heap.allocate("Node[]", 32))
  (left, right) = (heap.allocate("Node", 40), heap.allocate("Node", 40))
  (inner, leaf) = (heap.allocate("Node[]", 24), heap.allocate("Node", 40))
  (title, caption) = (heap.allocate("String", 50), heap.allocate("String", 70))
  (style, queue) = (heap.allocate("Style", 100), heap.allocate("Queue", 32))
  [head, middle, tail] = [
    heap.allocate("Link", 24),
    heap.allocate("Link", 24),
    heap.allocate("Link", 24),
  ]
  heap.add_element(children, 0, left)
  heap.add_element(children, 1, right)
  heap.add_element(inner, 0, leaf)
  for (holder, field, object) in [
    (root_set, "page", body),
    (root_set, "queue", queue),
    (root_set, "current", queue),
    (body, "children", children),
    (body, "text", title),
    (left, "parent", body),
    (left, "children", inner),
    (left, "style", style),
    (right, "parent", body),
    (right, "style", style),
    (leaf, "parent", left),
    (leaf, "text", caption),
    (leaf, "label", caption),
    (queue, "tail", tail),
    (queue, "head", head),
    (head, "next", middle),
    (middle, "next", tail),
    (middle, "prev", head),
    (tail, "prev", middle),
    (heap.allocate("Node", 577), "text", title),
  ] {
    heap.add_field(holder, field, object)
  }

  heap
}
