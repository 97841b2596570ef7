// A report on the biggest holders, and its text. plain.stet and quick/ are the two ways to make it.
// Names come from the snapshot, so each has to go through `printed`.
import unicode
import ./chains { Chain, Routes }
import ./heap_file { holds_in }
import ./holders { Amount, Holder }
import ./naming { printed }
import ./number_text { percentage }
import ./quick/excerpt { Excerpt, is_copied_from }
import ./retention { Step, is_alive, is_best_chain }
import ./snapshot { Snapshot, root_set }
import ./together { Together }

pub data Layout { top: Int, fold: Bool, whole_chains: Bool, only_type: Text? = none }

pub type Report {
  pub readonly layout: Layout,
  everything: Amount,  // alive or not
  pub readonly alive: Amount,
  pub readonly biggest: List<Holder>,
  pub readonly together: Together? = none,  // all the live objects of `layout.only_type`
  pub readonly heap: Snapshot,              // it has at least the chains to the biggest holders
  pub readonly numbers: List<u32>? = none,  // in an excerpt, each object's number in the whole
  routes: Routes,
}
  claim @routes.are_for(@heap)

pub fn Report.of_whole(
  take heap: Snapshot,
  take routes: Routes,
  layout: Layout,
  alive: Amount,
  take biggest: List<Holder>,
  together: Together?,
) -> Report {
  proved require routes.are_for(heap)

  everything = Amount { objects: heap.size() - 1, bytes: heap.columns.sizes.sum(size => Int(size)) }
  Report { layout, everything, alive, biggest, together, heap, routes }
}

// The holders have the numbers of the whole snapshot.
pub fn Report.of_excerpt(
  take excerpt: Excerpt,
  layout: Layout,
  everything: Amount,
  alive: Amount,
  holders: [Holder],
) -> Report {
  claim result.heap == (old excerpt).heap and result.numbers == (old excerpt).numbers

  Excerpt { heap, numbers, .. } = take excerpt
  var copies = Map<u32, u32>()
  for copied, object in numbers { copies[object] = u32(copied) }
  biggest = holders.map(holder => {
    Holder { ..holder, object: copies[holder.object], dominator: copies[holder.dominator] }
  })

  routes = Routes.find(heap)
  Report { layout, everything, alive, biggest, heap, numbers, routes }
}

pub spec fn Report.is_excerpt_of(self, contents: [u8]) -> Bool {
  @numbers is some(numbers) and is_copied_from(contents, @heap, numbers)
}

// Passes the text to `add` a piece at a time, since it may be longer than the snapshot.
pub fn Report.write<E>(self, add: fn([u8]) fails E) {
  add(@summary())
  of_type = @layout.only_type.map(name => " of type {printed(name)}") else ""
  if @biggest.is_empty() {
    if @layout.only_type is not none { add("\nNo live objects{of_type}\n") }
    return
  }

  remark = if @layout.fold { ", without the inner links of lists and trees" } else { "" }
  add("\nBiggest holders{of_type}{remark}\n{@holder_table()}\nShortest chains from a root\n")
  for i, holder in @biggest {
    if i > 0 { add("\n") }
    add("{i + 1}. {@describe(holder.object)}\n")
    add(@chain_table(@chain_to(holder.object)))
  }
}

fn Report.chain_to(self, object: u32) -> Chain {
  claim if is_alive(@heap, object) {
    result.shows(@routes.all_steps(object))
      and is_best_chain(@heap, @routes.all_steps(object), object)
  }

  // The steps of a copy are references in the user's file, by the numbers that are printed.
  claim every contents: List<u8> {
    if @is_excerpt_of(contents) and @numbers is some(numbers) {
      every step in result.head + result.tail {
        holds_in(contents, numbers[step.holder], numbers[step.object])
      }
    }
  }

  @routes.chain(@heap, object, @layout.whole_chains)
}

fn Report.summary(self) -> Text {
  garbage = Amount {
    objects: @everything.objects - @alive.objects,
    bytes: @everything.bytes - @alive.bytes,
  }

  "Alive:   {amount_text(@alive)}\nGarbage: {amount_text(garbage)}\n"
}

fn amount_text(amount: Amount) -> Text {
  "{amount.bytes.with_noun("byte")} in {amount.objects.with_noun("object")}"
}

fn Report.holder_table(self) -> Text {
  var rows: List<List<Text>> = [["", "retained", "share", "objects", "own", "holder", "dominator"]]
  for i, holder in @biggest {
    rows.push([
      "{i + 1}.",
      holder.retained.bytes.with_commas(),
      percentage(holder.retained.bytes, @alive.bytes),
      holder.retained.objects.with_commas(),
      Int(@heap.columns.sizes[holder.object]).with_commas(),
      @describe(holder.object),
      if holder.dominator == root_set { "-" } else { @describe(holder.dominator) },
    ])
  }

  if @together is some(all) {
    rows.push([
      "",
      all.retained.bytes.with_commas(),
      percentage(all.retained.bytes, @alive.bytes),
      all.retained.objects.with_commas(),
      all.own.bytes.with_commas(),
      "({all.own.objects.with_commas()} in all)",
    ])
  }

  unicode.format_table(rows, [:right; 5])
}

fn Report.chain_table(self, chain: Chain) -> Text {
  var rows = chain.head.map(step => @step_row(step))
  if chain.skipped > 0 {
    rows.push(["", "...", "({chain.skipped.with_commas()} more steps)"])
  }

  for step in chain.tail { rows.push(@step_row(step)) }
  unicode.format_table(rows, [])
}

// The empty cell indents the row.
fn Report.step_row(self, step: Step) -> List<Text> {
  label = @heap.columns.labels[step.reference]
  place = if label.is_element() {
    "[{label.number()}]"
  } else if step.holder == root_set {
    printed(@heap.columns.names[label.number()])
  } else {
    ".{printed(@heap.columns.names[label.number()])}"
  }

  ["", if step.holder == root_set { "root {place}" } else { place }, "-> {@describe(step.object)}"]
}

fn Report.describe(self, object: u32) -> Text {
  number = if @numbers is some(numbers) { numbers[object] } else { object }
  "{printed(@heap.type_name(object))} #{number}"
}
