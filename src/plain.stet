// The plain way to a report, which has the whole snapshot in memory and finds every object's
// dominator. It takes whatever the quick way declines.
import parallel
import ./chains { Routes }
import ./holders { Holder, Holders, are_biggest, none_is_overlooked }
import ./report { Layout, Report }
import ./retention { is_alive, retained_bytes }
import ./selection { Selection, is_selected }
import ./snapshot { Snapshot }
import ./spellings
import ./together { Together }

pub fn examine(take heap: Snapshot, layout: Layout) -> Report {
  claim result.heap == old heap and result.numbers is none and result.layout == layout
  claim result.alive.is_all_alive(old heap)
  claim are_biggest(
    old heap,
    result.biggest,
    layout.top,
    holder => is_selected(old heap, layout.only_type, holder.object)
      and not (layout.fold and holder.is_inner_link(old heap)),
  )

  claim match layout.only_type {
    none => result.together is none
    some(name) => result.together is some(all) and all.is_true_of(old heap, name, (old heap).size())
  }

  // Without folding, nothing of a wanted type that's left off the list retains more than something
  // that's on it.
  claim every object in 1..(old heap).size() {
    if not layout.fold
        and is_alive(old heap, object)
        and is_selected(old heap, layout.only_type, object)
        and not result.biggest.any(holder => holder.object == object) {
      result.biggest.size == layout.top and every holder in result.biggest {
        retained_bytes(old heap, object) <= holder.retained.bytes
      }
    }
  }

  (holders, routes) = parallel.both_complete(() => Holders.of(heap), () => Routes.find(heap))
  spelled = if layout.fold { spellings.of(heap.columns.names) } else { List<Int>() }
  selection = Selection.of(heap, layout.only_type)
  biggest = holders.biggest(layout.top, holder => {
    selection.has(heap, holder.object) and not (layout.fold and holder.is_folded(heap, spelled))
  })

  prove every object in 1..heap.size() {
    if is_alive(heap, object) {
      any holder: Holder { holder.object == object and holder.is_true_of(heap) }
    }
  } by {
    none_is_overlooked(holders, object)
  }

  together = layout.only_type.map(name => Together.of(heap, name))
  Report.of_whole(heap, routes, layout, holders.total(), biggest, together)
}
