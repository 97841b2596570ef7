// The quick way to a report, which works on a snapshot where it's stored. Whatever it declines is
// left to the plain way, which reads the snapshot whole.
import ./grain { Grain }
import ./graph { Graph }
import ./growth { Census }
import ./spanning { Spanning }
import ./stored { Declined, Stored }
import ./tally { Tally }

pub fn census(heap: Stored, grain: Grain = Grain {}) -> Census fails Declined {
  graph = Graph.of(heap, grain, has_amounts: false)
  growth.by_name(heap.names, Tally.of(heap, graph, Spanning.of(graph).alive).by_type)
}
