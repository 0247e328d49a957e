// The matcher for menus with a released letter to pick. A flow is slower than an assignment, but it
// makes as many picks as it can by itself. So its 32 bits need no room for a missing letter, and
// have some for a released one. They have none for avoided letters.
import graph
import ./aims { Aim }
import ./puzzle { Choice }

// `columns` numbers the letters, and no answer can have more than `max_picks`.
pub fn cheapest(
  options: [List<Choice>],
  columns: Map<Char, Size>,
  max_picks: Size,
) -> List<Choice?> {
  // The nodes are the labels, the letters, the source and the sink. The first edges are the
  // choices.
  source = options.size + columns.size
  sink = source + 1
  var edges = List<(Int, Int)>(), costs = List<u32>()
  for row, choices in options {
    for choice in choices {
      edges.push((row, options.size + columns[choice.letter]))
      costs.push(weight(choice, max_picks))
    }
  }

  for label in 0..options.size { edges.push((source, label)) }
  for letter in options.size..source { edges.push((letter, sink)) }
  costs.grow_to(edges.size, 0)

  network = graph.Network.from_edges(sink + 1, edges) else panic("each edge joins two nodes")
  flow = network.min_cost_flow(source, sink, List.filled(edges.size, u32(1)), costs, max_picks)
  var picks: List<Choice?> = List.filled(options.size, none)
  for edge, choice in options.flat_map(choices => choices) {
    if flow.edge_flows[edge] > 0 { picks[edges[edge].0] = choice }
  }

  picks
}

// A weight has two parts. The major aims keep their order in a menu of any size. The minor ones get
// the room that's left, and may be mixed with each other if there are over 250 picks.
type Part = major | minor | unweighed

table part_of(aim: Aim) -> Part {
  :any_letter or :unavoided_letter     => :unweighed
  :released_letter or :familiar_letter => :major
  :one_keystroke or :low_rank          => :minor
}

fn weight(choice: Choice, max_picks: Size) -> u32 {
  // A flow's costs can't be negative, so what a released letter gains is added to all of them.
  released_gain = max_picks + 1
  major = Int(aims.weight(choice, max_picks, aim => part_of(aim) == :major)) + released_gain
  heaviest_major = released_gain + 1  // That's an unfamiliar letter that wasn't released.

  // One unit is spared for the minor parts, which all the picks together mustn't fill.
  unit = Int(u32.max_value()) / (heaviest_major + 1)
  minor = Int(aims.weight(choice, aims.narrow_max_picks, aim => part_of(aim) == :minor))
  u32(major * unit + min(minor, unit / (max_picks + 1)))
}
