// Shares out letters among labels that are all visible together.
import graph
import ./aims { Aim }
import ./puzzle { Choice }
import ./wide_matching

// Going without a letter is the heaviest weight there is.
const no_letter_weight = u32.max_value()

// The other three aims fill 32 bits when they have room for this many picks.
const max_packed_picks = 255

table is_packed(aim: Aim) -> Bool {
  :any_letter or :released_letter or :unavoided_letter => false
  :familiar_letter or :one_keystroke or :low_rank      => true
}

// The cheapest way to pick at most one choice from each list, with no letter picked twice.
pub fn cheapest(options: [List<Choice>]) -> List<Choice?> {
  var columns = Map<Char, Size>(), has_released = false, has_avoided = false
  for choices in options {
    for choice in choices {
      if not columns.has(choice.letter) { columns.put(choice.letter, columns.size) }
      if choice.cost.is_released { has_released = true }
      if choice.cost.is_avoided { has_avoided = true }
    }
  }

  usual = if has_released { by_flow(options, columns) } else { by_assignment(options, columns) }

  if not has_avoided { return usual }

  // Neither of those has room in its weights for avoided letters. Their answer still settles ties,
  // so that no label gets another letter than usual for nothing.
  max_picks = min(options.size, columns.size)
  wide_matching.cheapest(options, (label, pick) => wide_weight(pick, usual[label], max_picks))
}

// Every aim is weighed, for any number of picks. One more digit after theirs counts the usual
// picks, so that it only settles ties.
fn wide_weight(pick: Choice?, usual: Choice?, max_picks: Size) -> i128 {
  is_usual = pick is not none and pick == usual
  aims.weight(pick, max_picks, _ => true) * (max_picks + 1) - (if is_usual { 1 } else { 0 })
}

fn by_assignment(options: [List<Choice>], columns: Map<Char, Size>) -> List<Choice?> {
  // A label that's matched with a letter that it doesn't have gets none, and costs the same as
  // that.
  var costs = List.filled(options.size * columns.size, no_letter_weight)
  max_picks = min(options.size, columns.size)

  // The cap keeps all the picks together lighter than one missing letter. It's only reached with
  // over 250 picks, and the later aims may then be mixed.
  cap = Int(no_letter_weight) / (max_picks + 1)
  for row, choices in options {
    for choice in choices {
      weight = Int(aims.weight(choice, max_packed_picks, is_packed))
      costs[row * columns.size + columns[choice.letter]] = u32(min(weight, cap))
    }
  }

  letters = columns.keys()
  var picks = List<Choice?>()
  for row, column in graph.min_cost_assignment(options.size, columns.size, costs) {
    picks.push(
      options[row].first_where(choice => column is some(at) and choice.letter == letters[at])
    )
  }

  picks
}

// The weights of an assignment have no room for released letters. A flow is slower, but it makes as
// many picks as it can by itself, so it needs no weight for a missing letter.
fn by_flow(options: [List<Choice>], columns: Map<Char, Size>) -> List<Choice?> {
  // The nodes are the labels, the letters, the source and the sink. The first edges are the
  // choices.
  source = options.size + columns.size
  sink = source + 1
  max_picks = min(options.size, columns.size)
  var edges = List<(Int, Int)>(), costs = List<u32>()
  for row, choices in options {
    for choice in choices {
      edges.push((row, options.size + columns[choice.letter]))
      costs.push(flow_weight(choice, max_picks))
    }
  }

  for label in 0..options.size { edges.push((source, label)) }
  for letter in options.size..source { edges.push((letter, sink)) }
  costs.grow_to(edges.size, 0)

  network = graph.Network.from_edges(sink + 1, edges) else panic("each edge joins two nodes")
  flow = network.min_cost_flow(source, sink, List.filled(edges.size, u32(1)), costs, max_picks)
  var picks: List<Choice?> = List.filled(options.size, none)
  for edge, choice in options.flat_map(choices => choices) {
    if flow.edge_flows[edge] > 0 { picks[edges[edge].0] = choice }
  }

  picks
}

// A weight has two parts. The major aims keep their order in a menu of any size. The minor ones get
// the room that's left, and may be mixed with each other if there are over 250 picks.
type Part = major | minor | unweighed

table part_of(aim: Aim) -> Part {
  :any_letter or :unavoided_letter     => :unweighed
  :released_letter or :familiar_letter => :major
  :one_keystroke or :low_rank          => :minor
}

fn flow_weight(choice: Choice, max_picks: Size) -> u32 {
  // A flow's costs can't be negative, so what a released letter gains is added to all of them.
  released_gain = max_picks + 1
  major = aims.weight(choice, max_picks, aim => part_of(aim) == :major) + released_gain
  heaviest_major = released_gain + 1  // That's an unfamiliar letter that wasn't released.

  // One unit is spared for the minor parts, which all the picks together mustn't fill.
  unit = Int(u32.max_value()) / (heaviest_major + 1)
  minor = aims.weight(choice, max_packed_picks, aim => part_of(aim) == :minor)
  u32(major * unit + min(minor, unit / (max_picks + 1)))
}
