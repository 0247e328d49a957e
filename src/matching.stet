// Shares out letters among labels that are all visible together.
import graph
import ./puzzle { Choice, Cost }
import ./wide_matching

// The labels with no letter, the released letters (negated), the unfamiliar letters, the avoided
// ones, those that need an extra key, and the sum of the ranks. Tuples compare from the left, so no
// amount of a later part makes up for an earlier one.
pub type Total = (Int, Int, Int, Int, Int, Int)

pub fn total(picks: [Choice?]) -> Total {
  var missing = 0, released = 0, unfamiliar = 0, avoided = 0, extra_keys = 0, ranks = 0
  for pick in picks {
    cost = pick?.cost else {
      missing += 1
      continue
    }

    if cost.is_released { released += 1 }
    if cost.is_unfamiliar { unfamiliar += 1 }
    if cost.is_avoided { avoided += 1 }
    if cost.needs_extra_key { extra_keys += 1 }
    ranks += cost.rank
  }

  (missing, -released, unfamiliar, avoided, extra_keys, ranks)
}

const no_letter_weight = u32.max_value()

// A matching needs each cost as one number. With a byte for each part, their sums are in the same
// order as their Totals, for up to 250 picks. Beyond that, the cap still keeps one more letter
// ahead of all the other parts.
fn weight(cost: Cost, max_picks: Size) -> u32 {
  packed = (if cost.is_unfamiliar { 1 << 24 } else { 0 })
    + (if cost.needs_extra_key { 1 << 16 } else { 0 })
    + Int(cost.rank)
  u32(min(packed, Int(no_letter_weight) / (max_picks + 1)))
}

// The cheapest way to pick at most one choice from each list, with no letter picked twice.
pub fn cheapest(options: [List<Choice>]) -> List<Choice?> {
  var columns = Map<Char, Size>(), has_released = false, has_avoided = false
  for choices in options {
    for choice in choices {
      if not columns.has(choice.letter) { columns.put(choice.letter, columns.size) }
      if choice.cost.is_released { has_released = true }
      if choice.cost.is_avoided { has_avoided = true }
    }
  }

  usual = if has_released { by_flow(options, columns) } else { by_assignment(options, columns) }

  if not has_avoided { return usual }

  // Neither of those has room in its weights for avoided letters. Their answer still settles ties,
  // so that no label gets another letter than usual for nothing.
  max_picks = min(options.size, columns.size)
  wide_matching.cheapest(options, (label, pick) => wide_weight(pick, usual[label], max_picks))
}

// Sums of these are in the same order as their Totals, for any number of picks. Of two with one
// Total, the one with more of the usual picks is less.
fn wide_weight(pick: Choice?, usual: Choice?, max_picks: Size) -> i128 {
  (missing, released, unfamiliar, avoided, extra_key, rank) = total([pick])
  base = max_picks + 1
  var packed: i128 = 0
  for part in [missing, released, unfamiliar, avoided, extra_key] {
    packed = (packed + part) * base
  }

  is_usual = pick is not none and pick == usual
  (packed * 256 + rank) * base - (if is_usual { 1 } else { 0 })
}

fn by_assignment(options: [List<Choice>], columns: Map<Char, Size>) -> List<Choice?> {
  // A label that's matched with a letter that it doesn't have gets none, and costs the same as
  // that.
  var costs = List.filled(options.size * columns.size, no_letter_weight)
  max_picks = min(options.size, columns.size)
  for row, choices in options {
    for choice in choices {
      costs[row * columns.size + columns[choice.letter]] = weight(choice.cost, max_picks)
    }
  }

  letters = columns.keys()
  var picks = List<Choice?>()
  for row, column in graph.min_cost_assignment(options.size, columns.size, costs) {
    picks.push(
      options[row].first_where(choice => column is some(at) and choice.letter == letters[at])
    )
  }

  picks
}

// The weights of an assignment have no room for released letters. A flow is slower, but it makes as
// many picks as it can by itself, so it needs no weight for a missing letter.
fn by_flow(options: [List<Choice>], columns: Map<Char, Size>) -> List<Choice?> {
  // The nodes are the labels, the letters, the source and the sink. The first edges are the
  // choices.
  source = options.size + columns.size
  sink = source + 1
  max_picks = min(options.size, columns.size)
  var edges = List<(Int, Int)>(), costs = List<u32>()
  for row, choices in options {
    for choice in choices {
      edges.push((row, options.size + columns[choice.letter]))
      costs.push(flow_weight(choice.cost, max_picks))
    }
  }

  for label in 0..options.size { edges.push((source, label)) }
  for letter in options.size..source { edges.push((letter, sink)) }
  costs.grow_to(edges.size, 0)

  network = graph.Network.from_edges(sink + 1, edges) else panic("each edge joins two nodes")
  flow = network.min_cost_flow(source, sink, List.filled(edges.size, u32(1)), costs, max_picks)
  var picks: List<Choice?> = List.filled(options.size, none)
  for edge, choice in options.flat_map(choices => choices) {
    if flow.edge_flows[edge] > 0 { picks[edges[edge].0] = choice }
  }

  picks
}

// Sums of these are in the same order as their Totals, for up to 250 picks. Beyond that, the cap
// only mixes the last two parts.
fn flow_weight(cost: Cost, max_picks: Size) -> u32 {
  unfamiliar = Int(u32.max_value()) / (max_picks + 3)
  last_parts = (if cost.needs_extra_key { 1 << 16 } else { 0 }) + Int(cost.rank)
  u32(
    (if cost.is_released { 0 } else { unfamiliar * (max_picks + 1) })
      + (if cost.is_unfamiliar { unfamiliar } else { 0 })
      + min(last_parts, unfamiliar / (max_picks + 1))
  )
}
