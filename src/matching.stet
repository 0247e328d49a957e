// Shares out letters among labels that are all visible together.
import graph
import ./puzzle { Choice, Cost }

// The labels with no letter, the unfamiliar letters, those that need an extra key, and the sum of
// the ranks. Tuples compare from the left, so no amount of a later part makes up for an earlier
// one.
pub type Total = (Int, Int, Int, Int)

pub fn total(picks: [Choice?]) -> Total {
  var missing = 0, unfamiliar = 0, extra_keys = 0, ranks = 0
  for pick in picks {
    cost = pick?.cost else {
      missing += 1
      continue
    }

    if cost.is_unfamiliar { unfamiliar += 1 }
    if cost.needs_extra_key { extra_keys += 1 }
    ranks += cost.rank
  }

  (missing, unfamiliar, extra_keys, ranks)
}

const no_letter_weight = u32.max_value()

// A matching needs each cost as one number. With a byte for each part, their sums are in the same
// order as their Totals, for up to 250 picks. Beyond that, the cap still keeps one more letter
// ahead of all the other parts.
fn weight(cost: Cost, max_picks: Size) -> u32 {
  packed = (if cost.is_unfamiliar { 1 << 24 } else { 0 })
    + (if cost.needs_extra_key { 1 << 16 } else { 0 })
    + Int(cost.rank)
  u32(min(packed, Int(no_letter_weight) / (max_picks + 1)))
}

// The cheapest way to pick at most one choice from each list, with no letter picked twice.
pub fn cheapest(options: [List<Choice>]) -> List<Choice?> {
  var columns = Map<Char, Size>()
  for choices in options {
    for choice in choices {
      if not columns.has(choice.letter) { columns.put(choice.letter, columns.size) }
    }
  }

  // A label that's matched with a letter that it doesn't have gets none, and costs the same as
  // that.
  var costs = List.filled(options.size * columns.size, no_letter_weight)
  max_picks = min(options.size, columns.size)
  for row, choices in options {
    for choice in choices {
      costs[row * columns.size + columns[choice.letter]] = weight(choice.cost, max_picks)
    }
  }

  letters = columns.keys()
  var picks = List<Choice?>()
  for row, column in graph.min_cost_assignment(options.size, columns.size, costs) {
    picks.push(
      options[row].first_where(choice => column is some(at) and choice.letter == letters[at])
    )
  }

  picks
}
