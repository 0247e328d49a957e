// Shares out letters among labels that are all visible together.
import graph
import ./puzzle { Choice, no_letter_cost }

pub fn cost_of(pick: Choice?) -> Int { pick?.cost else no_letter_cost }

// The cheapest way to pick at most one choice from each list, with no letter picked twice.
pub fn cheapest(options: [List<Choice>]) -> List<Choice?> {
  var columns = Map<Char, Size>()
  for choices in options {
    for choice in choices {
      if not columns.has(choice.letter) { columns.put(choice.letter, columns.size) }
    }
  }

  // A label that's matched with a letter that it doesn't have gets none, and costs the same as
  // that.
  var costs = List.filled(options.size * columns.size, no_letter_cost)
  for row, choices in options {
    for choice in choices {
      costs[row * columns.size + columns[choice.letter]] = choice.cost
    }
  }

  letters = columns.keys()
  var picks = List<Choice?>()
  for row, column in graph.min_cost_assignment(options.size, columns.size, costs) {
    picks.push(
      options[row].first_where(choice => column is some(at) and choice.letter == letters[at])
    )
  }

  picks
}
