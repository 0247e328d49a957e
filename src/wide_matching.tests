import graph
import random
import ./puzzle { Cost }

const alphabet = "abcdefghijklmnopqrst".char_list()
const no_letter_weight = 300

fn weight_of(pick: Choice?) -> Int {
  if pick is some(choice) { choice.cost.rank } else { no_letter_weight }
}

// The library's table has a column for each letter, and enough others for every label to go
// without.
fn least_weight(options: [List<Choice>]) -> Int {
  width = alphabet.size + options.size
  costs = options.flat_map(
    choices => List.filled_by(
      width,
      column => u32(
        weight_of(choices.first_where(choice => choice.letter == alphabet.get(column)))
      ),
    )
  )

  var sum = 0
  for row, column in graph.min_cost_assignment(options.size, width, costs) {
    sum += costs[row * width + (column else panic("there are more columns than rows"))]
  }

  sum
}

test "the picks are as cheap as the library's, with weights far beyond 64 bits" (seed: u32) {
  var rng = random.new(seed)
  options = List.filled_by(
    rng.below(40),
    _ => rng.sample(alphabet, rng.below(6))
      .map(letter => Choice { letter, cost: Cost { rank: u8(rng.below(256)) } }),
  )

  picks = lightest(options, (_, pick) => i128(weight_of(pick) - 100) * Int.max_value())
  letters = picks.filter_map(pick => pick?.letter)
  expect Set.of(letters).size == letters.size and picks.size == options.size
  for label, pick in picks {
    if pick is some(choice) { expect options[label].has(choice) }
  }

  expect picks.sum(weight_of) == least_weight(options)
}
