// The fastest matcher, for menus with no released letter to pick. Its weights have 32 bits, which
// leaves no room for released letters or avoided ones.
import graph
import ./aims { Aim }
import ./puzzle { Choice }

// Going without a letter isn't packed with the other aims, and has the heaviest weight there is.
const no_letter_weight = u32.max_value()

table is_packed(aim: Aim) -> Bool {
  :any_letter or :released_letter or :unavoided_letter => false
  :familiar_letter or :one_keystroke or :low_rank      => true
}

// `columns` numbers the letters, and no answer can have more than `max_picks`.
pub fn cheapest(
  options: [List<Choice>],
  columns: Map<Char, Size>,
  max_picks: Size,
) -> List<Choice?> {
  // A label that's matched with a letter that it doesn't have gets none, and costs the same as
  // that.
  var costs = List.filled(options.size * columns.size, no_letter_weight)

  // The cap keeps all the picks together lighter than one missing letter. No weight reaches it
  // with up to 250 picks, but with more, the later aims may be mixed.
  cap = Int(no_letter_weight) / (max_picks + 1)
  for row, choices in options {
    for choice in choices {
      weight = Int(aims.weight(choice, aims.narrow_max_picks, is_packed))
      costs[row * columns.size + columns[choice.letter]] = u32(min(weight, cap))
    }
  }

  letters = columns.keys()
  assigned = graph.min_cost_assignment(options.size, columns.size, costs)
  List.filled_by(options.size, row => {
    letter = letters[try assigned[row]]
    copy options[row].first_where(choice => choice.letter == letter)
  })
}
