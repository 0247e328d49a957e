// Shares out letters among labels that are all visible together, by the matcher that suits them.
//
// The wide matcher alone would find a cheapest answer for any menu. The other two are kept because
// each settles ties in its own way, so dropping one would change the letters that users get. The
// assignment is also the fastest, and a search matches menus many times over.
import ./assignment_matching
import ./flow_matching
import ./puzzle { Choice }
import ./wide_matching

// The cheapest way to pick at most one choice from each list, with no letter picked twice.
pub fn cheapest(options: [List<Choice>]) -> List<Choice?> {
  var columns = Map<Char, Size>()  // numbers the letters, in the order that they first appear
  var has_released = false, has_avoided = false
  for choices in options {
    for choice in choices {
      if not columns.has(choice.letter) { columns.put(choice.letter, columns.size) }
      if choice.cost.is_released { has_released = true }
      if choice.cost.is_avoided { has_avoided = true }
    }
  }

  max_picks = min(options.size, columns.size)
  usual = if has_released {
    flow_matching.cheapest(options, columns, max_picks)
  } else {
    assignment_matching.cheapest(options, columns, max_picks)
  }

  // Only the wide matcher weighs avoided letters. It settles ties in favor of the usual answer, so
  // that --avoid gives no label another letter for nothing.
  if has_avoided { wide_matching.cheapest(options, usual, max_picks) } else { usual }
}
