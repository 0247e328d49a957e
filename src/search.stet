// Finds the cheapest letters for labels that are spread over several menus, by branch and bound.
//
// Each label is given one of its menus as a home, and each home is matched by itself. That ignores
// some clashes, so no real answer can be cheaper. If one of them happens, the search tries both
// ways out: the visiting label keeps the letter and its neighbors can't have it, or it gives it up.
import ./aims { Total }
import ./matching
import ./puzzle { Choice, Menu }

// `picks` is the cheapest answer found, if one beat the cost that was given.
pub data Found { picks: List<Choice?>?, is_complete: Bool }

type Layout { menus: List<Menu>, homes: List<Menu>, home_of: List<Size> }

// What each label may still choose from, the matchings of the homes, and their total.
type Branch { options: List<Frozen<List<Choice>>>, picks: List<Choice?>, cost: Total }

// The menus hold positions in `options`, and every label is in one. The problem is as hard as
// coloring a graph, so the search stops after `max_branches`.
pub fn cheapest(
  options: [List<Choice>],
  menus: [Menu],
  cost_to_beat: Total,
  max_branches: Int,
) -> Found {
  layout = Layout.new(options.size, menus)
  picks: List<Choice?> = List.filled(options.size, none)
  var root = Branch {
    options: options.map(choices => Frozen.of(choices)),
    cost: aims.total(picks),
    picks,
  }

  root.rematch(layout, Set.of(layout.home_of))

  var best: List<Choice?>? = none, best_cost = cost_to_beat, tried = 0
  var stack: List<Branch> = [root]
  while stack.pop() is some(branch) {
    if branch.cost >= best_cost { continue }
    (visitor, pick) = branch.find_clash(layout) else {
      best = branch.picks
      best_cost = branch.cost
      continue
    }

    if tried >= max_branches { return Found { picks: best, is_complete: false } }
    tried += 1

    // The cheaper way goes on top, to be tried first.
    kept = branch.keeping(layout, visitor, pick)
    given_up = branch.without(layout, [visitor], pick.letter)
    stack.append(if kept.cost <= given_up.cost { [given_up, kept] } else { [kept, given_up] })
  }

  Found { picks: best, is_complete: true }
}

// A label's home is its largest menu, where a matching has the most to say about it.
fn Layout.new(label_count: Size, menus: [Menu]) -> Layout {
  by_size = menus.sorted_by(menu => -menu.size)
  var homes = List.filled(menus.size, List<Size>()), home_of = List<Size>()
  var largest: List<Size?> = List.filled(label_count, none)
  for at, menu in by_size {
    for label in menu {
      if largest[label] is none { largest[label] = at }
    }
  }

  for label, menu in largest {
    home = menu else panic("every label is in a menu")
    homes[home].push(label)
    home_of.push(home)
  }

  Layout { menus: by_size, homes, home_of }
}

fn Branch.rematch(edit self, layout: Layout, homes: Set<Size>) {
  for home in homes {
    labels = layout.homes[home]
    for at, pick in matching.cheapest(labels.map(label => @options[label].value)) {
      was = replace(edit @picks[labels[at]], pick)
      @cost.change_pick(was, pick)
    }
  }
}

// Returns a label that clashes in a menu that isn't its home, with its pick.
fn Branch.find_clash(self, layout: Layout) -> (Size, Choice)? {
  var holders = Map<Char, Size>()
  for at, menu in layout.menus {
    holders.clear()
    for label in menu {
      pick = @picks[label] else continue
      if holders.get(pick.letter) is some(other) {
        visitor = if layout.home_of[label] == at { other } else { label }
        return (visitor, @picks[visitor] else panic("a holder has a pick"))
      }

      holders.put(pick.letter, label)
    }
  }

  none
}

fn Branch.keeping(self, layout: Layout, label: Size, pick: Choice) -> Branch {
  var neighbors = List<Size>()
  for menu in layout.menus {
    if menu.has(label) { neighbors.extend(menu.filter(other => other != label)) }
  }

  var narrowed = copy self
  narrowed.options[label] = Frozen.of([pick])
  narrowed.without(layout, neighbors, pick.letter)
}

// Takes a letter away from some labels. A home is only matched again if it was using that choice.
fn Branch.without(take self, layout: Layout, labels: [Size], letter: Char) -> Branch {
  var homes = Set<Size>()
  for label in labels {
    @options[label] = Frozen.of(@options[label].filter(choice => choice.letter != letter))
    if @picks[label]?.letter == letter { homes.add(layout.home_of[label]) }
  }

  @rematch(layout, homes)
  self
}
