// The matcher that weighs every aim, in a menu of any size. Its weights are too wide for the graph
// library, whose costs have 32 bits.
//
// It's the Hungarian method. Labels join one at a time, each by the cheapest chain of moves: it
// takes a letter, whose holder takes another, until one finds a free letter or goes without.
import ./aims
import ./puzzle { Choice }

// Of the cheapest answers, this returns one that has the most picks in common with `usual`.
pub fn cheapest(options: [List<Choice>], usual: [Choice?], max_picks: Size) -> List<Choice?> {
  lightest(options, (label, pick) => {
    // All the usual picks together are worth less than the smallest step of an aim.
    is_usual = pick is not none and pick == usual[label]
    aims.weight(pick, max_picks, _ => true) * (max_picks + 1) - (if is_usual { 1 } else { 0 })
  })
}

// A label takes this pick, and `cost` is that of the whole chain that leads to it.
data Move { label: Size, pick: Choice?, cost: i128 }

fn is_cheaper(a: Move, b: Move) -> Bool { a.cost < b.cost }

// Once each letter's price is added to its weights, every label has its cheapest pick. So a chain
// never gets cheaper as it grows, and the first one to end is the best.
type Matching { picks: List<Choice?>, holders: Map<Char, Holder> = Map() }
data Holder { label: Size, price: i128 = 0 }

// Picks at most one choice from each list, with no letter twice, for the least sum of weights.
// `weight` is given a label's position and its pick.
fn lightest(options: [List<Choice>], weight: fn(Size, Choice?) -> i128) -> List<Choice?> {
  var matching = Matching { picks: List.filled(options.size, none) }
  for label in 0..options.size {
    (last, takers) = matching.cheapest_chain(label, options, weight)
    for letter, move in takers { matching.holders[letter].price += last.cost - move.cost }
    matching.make_moves(last, takers)
  }

  matching.picks
}

// Returns the chain's last move, and the cheapest move onto each held letter that was tried.
fn Matching.cheapest_chain(
  self,
  first: Size,
  options: [List<Choice>],
  weight: fn(Size, Choice?) -> i128,
) -> (Move, Map<Char, Move>) {
  var moves = Heap<Move>(), takers = Map<Char, Move>(), label = first, spent: i128 = 0
  loop {
    moves.push(Move { label, pick: none, cost: spent + weight(label, none) }, is_cheaper)
    for pick in options[label] {
      price = @holders.get(pick.letter)?.price else 0  // A free letter has no price.
      moves.push(Move { label, pick, cost: spent + weight(label, pick) + price }, is_cheaper)
    }

    while moves.peek()?.pick is some(pick) and takers.has(pick.letter) { moves.pop(is_cheaper) }
    move = moves.pop(is_cheaper) else panic("a label can always go without")
    letter = move.pick?.letter else return (move, takers)
    holder = @holders.get(letter) else return (move, takers)
    takers.put(letter, move)
    label = holder.label
    spent = move.cost - weight(label, @picks[label]) - holder.price
  }
}

// Goes back from a chain's last move. Each leaves a letter for the move before it.
fn Matching.make_moves(edit self, last: Move, takers: Map<Char, Move>) {
  var move = last
  loop {
    if move.pick is some(pick) {
      @holders.get_or_insert(pick.letter, Holder { label: move.label }).label = move.label
    }

    left = replace(edit @picks[move.label], move.pick) else return
    move = takers[left.letter]
  }
}
