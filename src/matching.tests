import random
import ./puzzle { Cost }

// A chain of labels, in which each prefers its own letter and can also take the next one. The label
// in front of them has `first`, and can also take the chain's first letter, which moves them all
// and costs it `entering`.
fn does_chain_move(size: Size, first: Cost?, moved: Cost, entering: Cost = Cost {}) -> Bool {
  var options: List<List<Choice>> = [[Choice { letter: letter(1), cost: entering }]]
  if first is some(cost) { options[0].push(Choice { letter: letter(0), cost }) }
  for at in 1..=size {
    options.push([
      Choice { letter: letter(at), cost: Cost {} },
      Choice { letter: letter(at + 1), cost: moved },
    ])
  }

  picks = cheapest(options)
  picks[0]?.letter == letter(1) and not picks.has(none)
}

fn letter(number: Int) -> Char {
  Char.of(u32(0x100 + number)) else panic("it's a small number")
}

test "in a menu of 250 labels, one part of a cost outweighs all of the lesser parts" {
  set_time_limit(120s)
  expect does_chain_move(249, Cost { needs_extra_key: true }, Cost { rank: 255 })
  expect does_chain_move(
    249,
    Cost { is_unfamiliar: true },
    Cost { needs_extra_key: true, rank: 255 },
  )
  expect not does_chain_move(249, Cost { rank: 248 }, Cost { rank: 1 })
}

test "in a menu of any size, one more letter outweighs all the rest" {
  set_time_limit(120s)
  worst = Cost { is_unfamiliar: true, needs_extra_key: true, rank: 255 }
  expect does_chain_move(each(249, 300), none, worst)
}

test "in a menu of any size, one released letter outweighs all of the lesser parts" {
  worst = Cost { is_unfamiliar: true, needs_extra_key: true, rank: 255 }
  released = Cost { is_released: true, is_unfamiliar: true }
  expect does_chain_move(each(1, 249, 600), Cost {}, worst, entering: released)
}

test "the lesser parts keep their order in a menu of 250 labels with released letters" {
  released = Cost { is_released: true }
  (first, moved, is_moved) = each(
    (Cost { is_unfamiliar: true }, Cost { needs_extra_key: true, rank: 255 }, true),
    (Cost { needs_extra_key: true }, Cost { rank: 255 }, true),
    (Cost { rank: 250 }, Cost { rank: 1 }, true),
    (Cost { rank: 248 }, Cost { rank: 1 }, false),
  )

  expect does_chain_move(249, Cost { ..first, is_released: true }, moved, released) == is_moved
}

test "one more letter outweighs any number of released ones" {
  var options: List<List<Choice>> = [[Choice { letter: letter(1), cost: Cost {} }]]
  for at in 1..=300 {
    options.push([
      Choice { letter: letter(at), cost: Cost { is_released: true } },
      Choice { letter: letter(at + 1), cost: Cost { is_unfamiliar: true } },
    ])
  }

  expect not cheapest(options).has(none)
}

test "with avoided letters, each part outweighs all of the lesser parts in a menu of any size" {
  avoided = Cost { is_avoided: true }
  worst = Cost { is_unfamiliar: true, is_avoided: true, needs_extra_key: true, rank: 255 }
  size = each(1, 249, 600)
  expect does_chain_move(size, none, worst)
  expect does_chain_move(size, Cost {}, worst, entering: Cost { is_released: true })
  expect does_chain_move(size, Cost { is_unfamiliar: true }, Cost { ..worst, is_unfamiliar: false })
  expect does_chain_move(size, avoided, Cost { needs_extra_key: true, rank: 255 })
  expect does_chain_move(
    size,
    Cost { ..avoided, needs_extra_key: true },
    Cost { rank: 255 },
    avoided,
  )
}

// Up to 30 labels, which each have three of 20 letters. There are few ranks, so ties are common.
fn random_options(seed: Int) -> List<List<Choice>> {
  var rng = random.new(seed)
  alphabet = List.filled_by(20, at => letter(at))
  List.filled_by(rng.below(31), _ => rng.sample(alphabet, 3).map(char => Choice {
    letter: char,
    cost: Cost {
      is_released: rng.chance(0.02),
      is_unfamiliar: rng.chance(0.7),
      needs_extra_key: rng.chance(0.2),
      rank: u8(rng.below(3)),
    },
  }))
}

test "an avoided letter that nobody needs changes no pick, even in a tie" (seed: u32) {
  options = random_options(seed)
  spare = Choice { letter: 'z', cost: Cost { rank: 1 } }
  better = Choice { letter: 'a', cost: Cost {} }
  avoided = Choice { ..spare, cost: Cost { is_avoided: true, rank: 1 } }
  expect cheapest(options + [[better, avoided]]) == cheapest(options + [[better, spare]])
}
