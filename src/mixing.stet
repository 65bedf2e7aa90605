// How ballots are mixed so that no count is small enough to give a voter away. It's generic, so it
// can't look at a ballot, and what it decides says nothing about anyone's choices.

// Every order is equally likely, and there's no seed from which to work it out again.
pub fn shuffle<T>(edit items: [T]) {
  claim is_permutation(items, old items)

  for at in reverse 1..items.size { items.swap(at, Random.below(at + 1)) }
}

// How many of the ballots at hand to count now. While more may be accepted, a whole group's worth
// is held back, so that even one late ballot has others to be mixed with.
pub fn number_to_count(at_hand: Size, smallest: Size, expects_more: Bool) -> Size {
  claim result == 0 or smallest <= result <= at_hand
  claim if expects_more and result > 0 { at_hand - result >= smallest }

  // Nothing waits for ever.
  claim if not expects_more and at_hand >= smallest { result == at_hand }

  claim result == to_count(at_hand, smallest, expects_more)

  free = if expects_more { at_hand - smallest } else { at_hand }
  if free >= smallest { free } else { 0 }
}

pub spec fn to_count(at_hand: Int, smallest: Int, expects_more: Bool) -> Int {
  if expects_more {
    if at_hand >= 2 * smallest { at_hand - smallest } else { 0 }
  } else if at_hand >= smallest {
    at_hand
  } else {
    0
  }
}
