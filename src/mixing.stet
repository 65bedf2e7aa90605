// How ballots are mixed so that no count is small enough to give a voter away. It's generic, so it
// can't look at a ballot, and what it decides says nothing about anyone's choices.

// Every order is equally likely, and there's no seed from which to work it out again.
pub fn shuffle<T>(edit items: [T]) {
  claim is_permutation(items, old items)

  for at in reverse 1..items.size { items.swap(at, Random.below(at + 1)) }
}

// How many of the ballots at hand to count now. While more may be accepted, a whole group's worth
// is held back, so that even one late ballot has others to be mixed with.
pub fn number_to_count(at_hand: Size, smallest: Size, expects_more: Bool) -> Size {
  claim result == 0 or smallest <= result <= at_hand
  claim if expects_more and result > 0 { at_hand - result >= smallest }

  // Nothing waits for ever.
  claim if not expects_more and at_hand >= smallest { result == at_hand }

  claim result == to_count(at_hand, smallest, expects_more)

  free = if expects_more { at_hand - smallest } else { at_hand }
  if free >= smallest { free } else { 0 }
}

pub spec fn to_count(at_hand: Int, smallest: Int, expects_more: Bool) -> Int {
  if expects_more {
    if at_hand >= 2 * smallest { at_hand - smallest } else { 0 }
  } else if at_hand >= smallest {
    at_hand
  } else {
    0
  }
}

// The ballots of one reporting group, or of several that have been combined.
pub data Pile<T> { groups: List<Text> = [], ballots: List<T> = [] }

fn Pile.absorb(edit self, take other: Pile<T>) {
  Pile { groups, ballots } = take other
  @groups.append(groups)
  @ballots.append(ballots)
}

spec fn size_of<T: Copy>(piles: [Pile<T>]) -> Int { piles.sum(pile => pile.ballots.size) }

spec fn copies<T: Copy + Equal>(piles: [Pile<T>], ballot: T) -> Int {
  piles.sum(pile => pile.ballots.count(it => it == ballot))
}

pub spec fn mentions<T: Copy>(piles: [Pile<T>], group: Text) -> Int {
  piles.sum(pile => pile.groups.count_of(group))
}

// Whether it has as many ballots as its groups do, if `origins` has the group of each ballot.
pub spec fn Pile.is_whole(self, origins: [Text]) -> Bool {
  @ballots.size == @groups.sum(group => origins.count_of(group))
}

// A pile that's large enough stands alone. Smaller ones are put together, in order, until they're
// large enough too, and any that are left over join the smallest pile. Empty ones are dropped.
pub fn combine<T: Copy + Equal>(piles: [Pile<T>], smallest: Size) -> List<Pile<T>> {
  claim if size_of(piles) >= smallest {
    every pile in result { pile.ballots.size >= smallest }
  }

  claim every ballot: T { copies(result, ballot) == copies(piles, ballot) }

  claim result.size <= 1 or every pile in result { pile.ballots.size >= smallest }

  // A group's name goes with its ballots.
  claim if every pile in piles { pile.ballots.size > 0 } {
    every group: Text { mentions(result, group) == mentions(piles, group) }
  }

  claim every origins: List<Text> {
    if every pile in piles { pile.is_whole(origins) } {
      every pile in result { pile.is_whole(origins) }
    }
  }

  var done = List<Pile<T>>(), small = Pile<T> {}
  for seen, pile in piles {
    invariant size_of(done) + small.ballots.size == size_of(piles[..seen])
    invariant every ballot: T {
      copies(done, ballot) + small.ballots.count(it => it == ballot)
        == copies(piles[..seen], ballot)
    }

    invariant small.ballots.size > 0 or small.groups.size == 0
    invariant if every it in piles { it.ballots.size > 0 } {
      every group: Text {
        mentions(done, group) + small.groups.count_of(group) == mentions(piles[..seen], group)
      }
    }

    invariant every origins: List<Text> {
      if every it in piles { it.is_whole(origins) } {
        small.is_whole(origins) and every it in done { it.is_whole(origins) }
      }
    }

    if pile.ballots.is_empty() { continue }

    if pile.ballots.size >= smallest {
      done.push(pile)
    } else {
      small.absorb(pile)
      if small.ballots.size >= smallest { done.push(replace(edit small, Pile<T> {})) }
    }
  }

  if small.ballots.is_empty() { return done }

  at = done.find_min_by(pile => pile.ballots.size) else return [small]
  done[at].absorb(small)
  done
}
