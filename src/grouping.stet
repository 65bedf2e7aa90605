// Decides which reporting groups are put together, by how many ballots each has.

// One reporting group, or several that have been combined, and their number of ballots.
pub data Pile { groups: List<Text> = [], ballots: Size = 0 }

fn Pile.absorb(edit self, take other: Pile) {
  Pile { groups, ballots } = take other
  @groups.append(groups)
  @ballots += ballots
}

spec fn size_of(piles: [Pile]) -> Int { piles.sum(pile => pile.ballots) }

pub spec fn mentions(piles: [Pile], group: Text) -> Int {
  piles.sum(pile => pile.groups.count_of(group))
}

// Whether it has as many ballots as its groups do, if `origins` has the group of each ballot.
pub spec fn Pile.is_whole(self, origins: [Text]) -> Bool {
  @ballots == @groups.sum(group => origins.count_of(group))
}

// A pile that's large enough stands alone. Smaller ones are put together, in order, until they're
// large enough too, and any that are left over join the smallest pile. Empty ones are dropped.
pub fn combine(piles: [Pile], smallest: Size) -> List<Pile> {
  claim if size_of(piles) >= smallest {
    every pile in result { pile.ballots >= smallest }
  }

  claim size_of(result) == size_of(piles)

  claim result.size <= 1 or every pile in result { pile.ballots >= smallest }

  // A group's name goes with its ballots.
  claim if every pile in piles { pile.ballots > 0 } {
    every group: Text { mentions(result, group) == mentions(piles, group) }
  }

  claim every origins: List<Text> {
    if every pile in piles { pile.is_whole(origins) } {
      every pile in result { pile.is_whole(origins) }
    }
  }

  var done = List<Pile>(), small = Pile {}
  for seen, pile in piles {
    invariant size_of(done) + small.ballots == size_of(piles[..seen])
    invariant small.ballots > 0 or small.groups.size == 0
    invariant if every it in piles { it.ballots > 0 } {
      every group: Text {
        mentions(done, group) + small.groups.count_of(group) == mentions(piles[..seen], group)
      }
    }

    invariant every origins: List<Text> {
      if every it in piles { it.is_whole(origins) } {
        small.is_whole(origins) and every it in done { it.is_whole(origins) }
      }
    }

    if pile.ballots == 0 { continue }

    if pile.ballots >= smallest {
      done.push(pile)
    } else {
      small.absorb(pile)
      if small.ballots >= smallest { done.push(replace(edit small, Pile {})) }
    }
  }

  if small.ballots == 0 { return done }

  at = done.find_min_by(pile => pile.ballots) else return [small]
  done[at].absorb(small)
  done
}
