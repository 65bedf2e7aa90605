// An election's votes by group. A ballot is added as it's opened, whether it's then counted or held
// back. Only the sums are kept, since one count may add a single ballot to an entry.
import ./ballot { Figure }
import ./ballot_box { Accepted, Batch }
import ./election { Race, Setup }
import ./mixing { Pile }

// `groups` are all those whose ballots belong here, and `batch` names the ones that have any.
pub data Entry { groups: List<Text>, batch: Batch }

pub data Breakdown { entries: List<Entry> }

// Settles which groups are reported together, from what's accepted at closing. It has no votes yet.
pub fn Breakdown.new(setup: Setup, accepted: [Accepted]) -> Breakdown {
  claim every entry in result.entries {
    every figure: Figure {
      if figure.is_in(setup.races) { entry.batch.number(figure) == 0 }
    }
  }

  by_group = accepted.group_by(it => it.group)
  piles = by_group
    .map((group, ballots) => Pile { groups: [group], ballots })
    .sorted_by(pile => pile.groups)

  var combined = mixing.combine(piles, setup.rules.smallest_group)
  empty = setup.groups.filter(group => not by_group.has(group)).map(group => Text(group)).sorted()
  if combined.find_min_by(pile => pile.ballots.size) is some(at) {
    combined[at].groups.append(empty)
  } else {
    combined.push(Pile { groups: empty })
  }

  no_votes = ballot_box.merge([], setup.races)
  Breakdown { entries: combined.map(pile => Entry { groups: pile.groups, batch: no_votes }) }
}

// The names keep the order that they were given at closing, whichever count brought them.
pub fn Entry.add(edit self, added: Batch, races: [Race]) {
  claim @groups == old @groups
  claim every figure: Figure {
    if figure.is_in(races) {
      @batch.number(figure) == old @batch.number(figure) + added.number(figure)
    }
  }

  named = @groups.filter(group => @batch.groups.has(group) or added.groups.has(group))
  @batch = Batch { ..ballot_box.merge([@batch, added], races), groups: named }
}

// Only an election with no ballots has an empty entry.
pub fn Breakdown.batches(self) -> List<Batch> {
  @entries.filter(entry => entry.batch.ballots > 0).map(entry => entry.batch)
}
