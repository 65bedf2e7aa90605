// An election's votes by group. A ballot is added as it's opened, whether it's then counted or held
// back. Only the sums are kept, since one count may add a single ballot to an entry. Once the
// election is final, those of a race that's hidden are erased.
part proofs/erased

import server/store
import ./ballot { Figure, Tally }
import ./ballot_box { Accepted }
import ./earlier_releases { EntryV1 }
import ./election { Race, Setup }
import ./grouping { Pile }
import ./votes { Votes }

// Groups that are reported together.
pub data Entry {
  groups: List<Text>,      // all those whose ballots belong here
  named: List<Text> = [],  // those of them that have any
  votes: Votes,
}

pub Entry is store.Row {
  version = 2
  fn upgrade(take old: EntryV1) -> Entry { old.upgraded() }
}

pub data Breakdown { entries: List<Entry> }

// Settles which groups are reported together, from what's accepted at closing. It has no votes yet.
pub fn Breakdown.new(setup: Setup, accepted: [Accepted]) -> Breakdown {
  claim every entry in result.entries {
    every figure: Figure {
      if figure.is_in(setup.races) { entry.votes.number(figure) == 0 }
    }
  }

  // Each of the election's groups belongs to just one entry.
  claim every group: Text {
    result.entries.sum(entry => entry.groups.count_of(group))
      == if accepted.any(it => it.group == group)
          or setup.groups.any(name => name[..] == group[..]) {
            1
          } else {
            0
          }
  }

  // Unless there's only one entry, each one's groups already have enough ballots.
  spec origins = accepted.map(it => it.group)
  claim result.entries.size == 1 or every entry in result.entries {
    entry.groups.sum(group => origins.count_of(group)) >= setup.rules.smallest_group
  }

  by_group = accepted.group_by(it => it.group)
  piles = by_group
    .map((group, ballots) => Pile { groups: [group], ballots: ballots.size })
    .sorted_by(pile => pile.groups)

  prove every pile in piles { pile.ballots > 0 and pile.is_whole(origins) }
  prove every group: Text {
    grouping.mentions(piles, group) == if by_group.has(group) { 1 } else { 0 }
  }

  var combined = grouping.combine(piles, setup.rules.smallest_group)
  prove every pile in combined { pile.is_whole(origins) }
  empty = setup.groups.filter(group => not by_group.has(group)).map(group => Text(group)).sorted()
  spec unsorted = setup.groups.filter(group => not by_group.has(group)).map(group => Text(group))
  prove setup.groups.all_distinct(it => it)
  prove unsorted.all_distinct(it => it)
  prove empty.all_distinct(it => it)
  prove every group: Text {
    unsorted.has(group)
      == (not by_group.has(group) and setup.groups.any(name => name[..] == group[..]))
  }

  prove every group: Text { empty.has(group) == unsorted.has(group) }
  prove every group: Text {
    empty.count_of(group) == if empty.has(group) { 1 } else { 0 }
  } by {
    once_each(empty, group)
  }

  prove every group: Text { by_group.has(group) == accepted.any(it => it.group == group) }
  prove empty.sum(group => origins.count_of(group)) >= 0
  spec joining = empty
  if combined.find_min_by(pile => pile.ballots) is some(at) {
    combined[at].groups.append(empty)
  } else {
    combined.push(Pile { groups: empty })
  }

  prove every group: Text {
    grouping.mentions(combined, group) == grouping.mentions(piles, group) + joining.count_of(group)
  }

  prove combined.size == 1 or every pile in combined {
    pile.groups.sum(group => origins.count_of(group)) >= setup.rules.smallest_group
  }

  no_votes = Votes.empty(setup.races)
  entries = combined.map(pile => Entry { groups: pile.groups, votes: no_votes })
  prove every group: Text {
    entries.sum(entry => entry.groups.count_of(group)) == grouping.mentions(combined, group)
  }

  Breakdown { entries }
}

// Adds the votes of ballots `from` these groups. The names keep the order that they were given at
// closing, whichever count brought them.
pub fn Entry.add(edit self, from: [Text], added: Votes, races: [Race]) {
  claim @groups == old @groups
  claim every figure: Figure {
    if figure.is_in(races) {
      @votes.number(figure) == old @votes.number(figure) + added.number(figure)
    }
  }

  @named = @groups.filter(group => @named.has(group) or from.has(group))
  @votes = Votes.sum([@votes, added], races)
}

// An entry is empty if the election has no ballots, or on paper, until one of its lots is counted.
pub fn Breakdown.with_ballots(self) -> List<Entry> {
  @entries.filter(entry => entry.votes.ballots > 0)
}

// If all of an entry's ballots share a mark, its tally would show that each of its voters made it.
// Then the race has no entry shown, since the total less the others would give that one away. No
// count leaves a final entry too small, but this doesn't rely on that. An erased race stays hidden.
pub fn is_hidden(entries: [Entry], setup: Setup, race_at: Size) -> Bool {
  claim result == any entry in entries { hides_race(entry, setup, race_at) }

  entries.any(entry => {
    (ballots, tally) = (entry.votes.ballots, entry.votes.tallies[race_at])
    ballots < setup.rules.smallest_group or tally.is_unanimous(ballots) or tally.is_empty()
  })
}

// Takes each hidden race's votes out of every entry.
pub fn Breakdown.erase_hidden(edit self, setup: Setup) {
  claim @is_erased_from(old self, setup)

  shown = @with_ballots()
  hidden = List.filled_by(setup.races.size, at => is_hidden(shown, setup, at))
  @entries = @entries.map(entry => {
    tallies = List.filled_by(setup.races.size, at => {
      if hidden[at] { Tally.empty(setup.races[at]) } else { entry.votes.tallies[at] }
    })

    Entry { ..entry, votes: Votes { ..entry.votes, tallies } }
  })
}

// Whether it has no votes in the races that `earlier` hides, and is otherwise the same.
pub spec fn Breakdown.is_erased_from(self, earlier: Breakdown, setup: Setup) -> Bool {
  @entries.size == earlier.entries.size and every n, was in earlier.entries {
    now = @entries[n]
    now.groups == was.groups
      and now.named == was.named
      and now.votes.ballots == was.votes.ballots
      and now.votes.tallies.size == setup.races.size
      and every at, tally in now.votes.tallies {
        if earlier.hides(setup, at) { tally.is_empty() } else { was.votes.tallies.get(at) == tally }
      }
  }
}

pub spec fn Breakdown.hides(self, setup: Setup, race_at: Size) -> Bool {
  any entry in @entries {
    entry.votes.ballots > 0 and hides_race(entry, setup, race_at)
  }
}

spec fn hides_race(entry: Entry, setup: Setup, race_at: Size) -> Bool {
  entry.votes.ballots < setup.rules.smallest_group
    or (entry.votes.tallies.get(race_at) is some(tally)
      and (tally.is_unanimous(entry.votes.ballots) or tally.is_empty()))
}

proof fn once_each(groups: [Text], group: Text) {
  require groups.all_distinct(it => it)
  claim groups.count_of(group) == if groups.has(group) { 1 } else { 0 }
}
