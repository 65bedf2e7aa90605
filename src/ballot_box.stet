// Where ballots are kept. The tables are private, so this is the only module that can read one, and
// all that it gives out is tallies, and whether two readings of a lot agree.
import server/store
import ./ballot { Ballot, Figure }
import ./breakdown { Breakdown }
import ./election { Race, Setup }
import ./lot { Lot }
import ./mixing
import ./votes { Votes }

// Ballots that have lost their names, and the order that they came in.
data Bundle { ballots: List<Ballot> }

// The largest election's ballots wouldn't fit in one row, which can have 64 MiB.
const bundle_size = 1_000

pub type BallotBox {
  sealed: store.Table<(Text, Text), Ballot> = store.Table(),  // by election and serial
  held: store.Table<Text, Bundle> = store.Table(),            // by election, until its next count
  // by election and then in order, for a recount
  counted: store.Table<(Text, Int), Bundle> = store.Table(),
  // by election and lot, until it's counted
  readings: store.Table<(Text, Int), Bundle> = store.Table(),
}

pub BallotBox is store.Tables

pub fn BallotBox.new() -> BallotBox { BallotBox {} }

pub fn BallotBox.seal(edit self, election_id: Str, serial: Str, take ballot: Ballot) {
  @sealed.insert((election_id, serial), ballot)
}

pub fn BallotBox.is_sealed(self, election_id: Str, serial: Str) -> Bool {
  @sealed.has((election_id, serial))
}

pub fn BallotBox.destroy_unopened(edit self, election_id: Str, serials: [Text]) {
  claim identical(self, BallotBox { ..old self, sealed: @sealed })
  claim every key: (Text, Text) {
    identical(
      @sealed.row(key),
      if key.0 == election_id and serials.has(key.1) { none } else { (old self).sealed.row(key) },
    )
  }

  for serial in serials { @sealed.remove((election_id, serial)) }
}

pub fn BallotBox.held_back(self, election_id: Str) -> Size {
  @held.read(election_id, bundle => bundle.ballots.size) else 0
}

// It's sorted, so its order says nothing even if the staff didn't shuffle the lot.
pub fn BallotBox.keep_reading(edit self, election_id: Str, number: Int, ballots: [Ballot]) {
  @readings.put((election_id, number), Bundle { ballots: ballots.sorted() })
}

pub fn BallotBox.discard_reading(edit self, election_id: Str, number: Int) {
  @readings.remove((election_id, number))
}

pub fn BallotBox.has_reading(self, election_id: Str, number: Int) -> Bool {
  @readings.has((election_id, number))
}

// Whether the lot's stored reading has just these ballots, in any order.
pub fn BallotBox.was_read_as(self, election_id: Str, number: Int, ballots: [Ballot]) -> Bool {
  claim @reading_of(election_id, number) is some(stored)
    and result == is_permutation(stored, ballots)

  (a, b) = (@reading(election_id, number).sorted(), ballots.sorted())
  prove a.is_sorted() and b.is_sorted()
  prove if is_permutation(a, b) { a == b } by { permutation_sorted(a, b, (x, y) => x < y) }
  a == b
}

pub spec fn BallotBox.reading_of(self, election_id: Str, number: Int) -> List<Ballot>? {
  @readings.row((election_id, number))?.ballots
}

// What the lot's stored reading adds to the figure.
pub spec fn BallotBox.read_for(
  self,
  election_id: Str,
  number: Int,
  races: [Race],
  figure: Figure,
) -> Int {
  ballots = @reading_of(election_id, number) else return 0
  ballots.count(ballot => ballot.adds_to(races, figure))
}

// The same for these lots, or with an `entry`, for those of them that belong to it.
pub spec fn BallotBox.from_lots(
  self,
  election_id: Str,
  lots: [(Int, Lot)],
  entry: Int?,
  races: [Race],
  figure: Figure,
) -> Int {
  lots.sum(it => if it.1.is_in(entry) { @read_for(election_id, it.0, races, figure) } else { 0 })
}

fn BallotBox.reading(self, election_id: Str, number: Int) -> List<Ballot> {
  @readings.get((election_id, number))?.ballots else panic("the lot has been read")
}

fn votes_of(ballots: [Ballot], races: [Race]) -> Votes {
  claim every figure: Figure {
    if figure.is_in(races) {
      result.number(figure) == ballots.count(ballot => ballot.adds_to(races, figure))
    }
  } by {
    cases figure
  }

  tallies = List.filled_by(races.size, at => ballot.tally(ballots, at, races[at]))
  Votes { ballots: ballots.size, tallies }
}

// Whether the entries have the votes of the totals and the ballots held back, and no
// others. Once none is held back, a race may instead have been erased from them all.
pub fn BallotBox.agrees_with(
  self,
  breakdown: Breakdown,
  election_id: Str,
  counted: Votes,
  races: [Race],
) -> Bool {
  held = votes_of(@held.get(election_id)?.ballots else [], races)
  by_entry = Votes.sum(breakdown.entries.map(entry => entry.votes), races)
  whole = Votes.sum([counted, held], races)
  by_entry.ballots == whole.ballots and every at, tally in by_entry.tallies {
    tally == whole.tallies[at] or (held.ballots == 0 and tally.is_empty())
  }
}

// A submission whose ballot is to be opened.
pub data Accepted { serial: Text, group: Text }

// Whether a ballot is sealed under this serial, and adds one to the figure.
pub spec fn BallotBox.adds_to(
  self,
  election_id: Str,
  serial: Str,
  races: [Race],
  figure: Figure,
) -> Bool {
  @sealed_under(election_id, serial) is some(ballot) and ballot.adds_to(races, figure)
}

pub spec fn BallotBox.sealed_under(self, election_id: Str, serial: Str) -> Ballot? {
  @sealed.row((election_id, serial))
}

pub spec fn BallotBox.seals_the_same(self, other: BallotBox, election_id: Str) -> Bool {
  every serial: Text {
    (@sealed_under(election_id, serial) is none)
      == (other.sealed_under(election_id, serial) is none)
  }
}

pub spec fn BallotBox.holds_the_same(self, other: BallotBox, election_id: Str) -> Bool {
  identical(@held.row(election_id), other.held.row(election_id))
}

// Whether they have the same ballots sealed and held back, in every election.
pub spec fn BallotBox.keeps_sealed_and_held(self, other: BallotBox) -> Bool {
  identical(@sealed, other.sealed) and identical(@held, other.held)
}

// What the ballots held back will add to the figure.
pub spec fn BallotBox.held_for(self, election_id: Str, races: [Race], figure: Figure) -> Int {
  bundle = @held.row(election_id) else return 0
  bundle.ballots.count(ballot => ballot.adds_to(races, figure))
}

fn BallotBox.sealed_ballot(self, election_id: Str, submission: Accepted) -> Ballot {
  @sealed.get((election_id, submission.serial)) else panic("it's still sealed")
}

// Adds each accepted ballot to its group's entry. This comes before they're counted, since after
// that nothing says which group a ballot came from.
pub fn BallotBox.add_to(
  self,
  edit breakdown: Breakdown,
  election_id: Str,
  races: [Race],
  accepted: [Accepted],
) {
  claim breakdown.entries.size == old breakdown.entries.size
  claim every at, was in old breakdown.entries { breakdown.entries[at].groups == was.groups }
  claim every at, was in old breakdown.entries {
    every figure: Figure {
      if figure.is_in(races) and was.groups.all_distinct(group => group) {
        breakdown.entries[at].votes.number(figure)
          == was.votes.number(figure)
            + @from_groups(election_id, accepted, was.groups, races, figure)
      }
    }
  }

  by_group = accepted.group_by(it => it.group)
  for done, edit entry in breakdown.entries {
    invariant breakdown.entries.size == old breakdown.entries.size
    invariant every at, was in old breakdown.entries {
      breakdown.entries[at].groups == was.groups
        and (at < done or identical(breakdown.entries[at], was))
    }

    invariant every at in 0..done {
      every figure: Figure {
        if figure.is_in(races) and (old breakdown).entries[at].groups.all_distinct(group => group) {
          breakdown.entries[at].votes.number(figure)
            == (old breakdown).entries[at].votes.number(figure) + @from_groups(
              election_id,
              accepted,
              (old breakdown).entries[at].groups,
              races,
              figure,
            )
        }
      }
    }

    var groups = List<Text>(), ballots = List<Ballot>()
    for seen, group in entry.groups {
      invariant every figure: Figure {
        if entry.groups.all_distinct(it => it) {
          ballots.count(ballot => ballot.adds_to(races, figure))
            == @from_groups(election_id, accepted, entry.groups[..seen], races, figure)
        }
      }

      prove every figure: Figure {
        if entry.groups.all_distinct(it => it) {
          @from_groups(election_id, accepted, entry.groups[..seen + 1], races, figure)
            == @from_groups(election_id, accepted, entry.groups[..seen], races, figure)
              + accepted
                .filter(it => it.group == group)
                .count(it => @adds_to(election_id, it.serial, races, figure))
        }
      } by {
        @one_more_group(election_id, accepted, entry.groups, seen, races, figure)
      }

      submissions = by_group.get(group) else continue
      groups.push(group)
      spec earlier = ballots
      for taken, submission in submissions {
        invariant every figure: Figure {
          ballots.count(ballot => ballot.adds_to(races, figure))
            == earlier.count(ballot => ballot.adds_to(races, figure))
              + submissions[..taken].count(it => @adds_to(election_id, it.serial, races, figure))
        }

        ballots.push(@sealed_ballot(election_id, submission))
      }
    }

    entry.add(groups, votes_of(ballots, races), races)
  }
}

// What the accepted ballots of these groups add to the figure.
pub spec fn BallotBox.from_groups(
  self,
  election_id: Str,
  accepted: [Accepted],
  groups: [Text],
  races: [Race],
  figure: Figure,
) -> Int {
  accepted.count(it => groups.has(it.group) and @adds_to(election_id, it.serial, races, figure))
}

proof fn BallotBox.one_more_group(
  self,
  election_id: Str,
  accepted: [Accepted],
  groups: [Text],
  at: Size,
  races: [Race],
  figure: Figure,
) {
  require at < groups.size
  claim if groups.all_distinct(it => it) {
    @from_groups(election_id, accepted, groups[..at + 1], races, figure)
      == @from_groups(election_id, accepted, groups[..at], races, figure)
        + accepted
          .filter(it => it.group == groups[at])
          .count(it => @adds_to(election_id, it.serial, races, figure))
  }
}

// Separates the accepted ballots from their serials, mixes them with any that were held back, and
// counts as many as secrecy allows. Returns their votes, or none if they all have to wait.
pub fn BallotBox.count(
  edit self,
  election_id: Str,
  setup: Setup,
  accepted: [Accepted],
  expects_more: Bool,
) -> Votes? {
  // Each ballot is counted or held back, as it was marked, and no other is.
  claim every figure: Figure {
    if figure.is_in(setup.races) {
      (if result is some(votes) { votes.number(figure) } else { 0 })
          + @held_for(election_id, setup.races, figure)
        == old @held_for(election_id, setup.races, figure)
          + accepted.count(it => (old self).adds_to(election_id, it.serial, setup.races, figure))
    }
  }

  claim every key: (Text, Text) {
    identical(
      @sealed.row(key),
      if key.0 == election_id and accepted.any(it => it.serial == key.1) {
        none
      } else {
        (old self).sealed.row(key)
      },
    )
  }

  claim if result is some(votes) {
    votes.ballots >= setup.rules.smallest_group and every figure: Figure {
      if figure.is_in(setup.races) { votes.number(figure) <= votes.ballots }
    }
  }

  claim every other: Text { other == election_id or @holds_the_same(old self, other) }

  // How many it takes doesn't go by what any of them says.
  spec at_hand = old @held_for(election_id, setup.races, :ballots)
    + accepted.count(it => (old self).adds_to(election_id, it.serial, setup.races, :ballots))
  claim (result?.ballots else 0)
    == mixing.to_count(at_hand, setup.rules.smallest_group, expects_more)

  var pool = @held.get(election_id)?.ballots else []
  for seen, submission in accepted {
    invariant every key: (Text, Text) {
      identical(
        @sealed.row(key),
        if key.0 == election_id and accepted[..seen].any(it => it.serial == key.1) {
          none
        } else {
          (old self).sealed.row(key)
        },
      )
    }

    invariant every figure: Figure {
      pool.count(ballot => ballot.adds_to(setup.races, figure))
        == old @held_for(election_id, setup.races, figure) + accepted[..seen].count(
          it => (old self).adds_to(election_id, it.serial, setup.races, figure)
        )
    }

    pool.push(@sealed_ballot(election_id, submission))
    @sealed.remove((election_id, submission.serial))
  }

  mixing.shuffle(edit pool)
  smallest = setup.rules.smallest_group
  rest = pool.split_off(mixing.number_to_count(pool.size, smallest, expects_more))
  @held.put(election_id, Bundle { ballots: rest })
  if pool.is_empty() { return none }

  votes = votes_of(pool, setup.races)
  @keep_counted(election_id, pool)
  votes
}

// Adds each lot's reading to its entry. The lots come with their numbers.
pub fn BallotBox.add_lots_to(
  self,
  edit breakdown: Breakdown,
  election_id: Str,
  races: [Race],
  lots: [(Int, Lot)],
) {
  claim breakdown.entries.size == old breakdown.entries.size
  claim every at, was in old breakdown.entries { breakdown.entries[at].groups == was.groups }
  claim every at, was in old breakdown.entries {
    every figure: Figure {
      if figure.is_in(races) {
        breakdown.entries[at].votes.number(figure)
          == was.votes.number(figure) + @from_lots(election_id, lots, at, races, figure)
      }
    }
  }

  for seen, (number, it) in lots {
    invariant every at, was in old breakdown.entries {
      every figure: Figure {
        if figure.is_in(races) {
          breakdown.entries[at].votes.number(figure)
            == was.votes.number(figure) + @from_lots(election_id, lots[..seen], at, races, figure)
        }
      }
    }

    added = votes_of(@reading(election_id, number), races)
    breakdown.entries[it.entry].add(it.groups, added, races)
  }
}

// Separates these lots' readings from their lots, and returns their votes.
pub fn BallotBox.count_lots(
  edit self,
  election_id: Str,
  setup: Setup,
  lots: [(Int, Lot)],
) -> Votes {
  claim result.ballots == lots.sum(it => it.1.serials.size)
  claim result.ballots >= setup.rules.smallest_group
  claim every figure: Figure {
    if figure.is_in(setup.races) {
      result.number(figure) == (old self).from_lots(election_id, lots, none, setup.races, figure)
        and 0 <= result.number(figure) <= result.ballots
    }
  }

  claim @keeps_sealed_and_held(old self)
  claim every key: (Text, Int) {
    identical(
      @readings.row(key),
      if key.0 == election_id and lots.any(it => it.0 == key.1) {
        none
      } else {
        (old self).readings.row(key)
      },
    )
  }

  var pool = List<Ballot>()
  for seen, (number, it) in lots {
    invariant pool.size == lots[..seen].sum(taken => taken.1.serials.size)
    invariant every figure: Figure {
      pool.count(ballot => ballot.adds_to(setup.races, figure))
        == @from_lots(election_id, lots[..seen], none, setup.races, figure)
    }

    ballots = @reading(election_id, number)
    if ballots.size != it.serials.size { panic("a reading has a ballot for each serial") }

    pool.extend(ballots)
  }

  if pool.size < setup.rules.smallest_group { panic("no lot is so small") }

  for (number, _) in lots { @discard_reading(election_id, number) }
  votes = votes_of(pool, setup.races)
  @keep_counted(election_id, pool)
  votes
}

// Mixes these ballots in with all that were counted before, so that none can be traced to its
// count.
fn BallotBox.keep_counted(edit self, election_id: Str, take ballots: List<Ballot>) {
  var all = ballots
  all.append(@remove_counted(election_id))
  @store_shuffled(election_id, all)
}

// Shuffles together counted ballots that were stored apart.
pub fn BallotBox.mix_counted(edit self, election_id: Str) {
  all = @remove_counted(election_id)
  @store_shuffled(election_id, all)
}

fn BallotBox.remove_counted(edit self, election_id: Str) -> List<Ballot> {
  var all = List<Ballot>()
  for (_, earlier) in @counted.remove_range(:under(election_id)) { all.extend(earlier.ballots) }
  all
}

fn BallotBox.store_shuffled(edit self, election_id: Str, take ballots: List<Ballot>) {
  mixing.shuffle(edit ballots)
  for at, part in ballots.chunks(bundle_size).list() {
    @counted.insert((election_id, at), Bundle { ballots: copy part })
  }
}
