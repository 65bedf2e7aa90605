// Where ballots are kept. The tables are private, so this is the only module that can read one, and
// all that it gives out is tallies.
import server/store
import ./ballot { Ballot, Tally }
import ./election { Race, Setup }
import ./mixing { Pile }

// Ballots that have lost their names and have been shuffled.
data Bundle { ballots: List<Ballot> }

pub type BallotBox {
  sealed: store.Table<(Text, Text), Ballot> = store.Table(),  // by election and serial
  held: store.Table<Text, Bundle> = store.Table(),            // by election, until its next count
  // by election and batch, for a recount
  counted: store.Table<(Text, Int), Bundle> = store.Table(),
}

pub BallotBox is store.Tables

pub fn BallotBox.new() -> BallotBox { BallotBox {} }

pub fn BallotBox.seal(edit self, election_id: Str, serial: Str, take ballot: Ballot) {
  @sealed.insert((election_id, serial), ballot)
}

pub fn BallotBox.is_sealed(self, election_id: Str, serial: Str) -> Bool {
  @sealed.has((election_id, serial))
}

pub fn BallotBox.destroy_unopened(edit self, election_id: Str, serial: Str) {
  @sealed.remove((election_id, serial))
}

pub fn BallotBox.held_back(self, election_id: Str) -> Size {
  @held.read(election_id, bundle => bundle.ballots.size) else 0
}

// The votes on some ballots that are reported together, with a tally for each race. Only the count
// at closing goes by group, so the batch of a later one has no `groups`.
pub data Batch { groups: List<Text>, ballots: Size, tallies: List<Tally> }

pub fn total(batches: [Batch], race_at: Size, race: Race) -> Tally {
  tallies = batches.map(batch => batch.tallies[race_at])
  Tally {
    votes: List.filled_by(race.candidates.size, at => tallies.sum(tally => tally.votes[at])),
    blank: tallies.sum(tally => tally.blank),
    overvoted: tallies.sum(tally => tally.overvoted),
  }
}

// A submission whose ballot is to be opened.
pub data Accepted { serial: Text, group: Text? }

// Separates the accepted ballots from their serials, mixes them with any that were held back, and
// counts as many as secrecy allows.
pub fn BallotBox.count(
  edit self,
  election_id: Str,
  setup: Setup,
  accepted: [Accepted],
  expects_more: Bool,
) -> List<Batch> {
  var pool = List<Unnamed>()
  for submission in accepted {
    ballot = @sealed.get((election_id, submission.serial)) else panic("it's still sealed")
    @sealed.remove((election_id, submission.serial))
    pool.push(Unnamed { group: submission.group, ballot })
  }

  if @held.get(election_id) is some(held) {
    for ballot in held.ballots { pool.push(Unnamed { group: none, ballot }) }
  }

  mixing.shuffle(edit pool)
  smallest = setup.rules.smallest_group
  rest = pool.split_off(mixing.number_to_count(pool.size, smallest, expects_more))
  @held.put(election_id, Bundle { ballots: rest.map(it => it.ballot) })

  var batches = List<Batch>()
  for pile in take mixing.combine(piles_by_group(pool), smallest) {
    Pile { groups, ballots } = take pile
    var bundle = Bundle { ballots }
    mixing.shuffle(edit bundle.ballots)  // Combining left each group's ballots side by side.
    tallies =
      List.filled_by(setup.races.size, at => ballot.tally(bundle.ballots, at, setup.races[at]))
    batches.push(Batch { groups, ballots: bundle.ballots.size, tallies })
    @counted.insert((election_id, @counted.count_under(election_id)), bundle)
  }

  batches
}

data Unnamed { group: Text?, ballot: Ballot }

fn piles_by_group(pool: [Unnamed]) -> List<Pile<Ballot>> {
  var by_group = Map<Text?, List<Ballot>>()
  for it in pool { by_group.get_or_insert(it.group, []).push(it.ballot) }

  by_group
    .map((group, ballots) => Pile {
      groups: if group is some(name) { [name] } else { [] },
      ballots,
    })
    .sorted_by(pile => pile.groups)
}
