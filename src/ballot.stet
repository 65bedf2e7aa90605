// A voter's choices. Its field is private and it has no JSON form, so no reply or log can show one.
import error
import server/store
import ./election { Race }

// For each race in order, bit n is set if its nth candidate is marked.
pub type Ballot { marks: List<u64> }
pub Ballot is store.Row

// The candidates who are marked, by race id. A race that's left out is blank.
pub type Choices = Map<Text, List<Text>>

// An unknown race or candidate is the sender's mistake, and is refused. Too many marks are the
// voter's, and only show in the count.
pub fn Ballot.new(races: [Race], choices: Choices) -> Ballot {
  var marks = List.filled(races.size, u64(0))
  for race_id, names in choices {
    at = races.find_where(race => race.id == race_id) else fail not_on_ballot()
    for name in names {
      candidate = races[at].candidates.find_where(it => it[..] == name) else fail not_on_ballot()
      marks[at] |= u64(1) << candidate
    }
  }

  Ballot { marks }
}

// This is logged, so it mustn't say which race or name it was.
fn not_on_ballot() -> error.Error {
  error.bad_request(
    "The ballot names a race or a candidate that the election lacks.",
    code: "bad_ballot",
  )
}

// One race's votes on some ballots. A ballot with more marks than seats counts for nobody.
pub data Tally { votes: List<Size>, blank: Size, overvoted: Size }

spec fn Ballot.is_vote_for(self, race_at: Size, seats: Int, candidate: Int) -> Bool {
  race_at < @marks.size
    and @marks[race_at].count_ones() <= seats
    and has_mark(@marks[race_at], candidate)
}

fn has_mark(marks: u64, candidate: Int) -> Bool {
  0 <= candidate < 64 and ((marks >> candidate) & 1) == 1
}

pub fn tally(ballots: [Ballot], race_at: Size, race: Race) -> Tally {
  claim result.votes.size == race.candidates.size
  claim every candidate, votes in result.votes {
    votes == ballots.count(ballot => ballot.is_vote_for(race_at, race.seats, candidate))
  }

  marks = ballots.map(ballot => ballot.marks[race_at])
  valid = marks.filter(it => it.count_ones() <= race.seats)
  Tally {
    votes: List.filled_by(
      race.candidates.size,
      candidate => valid.count(it => has_mark(it, candidate)),
    ),
    blank: valid.count(it => it == 0),
    overvoted: marks.size - valid.size,
  }
}

// Whether the tally shows what every one of its ballots says.
pub fn Tally.is_unanimous(self, ballots: Size) -> Bool {
  @votes.has(ballots) or @blank == ballots or @overvoted == ballots
}
