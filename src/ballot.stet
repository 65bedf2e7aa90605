// A voter's choices. Its field is private and it has no JSON form, so no reply or log can show one.
import error
import server/store
import ./election { Race }

// For each race in order, bit n is set if its nth candidate is marked.
pub type Ballot { marks: List<u64> }
pub Ballot is store.Row

// The candidates who are marked, by race id. A race that's left out is blank.
pub type Choices = Map<Text, List<Text>>

// An unknown race or candidate is the sender's mistake, and is refused. Too many marks are the
// voter's, and only show in the count.
pub fn Ballot.new(races: [Race], choices: Choices) -> Ballot {
  var marks = List.filled(races.size, u64(0))
  for race_id, names in choices {
    at = races.find_where(race => race.id == race_id) else fail not_on_ballot()
    for name in names {
      candidate = races[at].candidates.find(name) else fail not_on_ballot()
      marks[at] |= u64(1) << candidate
    }
  }

  Ballot { marks }
}

// This is logged, so it mustn't say which race or name it was.
fn not_on_ballot() -> error.Error {
  error.bad_request(
    "The ballot names a race or a candidate that the election lacks.",
    code: "bad_ballot",
  )
}
