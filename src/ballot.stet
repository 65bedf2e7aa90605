// A voter's choices. Its field is private and it has no JSON form, so no reply or log can show one.
part proofs/marks

import error
import server/store
import ./election { max_candidates, Race }

// For each race in order, bit n is set if its nth candidate is marked.
pub type Ballot { marks: List<u64> }
pub Ballot is store.Row
pub Ballot is Ordered

// The candidates who are marked, by race id. A race that's left out is blank.
pub type Choices = Map<Text, List<Text>>

// One of the numbers that are kept of some ballots. Claims use it to speak of them all at once.
pub type Figure = ballots | race(at: Size, line: Line)
pub type Line = votes(candidate: Size) | blank | overvoted

pub spec fn Line.is_in(self, race: Race) -> Bool {
  if self is :votes(candidate) { candidate < race.candidates.size } else { true }
}

pub spec fn Figure.is_in(self, races: [Race]) -> Bool {
  if self is :race(at, line) { at < races.size and line.is_in(races[at]) } else { true }
}

spec fn is_chosen(choices: Choices, race: Race, candidate: Int) -> Bool {
  0 <= candidate < race.candidates.size
    and choices.get(race.id) is some(names)
    and names.has(race.candidates[candidate])
}

// Whether a voter who made these choices should add one to the figure.
pub spec fn is_meant_for(choices: Choices, races: [Race], figure: Figure) -> Bool {
  :race(at, line) = figure else return true
  race = races.get(at) else return false
  chosen = range_list(0, max_candidates).count(candidate => is_chosen(choices, race, candidate))
  match line {
    :votes(candidate) => chosen <= race.seats and is_chosen(choices, race, candidate)
    :blank => chosen == 0
    :overvoted => chosen > race.seats
  }
}

pub spec fn Ballot.adds_to_line(self, race_at: Size, seats: Int, line: Line) -> Bool {
  marks = @marks.get(race_at) else return false
  match line {
    :votes(candidate) => marks.count_ones() <= seats and has_mark(marks, candidate)
    :blank => marks == 0
    :overvoted => marks.count_ones() > seats
  }
}

pub spec fn Ballot.adds_to(self, races: [Race], figure: Figure) -> Bool {
  :race(at, line) = figure else return true
  at < races.size and @adds_to_line(at, races[at].seats, line)
}

// An unknown race or candidate is the sender's mistake, and is refused. Too many marks are the
// voter's, and only show in the count.
pub fn Ballot.new(races: [Race], choices: Choices) -> Ballot {
  // It counts for just what was chosen.
  claim if succeeds and races.all_distinct(race => race.id) {
    every figure: Figure {
      result.adds_to(races, figure) == is_meant_for(choices, races, figure)
    }
  }

  // It's refused only if it names a race or a candidate that there isn't.
  claim if races.all_distinct(race => race.id) {
    succeeds == every race_id, names in choices {
      any race in races {
        race.id == race_id and every name in names {
          any it in race.candidates { it[..] == name }
        }
      }
    }
  }

  var marks = List.filled(races.size, u64(0))
  for race_id, names in choices {
    invariant if races.all_distinct(race => race.id) {
      every i, race in races {
        every n in 0..64 {
          has_mark(marks[i], n) == (not _rest.has(race.id) and is_chosen(choices, race, n))
        }
      }
    }

    at = races.find_where(race => race.id == race_id) else fail not_on_ballot()
    spec earlier = marks
    for seen, name in names {
      invariant every n in 0..64 {
        has_mark(marks[at], n)
          == (has_mark(earlier[at], n)
            or (n < races[at].candidates.size and names[..seen].has(races[at].candidates[n])))
      }

      candidate = races[at].candidates.find_where(it => it[..] == name) else fail not_on_ballot()
      marks[at] |= u64(1) << candidate
    }
  }

  prove if races.all_distinct(race => race.id) {
    every i, race in races {
      marks[i].count_ones() == range_list(0, 64).count(n => is_chosen(choices, race, n))
    }
  } by {
    prove every i, race in races {
      marks[i].count_ones() == range_list(0, 64).count(n => is_chosen(choices, race, n))
    } by {
      ones_are_marks(marks[i])
    }
  }

  // So a race is blank just when nobody was chosen.
  prove every it in marks { (it == 0) == (it.count_ones() == 0) }
  Ballot { marks }
}

// This is logged, so it mustn't say which race or name it was.
fn not_on_ballot() -> error.Error {
  error.bad_request(
    "The ballot names a race or a candidate that the election lacks.",
    code: "bad_ballot",
  )
}

// One race's votes on some ballots. A ballot with more marks than seats counts for nobody.
pub data Tally { votes: List<Size>, blank: Size, overvoted: Size }

pub fn Tally.empty(race: Race) -> Tally {
  Tally { votes: List.filled(race.candidates.size, 0), blank: 0, overvoted: 0 }
}

pub spec fn Tally.number(self, line: Line) -> Int {
  match line {
    :votes(candidate) => @votes.get(candidate) else 0
    :blank => @blank
    :overvoted => @overvoted
  }
}

fn has_mark(marks: u64, candidate: Int) -> Bool {
  0 <= candidate < 64 and ((marks >> candidate) & 1) == 1
}

pub fn tally(ballots: [Ballot], race_at: Size, race: Race) -> Tally {
  claim result.votes.size == race.candidates.size
  claim every candidate, votes in result.votes {
    votes == ballots.count(ballot => ballot.adds_to_line(race_at, race.seats, :votes(candidate)))
  }

  claim result.blank == ballots.count(ballot => ballot.adds_to_line(race_at, race.seats, :blank))
  claim result.overvoted
    == ballots.count(ballot => ballot.adds_to_line(race_at, race.seats, :overvoted))

  marks = ballots.map(ballot => ballot.marks[race_at])
  valid = marks.filter(it => it.count_ones() <= race.seats)
  prove u64(0).count_ones() == 0 by bits
  prove every ballot in ballots { race_at < ballot.marks.size }
  prove valid.count(it => it == 0) == marks.count(it => it == 0)
  prove marks.count(it => it == 0)
    == ballots.count(ballot => ballot.adds_to_line(race_at, race.seats, :blank))
  prove marks.size - valid.size == marks.count(it => it.count_ones() > race.seats)
  prove marks.size - valid.size
    == ballots.count(ballot => ballot.adds_to_line(race_at, race.seats, :overvoted))
  prove every candidate in 0..race.candidates.size {
    valid.count(it => has_mark(it, candidate))
      == ballots.count(ballot => ballot.adds_to_line(race_at, race.seats, :votes(candidate)))
  }

  Tally {
    votes: List.filled_by(
      race.candidates.size,
      candidate => valid.count(it => has_mark(it, candidate)),
    ),
    blank: valid.count(it => it == 0),
    overvoted: marks.size - valid.size,
  }
}

// Whether the tally shows what every one of its ballots says.
pub fn Tally.is_unanimous(self, ballots: Size) -> Bool {
  @votes.has(ballots) or @blank == ballots or @overvoted == ballots
}

// Every ballot adds to one of its numbers, so this is true only if it has none, or was erased.
pub fn Tally.is_empty(self) -> Bool {
  @votes.all(it => it == 0) and @blank == 0 and @overvoted == 0
}
