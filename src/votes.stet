// Adds up votes. Nothing here sees a ballot.
import ./ballot { Figure, Tally }
import ./election { Race }

// The votes on some ballots, with a tally for each race.
pub data Votes { ballots: Size, tallies: List<Tally> }

pub spec fn Votes.number(self, figure: Figure) -> Int {
  :race(at, line) = figure else return @ballots
  if @tallies.get(at) is some(tally) { tally.number(line) } else { 0 }
}

pub fn Votes.empty(races: [Race]) -> Votes {
  claim every figure: Figure { result.number(figure) == 0 }

  Votes { ballots: 0, tallies: races.map(race => Tally.empty(race)) }
}

pub fn Votes.sum(parts: [Votes], races: [Race]) -> Votes {
  claim every figure: Figure {
    if figure.is_in(races) {
      result.number(figure) == parts.sum(part => part.number(figure))
    }
  } by {
    cases figure
  }

  claim result.fits(races)

  Votes {
    ballots: parts.sum(part => part.ballots),
    tallies: List.filled_by(races.size, at => sum_in_race(parts, at, races[at])),
  }
}

// Whether it has a tally for each race, with a number for each candidate.
pub spec fn Votes.fits(self, races: [Race]) -> Bool {
  @tallies.size == races.size
    and every at, race in races { @tallies[at].votes.size == race.candidates.size }
}

fn sum_in_race(parts: [Votes], race_at: Size, race: Race) -> Tally {
  claim result.votes.size == race.candidates.size
  claim every candidate, votes in result.votes {
    votes == parts.sum(part => part.number(:race(race_at, :votes(candidate))))
  }

  claim result.blank == parts.sum(part => part.number(:race(race_at, :blank)))
  claim result.overvoted == parts.sum(part => part.number(:race(race_at, :overvoted)))

  tallies = parts.map(part => part.tallies[race_at])
  Tally {
    votes: List.filled_by(race.candidates.size, at => tallies.sum(tally => tally.votes[at])),
    blank: tallies.sum(tally => tally.blank),
    overvoted: tallies.sum(tally => tally.overvoted),
  }
}
