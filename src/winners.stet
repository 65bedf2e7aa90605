// Who has won a race, whatever its outstanding ballots say, or else who is tied. Each of those
// ballots could give any candidate one more vote.
import error
import ./election { Race }

// Whether exactly `seats` candidates have reached `line`, and nobody else still can.
fn divides(votes: [Size], seats: Int, outstanding: Size, line: Size) -> Bool {
  votes.count(it => it >= line) == seats and votes.all(it => it >= line or it + outstanding < line)
}

// Returns whether each candidate has won, or none unless every seat is beyond doubt.
pub fn certain_winners(votes: [Size], seats: Int, outstanding: Size) -> List<Bool>? {
  claim if result is some(has_won) {
    has_won.size == votes.size and has_won.count(it => it) == seats
  }

  line = try votes.first_where(it => divides(votes, seats, outstanding, it))
  votes.map(it => it >= line)
}

// Whether these are `seats` different candidates of the race, and each leads all the others by
// more than the ballots outstanding.
pub spec fn are_safe(names: [Text], race: Race, votes: fn(Size) -> Int, outstanding: Int) -> Bool {
  names.size == race.seats
    and names.all_distinct(name => name)
    and (every name in names {
      any candidate in race.candidates { candidate[..] == name[..] }
    })
    and every winner, ahead in race.candidates {
      every loser, behind in race.candidates {
        if names.has(ahead) and not names.has(behind) { votes(winner) > votes(loser) + outstanding }
      }
    }
}

pub fn certain_names(race: Race, votes: [Size], outstanding: Size) -> List<Text>? {
  claim if result is some(names) and votes.size == race.candidates.size {
    are_safe(names, race, at => votes.get(at) else 0, outstanding)
  }

  names_of(race, try certain_winners(votes, race.seats, outstanding))
}

// They're in the ballot's order, which says nothing about who got more votes.
fn names_of(race: Race, has_won: [Bool]) -> List<Text> {
  claim if has_won.size == race.candidates.size { result.size == has_won.count(it => it) }
  claim result.all_distinct(name => name)
  claim every name in result {
    any candidate in race.candidates { candidate[..] == name[..] }
  }

  claim every at, name in race.candidates { at < has_won.size and result.has(name) == has_won[at] }

  proof race.names_differ()
  var names = List<Text>()
  for at, name in race.candidates {
    if has_won[at] { names.push(name) }
  }

  names
}

// All who are level for the last seat, in the ballot's order, and how many of them get a seat.
pub data Tie { candidates: List<Text>, seats: Int }

// How many votes each of the tied candidates has. Nobody is tied while a ballot is outstanding,
// since it could part them, and since saying who is level would show votes early.
fn tied_at(votes: [Size], seats: Int, outstanding: Size) -> Size? {
  if outstanding > 0 { return none }

  votes.first_where(level => votes.count(it => it > level) < seats < votes.count(it => it >= level))
}

pub fn tie(race: Race, votes: [Size], outstanding: Size) -> Tie? {
  tie_at(race, votes, try tied_at(votes, race.seats, outstanding))
}

fn tie_at(race: Race, votes: [Size], level: Size) -> Tie {
  Tie {
    candidates: names_of(race, votes.map(it => it == level)),
    seats: race.seats - votes.count(it => it > level),
  }
}

// Those with more votes than the tied candidates, and those of them who were drawn.
pub fn names_after_draw(race: Race, votes: [Size], outstanding: Size, drawn: [Text]) -> List<Text> {
  level = tied_at(votes, race.seats, outstanding)
    else fail error.conflict("There's no tie to settle.", code: "no_tie")

  tied = tie_at(race, votes, level)
  error.check(
    drawn.size == tied.seats and tied.candidates.count(name => drawn.has(name)) == drawn.size,
    "A draw has to name a different tied candidate for each of the tie's seats.",
    code: "bad_draw",
  )

  names_of(
    race,
    List.filled_by(votes.size, at => votes[at] > level or drawn.has(race.candidates[at])),
  )
}

// However the outstanding ballots turn out, each winner ends up ahead of everyone who didn't win.
pub proof fn winners_cannot_be_overtaken(
  votes: [Size],
  seats: Int,
  outstanding: Size,
  final: [Int],
  winner: Size,
  loser: Size,
) {
  require final.size == votes.size, winner < votes.size, loser < votes.size
  require every at in 0..votes.size { votes[at] <= final[at] <= votes[at] + outstanding }
  require certain_winners(votes, seats, outstanding) is some(has_won)
    and has_won[winner]
    and not has_won[loser]

  claim final[winner] > final[loser]
}

// If `seats` candidates each lead all the others by more than the ballots outstanding, they're
// picked.
pub proof fn certain_winners_are_picked(
  votes: [Size],
  outstanding: Size,
  has_won: [Bool],
  last: Size,
) {
  require has_won.size == votes.size, last < votes.size

  // `last` is the one of them who has the fewest votes.
  require has_won[last],
    every at, it in votes {
      if has_won[at] { it >= votes[last] } else { it + outstanding < votes[last] }
    }

  claim certain_winners(votes, has_won.count(it => it), outstanding) is not none

  // That winner's votes are a line that nobody else can reach.
  prove divides(votes, has_won.count(it => it), outstanding, votes[last])
}
