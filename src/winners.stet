// Who has won a race, whatever its outstanding ballots say, or else who is tied. Each of those
// ballots could give any candidate one more vote.
import error
import ./election { Race }

// Whether exactly `seats` candidates have reached `line`, and nobody else still can.
fn divides(votes: [Size], seats: Int, outstanding: Size, line: Size) -> Bool {
  votes.count(it => it >= line) == seats and votes.all(it => it >= line or it + outstanding < line)
}

// Returns whether each candidate has won, or none unless every seat is beyond doubt.
pub fn certain_winners(votes: [Size], seats: Int, outstanding: Size) -> List<Bool>? {
  claim if result is some(has_won) {
    has_won.size == votes.size and has_won.count(it => it) == seats
  }

  line = try votes.first_where(it => divides(votes, seats, outstanding, it))
  votes.map(it => it >= line)
}

// Whether these are `seats` different candidates of the race.
spec fn fill_the_seats(names: [Text], race: Race) -> Bool {
  names.size == race.seats and names.all_distinct(name => name) and every name in names {
    any candidate in race.candidates { candidate[..] == name[..] }
  }
}

// Whether they fill the seats, and each leads all the others by more than the ballots outstanding.
pub spec fn are_safe(names: [Text], race: Race, votes: fn(Size) -> Int, outstanding: Int) -> Bool {
  fill_the_seats(names, race) and every winner, ahead in race.candidates {
    every loser, behind in race.candidates {
      if names.has(ahead) and not names.has(behind) { votes(winner) > votes(loser) + outstanding }
    }
  }
}

pub fn certain_names(race: Race, votes: [Size], outstanding: Size) -> List<Text>? {
  claim if result is some(names) and votes.size == race.candidates.size {
    are_safe(names, race, at => votes.get(at) else 0, outstanding)
  }

  names_of(race, try certain_winners(votes, race.seats, outstanding))
}

// They're in the ballot's order, which says nothing about who got more votes.
fn names_of(race: Race, has_won: [Bool]) -> List<Text> {
  claim if has_won.size == race.candidates.size { result.size == has_won.count(it => it) }
  claim result.all_distinct(name => name)
  claim every name in result {
    any candidate in race.candidates { candidate[..] == name[..] }
  }

  claim every at, name in race.candidates { at < has_won.size and result.has(name) == has_won[at] }

  proof race.names_differ()
  var names = List<Text>()
  for at, name in race.candidates {
    if has_won[at] { names.push(name) }
  }

  names
}

// All who are level for the last seat, in the ballot's order, and how many of them get a seat.
pub data Tie { candidates: List<Text>, seats: Int }

// Whether it has just the candidates with this many votes, and the seats that those with more leave
// for them, which are some but too few.
spec fn Tie.is_at(self, level: Int, race: Race, votes: [Size]) -> Bool {
  0 < @seats < @candidates.size
    and @seats + votes.count(it => it > level) == race.seats
    and @candidates.size == votes.count(it => it == level)
    and every at, name in race.candidates { @candidates.has(name) == (votes.get(at) == level) }
}

// How many votes each of the tied candidates has. Nobody is tied while a ballot is outstanding,
// since it could part them, and since saying who is level would show votes early.
fn votes_of_tied(votes: [Size], seats: Int, outstanding: Size) -> Size? {
  if outstanding > 0 { return none }

  votes.first_where(level => votes.count(it => it > level) < seats < votes.count(it => it >= level))
}

pub fn tie(race: Race, votes: [Size], outstanding: Size) -> Tie? {
  claim if result is some(tied) and votes.size == race.candidates.size {
    outstanding == 0 and any level in votes { tied.is_at(level, race, votes) }
  }

  claim if result is none and outstanding == 0 {
    every level in votes {
      seats_left = race.seats - votes.count(it => it > level)
      seats_left <= 0 or votes.count(it => it == level) <= seats_left
    }
  }

  tie_at(race, votes, try votes_of_tied(votes, race.seats, outstanding))
}

fn tie_at(race: Race, votes: [Size], level: Size) -> Tie {
  spec ahead = votes.count(it => it > level)
  claim if votes.size == race.candidates.size
      and ahead < race.seats < votes.count(it => it >= level) {
    result.is_at(level, race, votes)
  }

  claim result.candidates.all_distinct(name => name)
  claim every name in result.candidates {
    any candidate in race.candidates { candidate[..] == name[..] }
  }

  Tie {
    candidates: names_of(race, votes.map(it => it == level)),
    seats: race.seats - votes.count(it => it > level),
  }
}

// Whether they fill the seats, those drawn are among them, and nobody else has more votes than one
// of them, or as many as one who wasn't drawn.
pub spec fn are_fair(names: [Text], drawn: [Text], race: Race, votes: fn(Size) -> Int) -> Bool {
  fill_the_seats(names, race)
    and (every name in drawn { names.has(name) })
    and every winner, ahead in race.candidates {
      every loser, behind in race.candidates {
        if names.has(ahead) and not names.has(behind) {
          votes(winner) >= votes(loser) and (drawn.has(ahead) or votes(winner) > votes(loser))
        }
      }
    }
}

// Those with more votes than the tied candidates, and those of them who were drawn.
pub fn names_after_draw(race: Race, votes: [Size], outstanding: Size, drawn: [Text]) -> List<Text> {
  claim if succeeds and votes.size == race.candidates.size {
    outstanding == 0 and are_fair(result, drawn, race, at => votes.get(at) else 0)
  }

  claim if votes.size == race.candidates.size {
    succeeds
      == (tie(race, votes, outstanding) is some(it)
        and drawn.size == it.seats
        and drawn.all_distinct(name => name)
        and every name in drawn { it.candidates.has(name) })
  }

  claim if outstanding > 0 { fails refusal and identical(refusal, no_tie()) }

  level = votes_of_tied(votes, race.seats, outstanding) else fail no_tie()
  error.check(
    tie_at(race, votes, level).is_settled_by(drawn),
    "A draw has to name a different tied candidate for each of the tie's seats.",
    code: "bad_draw",
  )

  ahead = names_of(race, votes.map(it => it > level))
  prove if votes.size == race.candidates.size {
    every name in drawn { not ahead.has(name) }
  }

  prove are_some_of(drawn, race.candidates)
  prove if votes.size == race.candidates.size { are_some_of(ahead + drawn, race.candidates) }
  prove if votes.size == race.candidates.size { ahead.size + drawn.size == race.seats }
  in_ballot_order(race, ahead + drawn)
}

fn no_tie() -> error.Error { error.conflict("There's no tie to settle.", code: "no_tie") }

// A name that is repeated, or isn't tied, leaves the count short.
fn Tie.is_settled_by(self, drawn: [Text]) -> Bool {
  claim if @candidates.all_distinct(name => name) {
    result == (drawn.size == @seats and are_some_of(drawn, @candidates))
  }

  proof all_are_found(drawn, @candidates)
  drawn.size == @seats and @candidates.count(name => drawn.has(name)) == drawn.size
}

fn in_ballot_order(race: Race, names: [Text]) -> List<Text> {
  claim if are_some_of(names, race.candidates) {
    result.size == names.size and every name in names { result.has(name) }
  }

  claim if result.size == race.seats { fill_the_seats(result, race) }
  claim every name in race.candidates { result.has(name) == names.has(name) }

  proof race.names_differ()
  proof all_are_found(names, race.candidates)
  names_of(race, race.candidates.map(name => names.has(name)))
}

// Whether these names all differ, and are among `all`.
spec fn are_some_of(names: [Text], all: [Text]) -> Bool {
  names.all_distinct(name => name) and every name in names { all.has(name) }
}

proof fn all_are_found(names: [Text], all: [Text]) {
  claim if all.all_distinct(name => name) {
    (all.count(name => names.has(name)) == names.size) == are_some_of(names, all)
  }

  found = all.filter(name => names.has(name))
  if all.all_distinct(name => name) { pigeonhole(found, name => name, names) }
  if are_some_of(names, all) { pigeonhole(names, name => name, found) }
}

// However the outstanding ballots turn out, each winner ends up ahead of everyone who didn't win.
pub proof fn winners_cannot_be_overtaken(
  votes: [Size],
  seats: Int,
  outstanding: Size,
  final: [Int],
  winner: Size,
  loser: Size,
) {
  require final.size == votes.size, winner < votes.size, loser < votes.size
  require every at in 0..votes.size { votes[at] <= final[at] <= votes[at] + outstanding }
  require certain_winners(votes, seats, outstanding) is some(has_won)
    and has_won[winner]
    and not has_won[loser]

  claim final[winner] > final[loser]
}

// If `seats` candidates each lead all the others by more than the ballots outstanding, they're
// picked.
pub proof fn certain_winners_are_picked(
  votes: [Size],
  outstanding: Size,
  has_won: [Bool],
  last: Size,
) {
  require has_won.size == votes.size, last < votes.size

  // `last` is the one of them who has the fewest votes.
  require has_won[last],
    every at, it in votes {
      if has_won[at] { it >= votes[last] } else { it + outstanding < votes[last] }
    }

  claim certain_winners(votes, has_won.count(it => it), outstanding) is not none

  // That winner's votes are a line that nobody else can reach.
  prove divides(votes, has_won.count(it => it), outstanding, votes[last])
}
