test "a lead has to be larger than the number of outstanding ballots" {
  expect certain_winners([10, 7], 1, outstanding: 2) == some([true, false])
  expect certain_winners([10, 7], 1, outstanding: 3) is none
}

test "a tie matters only at the last seat" {
  expect certain_winners([5, 5], 1, outstanding: 0) is none
  expect certain_winners([9, 5, 5], 2, outstanding: 0) is none
  expect certain_winners([5, 1, 5], 2, outstanding: 3) == some([true, false, true])
}

test "an uncontested race needs no votes" {
  expect certain_winners([0, 0], 2, outstanding: 9) == some([true, true])
}

// The winners if nothing more is counted, or none if there's a tie for the last seat.
fn plain_winners(votes: [Size], seats: Int) -> List<Bool>? {
  has_won = votes.map(mine => votes.count(theirs => theirs >= mine) <= seats)
  if has_won.count(it => it) == seats { has_won } else { none }
}

// Tries every way that `left` more ballots could be marked.
fn always_gives(expected: List<Bool>?, votes: [Size], seats: Int, left: Int) -> Bool {
  if left == 0 { return plain_winners(votes, seats) == expected }

  for marks in 0..(1 << votes.size) {
    if marks.count_ones() > seats { continue }
    next = List.filled_by(votes.size, at => Size(votes[at] + ((marks >> at) & 1)))
    if not always_gives(expected, next, seats, left - 1) { return false }
  }

  true
}

test "winners are withheld only if some ballots really could change them" {
  for code in 0..625 {
    votes = List.filled_by(4, at => Size(code / 5.pow(at) % 5))
    for seats in 1..=4 {
      for outstanding in 0..=2 {
        now = plain_winners(votes, seats)
        expected = if always_gives(now, votes, seats, outstanding) { now } else { none }
        expect certain_winners(votes, seats, outstanding) == expected
      }
    }
  }
}

fn race_of(seats: Int) -> Race {
  Race { id: "council", title: "Council", seats, candidates: ["Ed", "Di", "Gus", "Flo", "Al"] }
}

// Ranks the candidates, and looks at the two on either side of the last seat.
fn plain_tie(race: Race, votes: [Size]) -> Tie? {
  ranked = votes.sorted().reversed()
  last = ranked[race.seats - 1]
  if ranked.get(race.seats) != last { return none }

  level = List.filled_by(votes.size, at => at).filter(at => votes[at] == last)
  Tie {
    candidates: level.map(at => Text(race.candidates[at])),
    seats: ranked[..race.seats].count(it => it == last),
  }
}

test "a race has either winners or a tie, and no tie while a ballot is outstanding" {
  for code in 0..1_024 {
    votes = List.filled_by(5, at => Size(code / 4.pow(at) % 4))
    for seats in 1..=5 {
      race = race_of(seats)
      expect tie(race, votes, outstanding: 0) == plain_tie(race, votes)
      expect (tie(race, votes, 0) is none) == (certain_names(race, votes, 0) is not none)
      expect tie(race, votes, outstanding: 1) is none
    }
  }
}
