fn race(size: Int, seats: Int) -> Race {
  Race { id: "r", title: "Council", seats, candidates: List.filled_by(size, at => "{at}") }
}

fn tally_of(contest: Race, marked: [List<Text>]) -> Tally {
  tally(marked.map(names => Ballot([contest], Map.of_pairs([("r", names)]))), 0, contest)
}

test "a ballot counts for each candidate it marks, unless it marks too many" {
  counted = tally_of(race(3, seats: 2), [["0"], ["0", "2"], ["2", "2", "0"], [], ["0", "1", "2"]])
  expect counted == Tally { votes: [3, 0, 2], blank: 1, overvoted: 1 }
}

test "the last of the most candidates that a race can have gets their votes" {
  counted = tally_of(race(64, seats: 1), [["63"]])
  expect counted.votes[63] == 1 and counted.votes.sum() == 1
}

test "a race that's left off a ballot is blank" {
  races = [race(2, seats: 1)]
  expect tally([Ballot(races, Map())], 0, races[0])
    == Tally { votes: [0, 0], blank: 1, overvoted: 0 }
}

test "a tally is unanimous if all its ballots share a mark, or are all blank or all overvoted" {
  contest = race(3, seats: 2)
  expect tally_of(contest, [["0", "1"], ["0", "2"]]).is_unanimous(2)
  expect tally_of(contest, [[], []]).is_unanimous(2)
  expect tally_of(contest, [["0", "1", "2"], ["0", "1", "2"]]).is_unanimous(2)
  expect not tally_of(contest, [["0"], []]).is_unanimous(2)
}
