// Closing an election, counting what's accepted afterward, and certifying its races.
import error
import ./access { Stamp }
import ./accounting { Progress }
import ./ballot { Figure, Line }
import ./ballot_box
import ./breakdown { Breakdown }
import ./election { Certificate, Election, Rules, Setup }
import ./erasing
import ./mixing
import ./paper
import ./sorting { Sorting }
import ./state { State }
import ./winners

pub fn close(edit state: State, election_id: Str, now: Moment) -> Progress {
  // No vote that could still come in time is shut out, and nothing else keeps an election open.
  claim succeeds
    == ((old state).elections.row(election_id) is some(was)
      and was.counts <= 0
      and now > was.setup.rules.envelopes_due
      and now > was.setup.rules.polls_close)

  count_and_erase(edit state, election_id, ready_to_close(state, election_id, now))
}

pub fn ready_to_close(state: State, election_id: Str, now: Moment) -> Election {
  election = state.election(election_id)
  if election.is_closed() { fail error.conflict("It's already closed.", code: "closed") }

  rules = election.setup.rules
  if now <= rules.envelopes_due or now <= rules.polls_close {
    fail error.conflict("There's still time to vote.", code: "still_voting")
  }

  election
}

pub fn count_again(edit state: State, election_id: Str) -> Progress {
  election = state.closed_election(election_id)
  erasing.separate_old_totals(edit state, election_id, election.setup)
  count_and_erase(edit state, election_id, election)
}

fn count_and_erase(edit state: State, election_id: Str, election: Election) -> Progress {
  claim result.is_final() == state.is_final(election_id, election.setup.rules)
  claim adds_to_totals(old state, state, election_id, election.setup)
  claim if not result.is_final() {
    adds_to_entries(old state, state, election_id, election.setup)
  }

  claim if result.is_final() and state.breakdowns.row(election_id) is some(stored) {
    every entry in stored.entries {
      every at, tally in entry.batch.tallies {
        if stored.hides(election.setup, at) {
          every line: Line { tally.number(line) == 0 }
        }
      }
    }
  }

  if election.setup.rules.is_paper() {
    count_paper(edit state, election_id, election)
  } else {
    count(edit state, election_id, election)
  }

  progress = state.progress(election_id, election.setup.rules)
  if progress.is_final() {
    erasing.erase_hidden_votes(edit state, election_id, election.setup)
  }

  progress
}

// Afterward, only pending submissions still have a ballot under their serial.
fn count(edit state: State, election_id: Str, election: Election) {
  require election.counts >= 0  // The store's rules never let it fall.
  claim adds_to_totals(old state, state, election_id, election.setup)
  claim adds_to_entries(old state, state, election_id, election.setup)
  claim unseals_the_settled(old state, state, election_id, election.setup.rules)
  claim every other: Text {
    other == election_id or state.box.holds_the_same((old state).box, other)
  }

  claim state.counted(election_id, :ballots)
    == old state.counted(election_id, :ballots)
      + number_to_take(old state, election_id, election.setup)
  claim every figure: Figure {
    if figure.is_in(election.setup.races) {
      0
        <= state.counted(election_id, figure) - old state.counted(election_id, figure)
        <= number_to_take(old state, election_id, election.setup)
    }
  }

  claim every key: (Text, Int) {
    identical(state.batches.row(key), (old state).batches.row(key))
      or (key.0 == election_id
        and if state.batches.row(key) is some(batch) {
          batch.ballots >= election.setup.rules.smallest_group
        })
  }

  claim state.breakdowns.has(election_id)
    == (old state.breakdowns.has(election_id) or not election.is_closed())

  Sorting { accepted, discarded, expects_more } =
    sorting.sort_sealed(state, election_id, election.setup)
  if not election.is_closed() {
    state.breakdowns.insert(election_id, Breakdown(election.setup, accepted))
  }

  _ = state.breakdowns.update(election_id, breakdown => {
    state.box.add_to(edit breakdown, election_id, election.setup.races, accepted)
  })

  earlier = state.batches_of(election_id)
  prove earlier.sum(it => it.number(:ballots)) >= 0
  if state.box.count(election_id, election.setup, accepted, expects_more) is some(batch) {
    // A later count's votes are never kept apart, since they could show how a late voter voted.
    merged = ballot_box.merge(earlier + [batch], election.setup.races)
    state.replace_batches(election_id, merged)
  }

  state.box.destroy_unopened(election_id, discarded)
  state.elections.put(election_id, Election { ..election, counts: election.counts + 1 })
}

// Counts the lots that are agreed, and makes new ones.
fn count_paper(edit state: State, election_id: Str, election: Election) {
  setup = election.setup
  waiting = paper.find_waiting(state, election_id, setup.rules)
  if not election.is_closed() {
    state.breakdowns.insert(election_id, Breakdown(setup, waiting.accepted))
  }

  count_agreed_lots(edit state, election_id, setup)
  paper.make_lots(edit state, election_id, setup.rules, waiting)
  state.elections.put(election_id, Election { ..election, counts: election.counts + 1 })
}

fn count_agreed_lots(edit state: State, election_id: Str, setup: Setup) {
  agreed = paper.agreed_lots(state, election_id)
  if agreed.is_empty() { return }

  _ = state.breakdowns.update(election_id, breakdown => {
    state.box.add_lots_to(edit breakdown, election_id, setup.races, agreed)
  })

  earlier = state.batches_of(election_id)
  batch = state.box.count_lots(election_id, setup, agreed)
  state.replace_batches(election_id, ballot_box.merge(earlier + [batch], setup.races))
  paper.mark_counted(edit state, election_id, agreed)
}

// Each figure of the totals, taken with the ballots held back, grows by just what the accepted
// ballots that were still sealed add to it.
spec fn adds_to_totals(before: State, after: State, id: Str, setup: Setup) -> Bool {
  every figure: Figure {
    if figure.is_in(setup.races) {
      after.counted(id, figure) + after.box.held_for(id, setup.races, figure)
        == before.counted(id, figure)
          + before.box.held_for(id, setup.races, figure)
          + sorting.due(before.box, id, setup, before.files_of(id), none, figure)
    }
  }
}

// Each figure of an entry grows by what those of its own groups add to it. A new one starts at 0.
spec fn adds_to_entries(before: State, after: State, id: Str, setup: Setup) -> Bool {
  breakdown = after.breakdowns.row(id) else return true
  every at, entry in breakdown.entries {
    every figure: Figure {
      if figure.is_in(setup.races) and entry.groups.all_distinct(it => it) {
        entry.batch.number(figure)
          == in_entry(before, id, at, figure)
            + sorting.due(before.box, id, setup, before.files_of(id), entry.groups, figure)
      }
    }
  }
}

// Only a pending submission's ballot stays sealed, so no other can be added a second time. Nothing
// else that's sealed is touched.
spec fn unseals_the_settled(before: State, after: State, id: Str, rules: Rules) -> Bool {
  every any_id: Text {
    every serial: Text {
      identical(
        after.box.sealed_under(any_id, serial),
        if any_id == id and sorting.is_settled(before, id, rules, serial) {
          none
        } else {
          before.box.sealed_under(any_id, serial)
        },
      )
    }
  }
}

// How many ballots a count takes. With nothing pending that's all of them, unless they're too few.
pub spec fn number_to_take(state: State, id: Str, setup: Setup) -> Int {
  at_hand = state.box.held_for(id, setup.races, :ballots)
    + sorting.due(state.box, id, setup, state.files_of(id), none, :ballots)
  mixing.to_count(at_hand, setup.rules.smallest_group, sorting.expects_more(state, id, setup.rules))
}

spec fn in_entry(state: State, election_id: Str, at: Int, figure: Figure) -> Int {
  breakdown = state.breakdowns.row(election_id) else return 0
  if breakdown.entries.get(at) is some(entry) { entry.batch.number(figure) } else { 0 }
}

pub fn certify(edit state: State, election_id: Str, race_id: Str, stamp: Stamp) -> Certificate {
  // The winners would keep their lead even if every voter with an accepted or pending ballot,
  // beyond the number counted, chose a loser.
  claim if succeeds {
    (old state).elections.row(election_id) is some(was)
      and was.is_closed()
      and every race_at, asked in was.setup.races {
        if asked.id[..] == race_id {
          winners.are_safe(
            result.winners,
            asked,
            candidate => (old state).counted(election_id, :race(race_at, :votes(candidate))),
            (old state).ballots_to_come(election_id, was.setup.rules),
          )
        }
      }
  }

  // What's stored is what was replied.
  claim if succeeds {
    state.elections.row(election_id) is some(later)
      and later.certificates.get(race_id) is some(stored)
      and identical(stored, result)
  }

  var election = state.closed_election(election_id)
  at = election.setup.position_of(race_id)
  if election.certificates.has(race_id) {
    fail error.conflict("It's already certified.", code: "already_certified")
  }

  race = election.setup.races[at]
  votes = ballot_box.total(state.batches_of(election_id), at, race).votes
  prove every candidate, number in votes {
    number == state.counted(election_id, :race(at, :votes(candidate)))
  }

  prove every other, it in election.setup.races { it.id[..] != race_id or other == at }
  outstanding = state.progress(election_id, election.setup.rules).outstanding()
  names = winners.certain_names(race, votes, outstanding) else {
    if outstanding == 0 {
      fail error.conflict("There's a tie for the last seat.", code: "tied")
    }

    fail error.conflict(
      "Ballots that are pending or uncounted could change who wins.",
      code: "could_change",
    )
  }

  certificate = Certificate { winners: names, at: stamp.at, by: stamp.by }
  election.certificates[race_id] = certificate
  state.elections.put(election_id, election)
  certificate
}
