// Counts an election's accepted ballots, at closing and again after later rulings.
part proofs/one_count

import ./accounting { Progress }
import ./ballot { Figure, Line }
import ./ballot_box { Accepted }
import ./breakdown { Breakdown }
import ./earlier_releases
import ./election { Election, Rules, Setup }
import ./erasing
import ./lot { Lot }
import ./mixing
import ./paper
import ./sorting { Sorting }
import ./state { State }
import ./state_rules
import ./strays { has_no_strays }
import ./totals

pub fn count_again(edit state: State, election_id: Str) -> Progress {
  claim if succeeds { is_one_count(old state, state, election_id) }

  election = state.closed_election(election_id)
  earlier_releases.prepare_to_erase(edit state, election_id, election.setup)
  prove number_to_take(state, election_id, election.setup)
    == number_to_take(old state, election_id, election.setup)
  prove keeps_entries(old state, state, election_id)
  spec prepared = state
  progress = count_and_erase(edit state, election_id, election)
  prove if prepared.breakdowns.row(election_id) is some(was)
      and state.breakdowns.row(election_id) is some(now) {
    now.entries.map(entry => entry.groups) == was.entries.map(entry => entry.groups)
  }

  prove earlier_releases.keeps_grouping(old state, state, election_id)
  prove grows_by(
    old state,
    state,
    election_id,
    election.setup,
    number_to_take(old state, election_id, election.setup),
  )
  progress
}

pub fn count_and_erase(edit state: State, election_id: Str, election: Election) -> Progress {
  proved require identical(state.elections.row(election_id), some(election))
  proved require election.is_closed() or has_no_strays(state.files, election_id)
  require election.counts >= 0  // The store's rules never let it fall.
  claim is_one_count(old state, state, election_id)
  claim state.breakdowns.has(election_id)
    == (old state.breakdowns.has(election_id) or not election.is_closed())
  claim result.is_final() == accounting.is_final(state, election_id, election.setup.rules)
  claim adds_to_totals(old state, state, election_id, election.setup)
  claim if not result.is_final() {
    adds_to_entries(old state, state, election_id, election.setup)
  }

  claim if result.is_final() and state.breakdowns.row(election_id) is some(stored) {
    every entry in stored.entries {
      every at, tally in entry.votes.tallies {
        if stored.hides(election.setup, at) {
          every line: Line { tally.number(line) == 0 }
        }
      }
    }
  }

  if election.setup.rules.is_paper() {
    count_paper(edit state, election_id, election)
  } else {
    count_sealed(edit state, election_id, election)
  }

  state.elections.put(election_id, Election { ..election, counts: election.counts + 1 })
  progress = accounting.progress(state, election_id, election.setup.rules)
  if progress.is_final() {
    erasing.erase_hidden_votes(edit state, election_id, election.setup)
  }

  progress
}

// Afterward, only pending submissions still have a ballot under their serial.
fn count_sealed(edit state: State, election_id: Str, election: Election) {
  proved require not election.setup.rules.is_paper()
  claim adds_to_totals(old state, state, election_id, election.setup)
  claim adds_to_entries(old state, state, election_id, election.setup)
  claim unseals_the_settled(old state, state, election_id, election.setup.rules)
  claim every other: Text {
    other == election_id or state.box.holds_the_same((old state).box, other)
  }

  claim grows_by(
    old state,
    state,
    election_id,
    election.setup,
    number_to_take(old state, election_id, election.setup),
  )
  claim state.breakdowns.has(election_id)
    == (old state.breakdowns.has(election_id) or not election.is_closed())
  claim keeps_entries(old state, state, election_id)

  Sorting { accepted, discarded, expects_more } =
    sorting.sort_sealed(state, election_id, election.setup)
  start_breakdown(edit state, election_id, election, accepted)
  _ = state.breakdowns.update(election_id, breakdown => {
    state.box.add_to(edit breakdown, election_id, election.setup.races, accepted)
  })

  if state.box.count(election_id, election.setup, accepted, expects_more) is some(added) {
    totals.add(edit state, election_id, election.setup.races, added)
  }

  state.box.destroy_unopened(election_id, discarded)
}

// Counts the lots that are agreed, and makes new ones.
fn count_paper(edit state: State, election_id: Str, election: Election) {
  proved require election.setup.rules.is_paper()
  claim adds_to_totals(old state, state, election_id, election.setup)
  claim adds_to_entries(old state, state, election_id, election.setup)
  claim grows_by(
    old state,
    state,
    election_id,
    election.setup,
    number_to_take(old state, election_id, election.setup),
  )
  claim takes_the_agreed(old state, state, election_id)
  claim makes_sound_lots(old state, state, election_id, election.setup.rules)
  claim state.breakdowns.has(election_id)
    == (old state.breakdowns.has(election_id) or not election.is_closed())
  claim keeps_entries(old state, state, election_id)
  claim state.box.keeps_sealed_and_held((old state).box)

  setup = election.setup
  waiting = paper.find_waiting(state, election_id, setup.rules)
  start_breakdown(edit state, election_id, election, waiting.accepted)
  count_agreed_lots(edit state, election_id, setup)
  paper.make_lots(edit state, election_id, setup.rules, waiting)
}

fn count_agreed_lots(edit state: State, election_id: Str, setup: Setup) {
  proved require setup.rules.is_paper()
  claim adds_to_totals(old state, state, election_id, setup)
  claim adds_to_entries(old state, state, election_id, setup)
  claim grows_by(
    old state,
    state,
    election_id,
    setup,
    number_to_take(old state, election_id, setup),
  )
  claim takes_the_agreed(old state, state, election_id)
  claim every key: (Text, Int) { state.lots.has(key) == old state.lots.has(key) }
  claim state.breakdowns.has(election_id) == old state.breakdowns.has(election_id)
  claim keeps_entries(old state, state, election_id)
  claim state.box.keeps_sealed_and_held((old state).box)

  agreed = paper.agreed_lots(state, election_id)
  if agreed.is_empty() { return }

  _ = state.breakdowns.update(election_id, breakdown => {
    state.box.add_lots_to(edit breakdown, election_id, setup.races, agreed)
  })

  added = state.box.count_lots(election_id, setup, agreed)
  totals.add(edit state, election_id, setup.races, added)
  paper.mark_counted(edit state, election_id, agreed)
}

// The count at closing settles which groups are reported together.
fn start_breakdown(edit state: State, election_id: Str, election: Election, accepted: [Accepted]) {
  if election.is_closed() { return }

  state.breakdowns.insert(election_id, Breakdown(election.setup, accepted))
}
