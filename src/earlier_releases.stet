// How earlier releases stored counted votes, where that differs from today's data.
//
// Today an election has one row of totals, and a breakdown from the moment that it closes. The
// first releases had no breakdown. Their closing stored a row of totals for each entry, with that
// entry's groups, and kept each entry's ballots in a bundle of their own. The ballots that it held
// back lost their groups, and a later count added a row with none.
//
// So an election has that *old layout* just if it's closed and has no breakdown. totals.stet adds
// up however many rows there are, and a count that takes more ballots leaves one, so the rest of
// the program needs only the functions here.
import server/store
import ./accounting
import ./ballot { Figure, Tally }
import ./breakdown { Breakdown, Entry }
import ./election { Setup }
import ./state { State }
import ./totals { TotalsRow }
import ./votes { Votes }

// The old layout's entries, or none if some of its ballots lost their groups.
pub fn entries_of(state: State, election_id: Str) -> List<Entry>? {
  rows = totals.rows_of(state, election_id)
  if rows.any(row => row.old_groups.is_empty()) { return none }

  rows.map(row => Entry { groups: row.old_groups, named: row.old_groups, votes: row.votes })
}

// Which groups the old layout reports together. It's for the store's rules and for claims, so the
// code that they check doesn't call it.
pub fn grouping(state: State, election_id: Str) -> List<List<Text>> {
  totals.rows_of(state, election_id).map(row => row.old_groups)
}

// If an election with the old layout gets a breakdown, the same groups are reported together.
pub spec fn keeps_grouping(before: State, after: State, id: Str) -> Bool {
  if not before.breakdowns.has(id)
      and before.elections.row(id)?.is_closed() == true
      and after.breakdowns.row(id) is some(stored) {
    stored.entries.map(entry => entry.groups) == grouping(before, id)
  }
}

// If an election with the old layout is final and has votes to erase, this gives it today's layout,
// so that a count can erase them. Any other is left as it is.
pub fn prepare_to_erase(edit state: State, election_id: Str, setup: Setup) {
  claim every figure: Figure {
    if figure.is_in(setup.races) {
      totals.counted(state, election_id, figure) == totals.counted(old state, election_id, figure)
    }
  }

  claim state.breakdowns.differs_only_at(old state.breakdowns, election_id)
  claim if old state.breakdowns.has(election_id) { identical(state, old state) }
  claim keeps_grouping(old state, state, election_id)

  if state.breakdowns.has(election_id) { return }
  entries = entries_of(state, election_id) else return
  hides_a_race = any at in 0..setup.races.size { breakdown.is_hidden(entries, setup, at) }
  if not (hides_a_race and accounting.progress(state, election_id, setup.rules).is_final()) {
    return
  }

  whole = totals.of(state, election_id, setup.races)
  if whole.ballots < setup.rules.smallest_group { panic("no count takes so few ballots") }

  state.breakdowns.insert(election_id, Breakdown { entries })
  totals.save(edit state, election_id, whole)
  state.box.mix_counted(election_id)
}

// Until version 2, this was both a row of totals and an entry's votes. The store converts each one
// as it's read.
pub data BatchV1 { groups: List<Text>, ballots: Size, tallies: List<Tally> }
pub BatchV1 is store.Row

pub fn BatchV1.upgraded(take self) -> TotalsRow {
  BatchV1 { groups, ballots, tallies } = take self
  TotalsRow { votes: Votes { ballots, tallies }, old_groups: groups }
}

pub data EntryV1 { groups: List<Text>, batch: BatchV1 }
pub EntryV1 is store.Row

pub fn EntryV1.upgraded(take self) -> Entry {
  BatchV1 { groups, ballots, tallies } = take @batch
  Entry { groups: take @groups, named: groups, votes: Votes { ballots, tallies } }
}
