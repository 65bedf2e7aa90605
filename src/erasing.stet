// Takes out of a final election's stored data the votes by group that its results hide.
import ./accounting
import ./ballot { Figure }
import ./ballot_box
import ./breakdown { Breakdown, Entry }
import ./election { Setup }
import ./state { State }
import ./totals

pub fn erase_hidden_votes(edit state: State, election_id: Str, setup: Setup) {
  // Until then, a late ballot may end an entry's voting alike.
  proved require accounting.is_final(state, election_id, setup.rules)

  claim identical(state, State { ..old state, breakdowns: state.breakdowns })
  claim state.breakdowns.differs_only_at(old state.breakdowns, election_id)
  claim if (old state).breakdowns.row(election_id) is some(was) {
    state.breakdowns.row(election_id) is some(now) and now.is_erased_from(was, setup)
  } else {
    not state.breakdowns.has(election_id)
  }

  _ = state.breakdowns.update(election_id, it => it.erase_hidden(setup))
}

// Before breakdowns were kept, closing stored a batch and a bundle of ballots for each entry, and
// no other totals. If such an election has votes to erase, this stores it as closing now would.
pub fn separate_old_totals(edit state: State, election_id: Str, setup: Setup) {
  claim every figure: Figure {
    if figure.is_in(setup.races) {
      totals.counted(state, election_id, figure) == totals.counted(old state, election_id, figure)
    }
  }

  claim state.breakdowns.differs_only_at(old state.breakdowns, election_id)
  claim if old state.breakdowns.has(election_id) { identical(state, old state) }

  if state.breakdowns.has(election_id) { return }
  batches = state.batches_by_group(election_id) else return
  hides_a_race = any at in 0..setup.races.size { breakdown.is_hidden(batches, setup, at) }
  if not (hides_a_race and accounting.progress(state, election_id, setup.rules).is_final()) {
    return
  }

  whole = ballot_box.merge(batches, setup.races)
  if whole.ballots < setup.rules.smallest_group { panic("no count takes so few ballots") }

  entries = batches.map(batch => Entry { groups: batch.groups, batch })
  state.breakdowns.insert(election_id, Breakdown { entries })
  totals.replace_batches(edit state, election_id, whole)
  state.box.mix_counted(election_id)
}
