// Takes out of a final election's stored data the votes by group that its results hide.
import ./accounting
import ./election { Setup }
import ./state { State }

pub fn erase_hidden_votes(edit state: State, election_id: Str, setup: Setup) {
  // Until then, a late ballot may end an entry's voting alike.
  proved require accounting.is_final(state, election_id, setup.rules)

  claim identical(state, State { ..old state, breakdowns: state.breakdowns })
  claim state.breakdowns.differs_only_at(old state.breakdowns, election_id)
  claim if (old state).breakdowns.row(election_id) is some(was) {
    state.breakdowns.row(election_id) is some(now) and now.is_erased_from(was, setup)
  } else {
    not state.breakdowns.has(election_id)
  }

  _ = state.breakdowns.update(election_id, it => it.erase_hidden(setup))
}
