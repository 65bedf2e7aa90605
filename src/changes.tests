// Changes the stored data as the store would, for tests that run no server. The election is "e".
import error
import server/saved_state
import ./access
import ./counting
import ./election { Election, Setup }
import ./samples { march, usual_setup }
import ./state { State }

pub fn open_election(setup: Setup = usual_setup()) -> State {
  var state = State {}
  state.elections.insert("e", Election { setup })
  state
}

// Returns the edited data, and the name of the store's rule that the edit breaks, or "" for none.
fn try_change(
  before: State,
  rank: Int,
  make_edit: fn(edit State) fails error.Error,
) -> (State, Text) {
  var after = copy before, tx = saved_state.fake_tx("bea", march(4), role: rank)
  make_edit(edit after)
  saved_state.run_rules(before, after, edit tx)
  (after, tx.broken_rule?.text() else "")
}

pub fn broken_rule(before: State, rank: Int, make_edit: fn(edit State) fails error.Error) -> Text {
  try_change(before, rank, make_edit).1
}

// The edit has to keep the store's rules.
pub fn changed(
  before: State,
  make_edit: fn(edit State) fails error.Error,
  rank: Int = access.board_rank,
) -> State {
  (after, broken) = try_change(before, rank, make_edit)
  expect broken == ""
  after
}

pub fn closed(before: State) -> State {
  changed(before, state => { _ = counting.close(edit state, "e", march(4)) })
}

pub fn counted_again(before: State) -> State {
  changed(before, state => { _ = counting.count_again(edit state, "e") })
}
