// Changes the stored data as the store would, for tests that run no server. The election is "e".
import error
import server/saved_state
import ./access { Stamp }
import ./actions { Action, Decision, Envelope, Ruling }
import ./closing
import ./counting
import ./election { Election, Setup }
import ./recording
import ./samples { march, marks, usual_setup }
import ./state { State }
import ./voter_file { Voter }

pub fn open_election(setup: Setup = usual_setup()) -> State {
  var state = State {}
  state.elections.insert("e", Election { setup })
  state
}

// Returns the edited data, and the name of the store's rule that the edit breaks, or "" for none.
fn try_change(
  before: State,
  rank: Int,
  make_edit: fn(edit State) fails error.Error,
) -> (State, Text) {
  var after = copy before, tx = saved_state.fake_tx("bea", march(4), role: rank)
  make_edit(edit after)
  saved_state.run_rules(before, after, edit tx)
  (after, tx.broken_rule?.text() else "")
}

pub fn broken_rule(before: State, rank: Int, make_edit: fn(edit State) fails error.Error) -> Text {
  try_change(before, rank, make_edit).1
}

// The edit has to keep the store's rules.
pub fn changed(
  before: State,
  make_edit: fn(edit State) fails error.Error,
  rank: Int = access.board_rank,
) -> State {
  (after, broken) = try_change(before, rank, make_edit)
  expect broken == ""
  after
}

pub fn closed(before: State) -> State {
  changed(before, state => { _ = closing.close(edit state, "e", march(4)) })
}

pub fn counted_again(before: State) -> State {
  changed(before, state => { _ = counting.count_again(edit state, "e") })
}

pub fn stamp() -> Stamp { Stamp { at: march(1), by: "bea", rank: access.board_rank } }

pub fn act(edit state: State, voter_id: Str, action: Action) {
  recording.record(edit state, stamp(), "e", state.election("e"), voter_id, action)
}

// Enrolls a voter and mails their ballot. Its serial is their id.
pub fn mail(edit state: State, id: Text, group: Text, chief: Text, is_witnessed: Bool = true) {
  act(edit state, id, :enroll(Voter { name: "Someone", group, is_eligible: true }))
  envelope = Envelope {
    serial: id,
    packet: 1,
    received_at: march(1),
    missing: if is_witnessed { [] } else { ["witness"] },
  }

  choices = if state.election("e").setup.rules.is_paper() { none } else { some(marks(chief)) }
  recording.submit(edit state, stamp(), "e", id, id, :envelope(envelope), choices)
}

pub fn cast(edit state: State, group: Text, choices: [Text]) {
  for at, chief in choices { mail(edit state, "{group}-{at}", group, chief) }
}

pub fn rule_and_count(edit state: State, id: Text, decision: Decision) {
  act(edit state, id, :ruling(Ruling { serial: id, decision, reason: "so" }))
  state = counted_again(state)
}
