// Records what staff do: each action changes a voter's file, and adds a line to their history.
import error
import ./access { Stamp }
import ./actions { Action, HistoryLine }
import ./ballot { Ballot, Choices }
import ./election { Code, Election }
import ./state { Files, History, State, VoterKey }
import ./voter_file { Voter, VoterFile }

// An election with this many files can still be counted in one change.
const max_files = 200_000

pub fn record(
  edit state: State,
  stamp: Stamp,
  election_id: Str,
  election: Election,
  voter_id: Str,
  action: Action,
) {
  record_in(edit state.files, edit state.history, stamp, election_id, election, voter_id, action)
}

// Adds voters to the roll, or changes those who are on it.
pub fn enroll(edit state: State, stamp: Stamp, election_id: Str, voters: [(Code, Voter)]) {
  election = state.election(election_id)
  enroll_in(edit state.files, edit state.history, stamp, election_id, election, voters)
}

// A proof of secrecy can't compare two runs of a loop, so this one is given no table that has
// votes.
fn enroll_in(
  edit files: Files,
  edit history: History,
  stamp: Stamp,
  election_id: Str,
  election: Election,
  voters: [(Code, Voter)],
) {
  claim are_recorded(old files, files, old history, history)

  for (id, voter) in voters {
    invariant are_recorded(old files, files, old history, history)

    record_in(edit files, edit history, stamp, election_id, election, id, :enroll(voter))
  }
}

// Whether no history is shorter, and each file that has changed has a longer one.
spec fn are_recorded(was: Files, files: Files, earlier: History, history: History) -> Bool {
  every key: VoterKey {
    history.count_in(:under(key))
      >= earlier.count_in(:under(key)) + if identical(files.row(key), was.row(key)) { 0 } else { 1 }
  }
}

fn record_in(
  edit files: Files,
  edit history: History,
  stamp: Stamp,
  election_id: Str,
  election: Election,
  voter_id: Str,
  action: Action,
) {
  key: VoterKey = (election_id, voter_id)
  if not files.has(key) and files.count_under(election_id) >= max_files {
    fail error.conflict("An election can have only {max_files} voters.", code: "election_full")
  }

  var file = files.get(key) else VoterFile {}
  actions.apply(edit file, election, action, stamp)
  files.put(key, file)

  line = HistoryLine { at: stamp.at, by: stamp.by, action }
  history.insert((election_id, voter_id, history.count_under(key)), line)
}

// Records the action that logs a submission, and seals its ballot, unless that's on paper.
pub fn submit(
  edit state: State,
  stamp: Stamp,
  election_id: Str,
  voter_id: Str,
  serial: Str,
  action: Action,
  choices: Choices?,
) {
  election = state.election(election_id)
  if election.setup.rules.is_paper() {
    error.check(choices is none, "A paper ballot stays in its envelope.", code: "paper_ballot")
  } else {
    _ = error.check_field("ballot", choices, "is needed")
  }

  if state.sender_of(election_id, serial) is not none {
    fail error.conflict("That serial has already been logged.", code: "already_logged")
  }

  record(edit state, stamp, election_id, election, voter_id, action)

  // On paper there are no choices, and so there's nothing to seal.
  if choices is some(chosen) {
    sealed = Ballot(election.setup.races, chosen)

    // After closing it can never count, so there's no reason to keep it beside a name.
    if not election.is_closed() { state.box.seal(election_id, serial, sealed) }
  }
}
