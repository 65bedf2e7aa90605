// The stored data. state_rules.stet has the rules that every change to it follows.
import error
import server/saved_state { Tx }
import server/store
import ./access { Stamp }
import ./accounting { Accounting, Progress }
import ./actions { Action, Entry }
import ./ballot { Ballot, Choices }
import ./ballot_box { BallotBox, Batch }
import ./breakdown { Breakdown }
import ./election { Election, Rules }
import ./state_rules
import ./voter_file { VoterFile }

// An election's id and a voter's.
pub type VoterKey = (Text, Text)

pub data FileIndexes { serial: store.Index<(Text, Text)> }

pub FileIndexes is store.Indexes<VoterKey, VoterFile> {
  fn add_keys(edit self, key: VoterKey, file: VoterFile) {
    for submission in file.submissions { @serial.add_unique((key.0, submission.serial)) }
  }
}

pub type State {
  pub elections: store.Table<Text, Election> = store.Table(),
  pub files: store.Table<VoterKey, VoterFile, store.InMemory, FileIndexes> = store.Table(),
  // by voter, and then in order
  pub history: store.Table<(Text, Text, Int), Entry> = store.Table(),
  pub box: BallotBox = BallotBox(),
  // What has been counted, by election and then in order. A count leaves one batch, so only an
  // election that was closed before breakdowns were kept can have more.
  pub batches: store.Table<(Text, Int), Batch> = store.Table(),
  pub breakdowns: store.Table<Text, Breakdown> = store.Table(),  // by election, from its closing
}

pub State is store.Tables

pub const database = saved_state.Database<State>.new()

pub fn State.election(self, id: Str) -> Election { error.found(@elections.get(id)) }

pub fn State.closed_election(self, id: Str) -> Election {
  election = @election(id)
  if not election.is_closed() {
    fail error.conflict("It hasn't been closed.", code: "not_closed")
  }

  election
}

pub fn State.batches_of(self, election_id: Str) -> List<Batch> {
  @batches.all().under(election_id).values()
}

// A closed election's votes by group, or none if some of its ballots lost their groups.
pub fn State.batches_by_group(self, election_id: Str) -> List<Batch>? {
  if @breakdowns.read(election_id, it => it.batches()) is some(batches) { return batches }

  // It was closed before breakdowns were kept. The count at closing went by group then, and a later
  // one didn't.
  batches = @batches_of(election_id)
  if batches.any(batch => batch.groups.is_empty()) { none } else { batches }
}

pub fn State.ballots_counted(self, election_id: Str) -> Int {
  @batches_of(election_id).sum(batch => batch.ballots)
}

// This reads every file of the election.
pub fn State.accounting(self, election_id: Str, rules: Rules) -> Accounting {
  var sum = Accounting {}
  for row in @files.all().under(election_id) { sum.add(rules, row.value()) }
  sum
}

pub fn State.progress(self, election_id: Str, rules: Rules) -> Progress {
  (sum, counted) = (@accounting(election_id, rules), @ballots_counted(election_id))
  Progress { counted, uncounted: sum.accepted() - counted, pending_voters: sum.pending_voters }
}

// Returns the id and the file of the voter whose submission this is.
pub fn State.sender_of(self, election_id: Str, serial: Str) -> (Text, VoterFile)? {
  ((_, voter_id), file) = try @files.find(it => it.serial, (election_id, serial))
  (voter_id, file)
}

// An election with this many files can still be counted in one change.
const max_files = 200_000

// Applies an action to a voter's file, and adds it to their history.
pub fn State.record(
  edit self,
  stamp: Stamp,
  election_id: Str,
  election: Election,
  voter_id: Str,
  action: Action,
) {
  key: VoterKey = (election_id, voter_id)
  if not @files.has(key) and @files.count_under(election_id) >= max_files {
    fail error.conflict("An election can have only {max_files} voters.", code: "election_full")
  }

  var file = @files.get(key) else VoterFile {}
  actions.apply(edit file, election, action, stamp.at)
  @files.put(key, file)

  entry = Entry { at: stamp.at, by: stamp.by, action }
  @history.insert((election_id, voter_id, @history.count_under(key)), entry)
}

// Records the action that logs a submission, and seals its ballot.
pub fn State.submit(
  edit self,
  stamp: Stamp,
  election_id: Str,
  voter_id: Str,
  serial: Str,
  action: Action,
  choices: Choices,
) {
  election = @election(election_id)
  if @sender_of(election_id, serial) is not none {
    fail error.conflict("That serial has already been logged.", code: "already_logged")
  }

  @record(stamp, election_id, election, voter_id, action)
  sealed = Ballot(election.setup.races, choices)

  // After closing it can never count, so there's no reason to keep it beside a name.
  if not election.is_closed() { @box.seal(election_id, serial, sealed) }
}

pub State is saved_state.Stored {
  keeps_members = true

  fn rules(before: State, after: State, edit tx: Tx) { state_rules.guard(before, after, edit tx) }
}
