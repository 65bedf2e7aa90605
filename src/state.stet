// The stored data. state_rules.stet has the rules that every change to it follows.
import error
import server/saved_state { Tx }
import server/store
import ./actions { HistoryLine }
import ./ballot_box { BallotBox }
import ./breakdown { Breakdown, Entry }
import ./earlier_releases
import ./election { Election }
import ./lot { Lot }
import ./state_rules
import ./totals { TotalsRow }
import ./voter_file { VoterFile }

// An election's id and a voter's.
pub type VoterKey = (Text, Text)

pub data FileIndexes { serial: store.Index<(Text, Text)> }

pub FileIndexes is store.Indexes<VoterKey, VoterFile> {
  fn add_keys(edit self, key: VoterKey, file: VoterFile) {
    for submission in file.submissions { @serial.add_unique((key.0, submission.serial)) }
  }
}

pub type Files = store.Table<VoterKey, VoterFile, store.InMemory, FileIndexes>

// By voter, and then in order.
pub type History = store.Table<(Text, Text, Int), HistoryLine>

pub type State {
  pub elections: store.Table<Text, Election> = store.Table(),
  pub files: Files = store.Table(),
  pub history: History = store.Table(),
  pub box: BallotBox = BallotBox(),
  pub totals: store.Table<(Text, Int), TotalsRow> = store.Table(),  // by election, and then 0
  pub breakdowns: store.Table<Text, Breakdown> = store.Table(),  // by election, from its closing
  pub lots: store.Table<(Text, Int), Lot> = store.Table(),  // by election, and numbered from 1
}

// The table of totals is stored under the name that earlier releases gave it.
pub State is store.Tables { totals as "batches" }

pub const database = saved_state.Database<State>.new()

pub fn State.election(self, id: Str) -> Election { error.found(@elections.get(id)) }

pub fn State.closed_election(self, id: Str) -> Election {
  election = @election(id)
  if not election.is_closed() {
    fail error.conflict("It hasn't been closed.", code: "not_closed")
  }

  election
}

pub fn State.lots_of(self, election_id: Str) -> List<Lot> {
  @lots.all().under(election_id).values()
}

pub spec fn State.lot_rows(self, election_id: Str) -> SpecMap<(Text, Int), Lot> {
  @lots.contents().filter((key, _) => key.0 == election_id)
}

pub fn State.serials_in_lots(self, election_id: Str) -> Set<Text> {
  claim every serial: Text {
    if @is_in_a_lot(election_id, serial) { result.has(serial) }
  }

  Set.of(@lots_of(election_id).flat_map(it => it.serials))
}

pub spec fn State.is_in_a_lot(self, election_id: Str, serial: Str) -> Bool {
  any key: (Text, Int) {
    key.0 == election_id and @lots.row(key) is some(it) and it.serials.has(serial)
  }
}

// A closed election's votes by group, or none if some of its ballots lost their groups.
pub fn State.votes_by_group(self, election_id: Str) -> List<Entry>? {
  @breakdowns.read(election_id, it => it.with_ballots())
    else earlier_releases.entries_of(self, election_id)
}

pub spec fn State.files_of(self, election_id: Str) -> SpecMap<VoterKey, VoterFile> {
  @files.contents().filter((key, _) => key.0 == election_id)
}

// Returns the id and the file of the voter whose submission this is.
pub fn State.sender_of(self, election_id: Str, serial: Str) -> (Text, VoterFile)? {
  ((_, voter_id), file) = try @files.find(it => it.serial, (election_id, serial))
  (voter_id, file)
}

pub State is saved_state.Stored {
  keeps_members = true

  fn rules(before: State, after: State, edit tx: Tx) {
    // A new table won't compile until it's listed here.
    State { elections: _, files: _, history: _, box: _, totals: _, breakdowns: _, lots: _ } = after

    state_rules.guard_elections(before, after, edit tx)
    state_rules.guard_files(before, after, edit tx)
    state_rules.guard_lots(before, after, edit tx)
    state_rules.guard_counts(before, after, edit tx)
    state_rules.guard_breakdowns(before, after, edit tx)
    state_rules.guard_certificates(before, after, edit tx)

    // This is only proved, and never runs. Without such a line here, the rules above wouldn't be
    // proved for each route.
    if not tx.skips_proof {
      proved require state_rules.keeps_ballots(before, after)
      proved require state_rules.keeps_agreed_readings(before, after)
    }
  }
}
