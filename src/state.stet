// The stored data. state_rules.stet has the rules that every change to it follows.
import error
import server/saved_state { Tx }
import server/store
import ./actions { Entry }
import ./ballot { Figure }
import ./ballot_box { BallotBox, Batch }
import ./breakdown { Breakdown }
import ./election { Election }
import ./lot { Lot }
import ./state_rules
import ./voter_file { VoterFile }

// An election's id and a voter's.
pub type VoterKey = (Text, Text)

pub data FileIndexes { serial: store.Index<(Text, Text)> }

pub FileIndexes is store.Indexes<VoterKey, VoterFile> {
  fn add_keys(edit self, key: VoterKey, file: VoterFile) {
    for submission in file.submissions { @serial.add_unique((key.0, submission.serial)) }
  }
}

pub type Files = store.Table<VoterKey, VoterFile, store.InMemory, FileIndexes>

// By voter, and then in order.
pub type History = store.Table<(Text, Text, Int), Entry>

pub type State {
  pub elections: store.Table<Text, Election> = store.Table(),
  pub files: Files = store.Table(),
  pub history: History = store.Table(),
  pub box: BallotBox = BallotBox(),
  // What has been counted, by election and then in order. A count leaves one batch, so only an
  // election that was closed before breakdowns were kept can have more.
  pub batches: store.Table<(Text, Int), Batch> = store.Table(),
  pub breakdowns: store.Table<Text, Breakdown> = store.Table(),  // by election, from its closing
  pub lots: store.Table<(Text, Int), Lot> = store.Table(),       // by election, and numbered from 1
}

pub State is store.Tables

pub const database = saved_state.Database<State>.new()

pub fn State.election(self, id: Str) -> Election { error.found(@elections.get(id)) }

pub fn State.closed_election(self, id: Str) -> Election {
  election = @election(id)
  if not election.is_closed() {
    fail error.conflict("It hasn't been closed.", code: "not_closed")
  }

  election
}

pub fn State.lots_of(self, election_id: Str) -> List<Lot> {
  @lots.all().under(election_id).values()
}

pub spec fn State.lot_rows(self, election_id: Str) -> SpecMap<(Text, Int), Lot> {
  @lots.contents().filter((key, _) => key.0 == election_id)
}

pub fn State.serials_in_lots(self, election_id: Str) -> Set<Text> {
  claim every serial: Text {
    if @is_in_a_lot(election_id, serial) { result.has(serial) }
  }

  Set.of(@lots_of(election_id).flat_map(it => it.serials))
}

pub spec fn State.is_in_a_lot(self, election_id: Str, serial: Str) -> Bool {
  any key: (Text, Int) {
    key.0 == election_id and @lots.row(key) is some(it) and it.serials.has(serial)
  }
}

pub fn State.batches_of(self, election_id: Str) -> List<Batch> {
  claim every figure: Figure {
    result.sum(batch => batch.number(figure)) == @counted(election_id, figure)
  }

  var batches = List<Batch>()
  spec var left = @batch_rows(election_id)
  for row in @batches.all().under(election_id) {
    invariant every key: (Text, Int) { identical(left.get(key), _rest.rows_left().get(key)) }
    invariant every figure: Figure {
      batches.sum(batch => batch.number(figure)) + sum_of(left, figure)
        == @counted(election_id, figure)
    }

    batches.push(row.value())
    prove every figure: Figure {
      sum_of(left, figure) == sum_of(left.without(row.key()), figure) + row.value().number(figure)
    } by {
      one_batch_fewer(left, row.key(), figure)
    }

    spec left = left.without(row.key())
  }

  batches
}

pub spec fn State.batch_rows(self, election_id: Str) -> SpecMap<(Text, Int), Batch> {
  @batches.contents().filter((key, _) => key.0 == election_id)
}

pub spec fn sum_of(batches: SpecMap<(Text, Int), Batch>, figure: Figure) -> Int {
  batches.entry_list().sum(row => row.value.number(figure))
}

// The figure, over all that the election's counts have saved.
pub spec fn State.counted(self, election_id: Str, figure: Figure) -> Int {
  sum_of(@batch_rows(election_id), figure)
}

pub proof fn one_batch_fewer(
  batches: SpecMap<(Text, Int), Batch>,
  key: (Text, Int),
  figure: Figure,
) {
  claim if batches.get(key) is some(batch) {
    sum_of(batches, figure) == sum_of(batches.without(key), figure) + batch.number(figure)
  }
}

// Makes this the election's only batch.
pub fn State.replace_batches(edit self, election_id: Str, take batch: Batch) {
  claim identical(self, State { ..old self, batches: @batches })
  claim every key: (Text, Int) {
    identical(
      @batches.row(key),
      if key.0 != election_id {
        (old self).batches.row(key)
      } else if key.1 == 0 {
        some(old batch)
      } else {
        none
      },
    )
  }

  claim every figure: Figure { @counted(election_id, figure) == (old batch).number(figure) }

  _ = @batches.remove_range(:under(election_id))
  @batches.insert((election_id, 0), batch)
  prove @batch_rows(election_id).without((election_id, 0)).size() == 0
  prove every figure: Figure { @counted(election_id, figure) == (old batch).number(figure) } by {
    one_batch_fewer(@batch_rows(election_id), (election_id, 0), figure)
  }
}

// A closed election's votes by group, or none if some of its ballots lost their groups.
pub fn State.batches_by_group(self, election_id: Str) -> List<Batch>? {
  if @breakdowns.read(election_id, it => it.batches()) is some(batches) { return batches }

  // It was closed before breakdowns were kept. The count at closing went by group then, and a later
  // one didn't.
  batches = @batches_of(election_id)
  if batches.any(batch => batch.groups.is_empty()) { none } else { batches }
}

pub fn State.ballots_counted(self, election_id: Str) -> Int {
  claim result == @counted(election_id, :ballots)

  @batches_of(election_id).sum(batch => batch.ballots)
}

pub spec fn State.files_of(self, election_id: Str) -> SpecMap<VoterKey, VoterFile> {
  @files.contents().filter((key, _) => key.0 == election_id)
}

// Returns the id and the file of the voter whose submission this is.
pub fn State.sender_of(self, election_id: Str, serial: Str) -> (Text, VoterFile)? {
  ((_, voter_id), file) = try @files.find(it => it.serial, (election_id, serial))
  (voter_id, file)
}

pub State is saved_state.Stored {
  keeps_members = true

  fn rules(before: State, after: State, edit tx: Tx) {
    // A new table won't compile until it's listed here.
    State { elections: _, files: _, history: _, box: _, batches: _, breakdowns: _, lots: _ } = after

    state_rules.guard_elections(before, after, edit tx)
    state_rules.guard_files(before, after, edit tx)
    state_rules.guard_lots(before, after, edit tx)
    state_rules.guard_counts(before, after, edit tx)
    state_rules.guard_breakdowns(before, after, edit tx)
    state_rules.guard_certificates(before, after, edit tx)

    // This is only proved, and never runs. Without such a line here, the rules above wouldn't be
    // proved for each route.
    if not tx.skips_proof {
      proved require state_rules.keeps_ballots(before, after)
      proved require state_rules.keeps_agreed_readings(before, after)
    }
  }
}
