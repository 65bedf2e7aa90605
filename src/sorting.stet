// Finds which of an election's sealed ballots a count is to open, and which it's to destroy.
import ./ballot { Figure }
import ./ballot_box { Accepted, BallotBox }
import ./election { Rules, Setup }
import ./outcomes
import ./state { State, VoterKey }
import ./voter_file { VoterFile }

// The ballots of pending submissions are left alone.
pub data Sorting {
  accepted: List<Accepted> = [],
  discarded: List<Text> = [],
  expects_more: Bool = false,
}

pub fn sort_sealed(state: State, election_id: Str, setup: Setup) -> Sorting {
  spec files = state.files_of(election_id)

  // The accepted ballots are all there, each with its voter's group, and no other is.
  claim every groups: List<Text>? {
    every figure: Figure {
      result.votes(state.box, election_id, setup, groups, figure)
        == due(state.box, election_id, setup, files, groups, figure)
    }
  }

  claim every serial: Text {
    result.unseals(serial)
      == (state.box.sealed_under(election_id, serial) is not none
        and is_settled(state, election_id, setup.rules, serial))
  }

  claim result.expects_more == expects_more(state, election_id, setup.rules)

  var sorting = Sorting {}
  spec var left = files
  for row in state.files.all().under(election_id) {
    invariant every key: VoterKey { identical(left.get(key), _rest.rows_left().get(key)) }
    invariant every key: VoterKey {
      left.get(key) is none or identical(left.get(key), files.get(key))
    }

    invariant every groups: List<Text>? {
      every figure: Figure {
        sorting.votes(state.box, election_id, setup, groups, figure)
            + due(state.box, election_id, setup, left, groups, figure)
          == due(state.box, election_id, setup, files, groups, figure)
      }
    }

    invariant every serial: Text {
      sorting.unseals(serial)
        == (state.box.sealed_under(election_id, serial) is not none and any key: VoterKey {
          left.get(key) is none
            and files.get(key) is some(file)
            and is_settled_in(file, file.submissions.size, setup.rules, serial)
        })
    }

    invariant sorting.expects_more == any key: VoterKey {
      left.get(key) is none
        and files.get(key) is some(file)
        and is_waiting(state.box, election_id, setup.rules, file, file.submissions.size)
    }

    sorting.add(state.box, election_id, setup, row.value())
    prove every groups: List<Text>? {
      every figure: Figure {
        sorting.votes(state.box, election_id, setup, groups, figure)
            + due(state.box, election_id, setup, left.without(row.key()), groups, figure)
          == due(state.box, election_id, setup, files, groups, figure)
      }
    } by {
      one_file_fewer(state.box, election_id, setup, left, row.key(), groups, figure)
    }

    spec left = left.without(row.key())
  }

  sorting
}

fn Sorting.add(edit self, box: BallotBox, election_id: Str, setup: Setup, file: VoterFile) {
  claim every groups: List<Text>? {
    every figure: Figure {
      @votes(box, election_id, setup, groups, figure)
        == old @votes(box, election_id, setup, groups, figure)
          + due_from(box, election_id, setup, file, file.submissions.size, groups, figure)
    }
  }

  claim every serial: Text {
    @unseals(serial)
      == (old @unseals(serial)
        or (box.sealed_under(election_id, serial) is not none
          and is_settled_in(file, file.submissions.size, setup.rules, serial)))
  }

  claim @expects_more
    == (old @expects_more or is_waiting(box, election_id, setup.rules, file, file.submissions.size))

  standings = outcomes.standings_of(setup.rules, file)
  for at, submission in file.submissions {
    invariant @expects_more
      == (old @expects_more or is_waiting(box, election_id, setup.rules, file, at))
    invariant every groups: List<Text>? {
      every figure: Figure {
        @votes(box, election_id, setup, groups, figure)
          == old @votes(box, election_id, setup, groups, figure)
            + due_from(box, election_id, setup, file, at, groups, figure)
      }
    }

    invariant every serial: Text {
      @unseals(serial)
        == (old @unseals(serial)
          or (box.sealed_under(election_id, serial) is not none
            and is_settled_in(file, at, setup.rules, serial)))
    }

    if not box.is_sealed(election_id, submission.serial) { continue }

    match outcomes.status_among(setup.rules, file, standings, at) {
      :accepted => {
        voter = file.voter else panic("only a voter on the roll is accepted")
        @accepted.push(Accepted { serial: submission.serial, group: voter.group })
      }
      :rejected | :replaced => @discarded.push(submission.serial)
      :pending => @expects_more = true
    }
  }
}

// What these voters' accepted ballots add to the figure, of those that are still sealed. With
// `groups`, it's only the voters in those.
pub spec fn due(
  box: BallotBox,
  election_id: Str,
  setup: Setup,
  files: SpecMap<VoterKey, VoterFile>,
  groups: List<Text>?,
  figure: Figure,
) -> Int {
  files.entry_list().sum(
    row => due_from(box, election_id, setup, row.value, row.value.submissions.size, groups, figure)
  )
}

// The same for a file's first `size` submissions.
spec fn due_from(
  box: BallotBox,
  election_id: Str,
  setup: Setup,
  file: VoterFile,
  size: Int,
  groups: List<Text>?,
  figure: Figure,
) -> Int {
  range_list(0, size).count(at => {
    0 <= at < file.submissions.size
      and outcomes.status(setup.rules, file, at) is :accepted
      and file.voter is some(voter)
      and is_in(groups, voter.group)
      and box.adds_to(election_id, file.submissions[at].serial, setup.races, figure)
  })
}

spec fn is_in(groups: List<Text>?, group: Str) -> Bool {
  if groups is some(some_groups) { some_groups.has(group) } else { true }
}

// The same for the ballots that have been found.
spec fn Sorting.votes(
  self,
  box: BallotBox,
  election_id: Str,
  setup: Setup,
  groups: List<Text>?,
  figure: Figure,
) -> Int {
  @accepted.count(
    it => is_in(groups, it.group) and box.adds_to(election_id, it.serial, setup.races, figure)
  )
}

// Whether its ballot is to be opened, or destroyed unopened.
spec fn Sorting.unseals(self, serial: Str) -> Bool {
  @accepted.any(it => it.serial == serial) or @discarded.has(serial)
}

// Whether the election has a submission with this serial that isn't pending.
pub spec fn is_settled(state: State, election_id: Str, rules: Rules, serial: Str) -> Bool {
  any key: VoterKey {
    key.0 == election_id
      and state.files.row(key) is some(file)
      and is_settled_in(file, file.submissions.size, rules, serial)
  }
}

spec fn is_settled_in(file: VoterFile, size: Int, rules: Rules, serial: Str) -> Bool {
  any at in 0..size {
    at < file.submissions.size
      and file.submissions[at].serial == serial
      and outcomes.status(rules, file, at) is not :pending
  }
}

// Whether a pending submission has a sealed ballot.
pub spec fn expects_more(state: State, election_id: Str, rules: Rules) -> Bool {
  any key: VoterKey {
    key.0 == election_id
      and state.files.row(key) is some(file)
      and is_waiting(state.box, election_id, rules, file, file.submissions.size)
  }
}

spec fn is_waiting(
  box: BallotBox,
  election_id: Str,
  rules: Rules,
  file: VoterFile,
  size: Int,
) -> Bool {
  any at in 0..size {
    at < file.submissions.size
      and outcomes.status(rules, file, at) is :pending
      and box.sealed_under(election_id, file.submissions[at].serial) is not none
  }
}

// How many ballots are due goes by which serials are sealed, and not by what's marked.
pub proof fn marks_change_no_number(
  a: BallotBox,
  b: BallotBox,
  election_id: Str,
  setup: Setup,
  files: SpecMap<VoterKey, VoterFile>,
) {
  require a.seals_the_same(b, election_id)
  claim due(a, election_id, setup, files, none, :ballots)
    == due(b, election_id, setup, files, none, :ballots)

  prove every row in files.entry_list() {
    due_from(a, election_id, setup, row.value, row.value.submissions.size, none, :ballots)
      == due_from(b, election_id, setup, row.value, row.value.submissions.size, none, :ballots)
  }
}

proof fn one_file_fewer(
  box: BallotBox,
  election_id: Str,
  setup: Setup,
  files: SpecMap<VoterKey, VoterFile>,
  key: VoterKey,
  groups: List<Text>?,
  figure: Figure,
) {
  claim if files.get(key) is some(file) {
    due(box, election_id, setup, files, groups, figure)
      == due(box, election_id, setup, files.without(key), groups, figure)
        + due_from(box, election_id, setup, file, file.submissions.size, groups, figure)
  }
}
