// Adds up what has become of an election's submissions, and how far its count has got.
part proofs/files

import json { Json }
import ./election { Rules }
import ./outcomes { Status }
import ./state { State, VoterKey }
import ./totals
import ./voter_file { VoterFile }

pub data StatusCounts {
  logged: Int = 0,
  accepted: Int = 0,
  rejected: Int = 0,
  replaced: Int = 0,
  pending: Int = 0,
}

spec fn StatusCounts.adds_up(self) -> Bool {
  @logged == @accepted + @rejected + @replaced + @pending
}

fn StatusCounts.add(edit self, status: Status) {
  @logged += 1
  match status {
    :accepted => @accepted += 1
    :rejected => @rejected += 1
    :replaced => @replaced += 1
    :pending => @pending += 1
  }
}

pub data Accounting {
  eligible_voters: Int = 0,
  pending_voters: Int = 0,  // each of whom may yet have one ballot accepted
  envelopes: StatusCounts = StatusCounts {},
  in_person_votes: StatusCounts = StatusCounts {},
}

pub Accounting is Json

// How many of a file's first `size` submissions came this way and have this status.
spec fn number_with(
  rules: Rules,
  file: VoterFile,
  size: Int,
  is_in_person: Bool,
  status: Status,
) -> Int {
  range_list(0, size).count(at => {
    0 <= at < file.submissions.size
      and (file.submissions[at].channel is :in_person) == is_in_person
      and outcomes.status(rules, file, at) == status
  })
}

pub spec fn Accounting.under(self, is_in_person: Bool, status: Status) -> Int {
  counts = if is_in_person { @in_person_votes } else { @envelopes }
  match status {
    :accepted => counts.accepted
    :rejected => counts.rejected
    :replaced => counts.replaced
    :pending => counts.pending
  }
}

fn Accounting.add(edit self, rules: Rules, file: VoterFile) {
  // Each submission is added once, under exactly one status.
  claim @envelopes.logged + @in_person_votes.logged
    == old (@envelopes.logged + @in_person_votes.logged) + file.submissions.size
  claim if old (@envelopes.adds_up() and @in_person_votes.adds_up()) {
    @envelopes.adds_up() and @in_person_votes.adds_up()
  }

  // That's its own status, among those that came the same way.
  claim every is_in_person: Bool {
    every status: Status {
      @under(is_in_person, status)
        == old @under(is_in_person, status)
          + number_with(rules, file, file.submissions.size, is_in_person, status)
    }
  }

  claim @pending_voters
    == old @pending_voters + if outcomes.has_status(rules, file, :pending) { 1 } else { 0 }
  claim @envelopes.accepted + @in_person_votes.accepted
    == old (@envelopes.accepted + @in_person_votes.accepted)
      + if outcomes.has_status(rules, file, :accepted) { 1 } else { 0 }
  claim @eligible_voters
    == old @eligible_voters + if file.voter?.is_eligible == true { 1 } else { 0 }

  standings = outcomes.standings_of(rules, file)
  var is_pending = false
  for at, submission in file.submissions {
    invariant every is_in_person: Bool {
      every status: Status {
        @under(is_in_person, status)
          == old @under(is_in_person, status) + number_with(rules, file, at, is_in_person, status)
      }
    }

    invariant is_pending == any i in 0..at { outcomes.status(rules, file, i) is :pending }
    invariant @envelopes.accepted + @in_person_votes.accepted
      == old (@envelopes.accepted + @in_person_votes.accepted)
        + if any i in 0..at { outcomes.status(rules, file, i) is :accepted } { 1 } else { 0 }

    status = outcomes.status_among(rules, file, standings, at)
    edit counts = if submission.channel is :in_person { @in_person_votes } else { @envelopes }
    counts.add(status)
    if status is :pending { is_pending = true }
  }

  if is_pending { @pending_voters += 1 }
  if file.voter?.is_eligible == true { @eligible_voters += 1 }
}

pub fn Accounting.accepted(self) -> Int { @envelopes.accepted + @in_person_votes.accepted }

// How many of these voters have a submission with this status.
pub spec fn voters_with(files: SpecMap<VoterKey, VoterFile>, rules: Rules, status: Status) -> Int {
  files.entry_list().count(row => outcomes.has_status(rules, row.value, status))
}

// How many of their submissions came this way and have this status.
spec fn submissions_with(
  files: SpecMap<VoterKey, VoterFile>,
  rules: Rules,
  is_in_person: Bool,
  status: Status,
) -> Int {
  files.entry_list()
    .sum(row => number_with(rules, row.value, row.value.submissions.size, is_in_person, status))
}

// This reads every file of the election.
pub fn add_up(state: State, election_id: Str, rules: Rules) -> Accounting {
  spec files = state.files_of(election_id)
  claim result.pending_voters == voters_with(files, rules, :pending)
  claim result.accepted() == voters_with(files, rules, :accepted)

  claim every is_in_person: Bool {
    every status: Status {
      result.under(is_in_person, status) == submissions_with(files, rules, is_in_person, status)
    }
  }

  var sum = Accounting {}
  spec var left = files
  for row in state.files.all().under(election_id) {
    invariant every key: VoterKey { identical(left.get(key), _rest.rows_left().get(key)) }
    invariant sum.pending_voters + voters_with(left, rules, :pending)
      == voters_with(files, rules, :pending)
    invariant sum.envelopes.accepted
        + sum.in_person_votes.accepted
        + voters_with(left, rules, :accepted)
      == voters_with(files, rules, :accepted)

    invariant every is_in_person: Bool {
      every status: Status {
        sum.under(is_in_person, status) + submissions_with(left, rules, is_in_person, status)
          == submissions_with(files, rules, is_in_person, status)
      }
    }

    sum.add(rules, row.value())
    prove every is_in_person: Bool {
      every status: Status {
        sum.under(is_in_person, status)
            + submissions_with(left.without(row.key()), rules, is_in_person, status)
          == submissions_with(files, rules, is_in_person, status)
      }
    } by {
      one_file_fewer(left, row.key(), rules, is_in_person, status)
    }

    proof one_voter_fewer(left, row.key(), rules, :pending)
    proof one_voter_fewer(left, row.key(), rules, :accepted)
    spec left = left.without(row.key())
  }

  // No file is left out.
  prove left.entry_list().size == 0
  sum
}

// How far the count has got. `uncounted` ballots are accepted, but are held back or came since the
// last count.
pub data Progress { counted: Size, uncounted: Size, pending_voters: Size }
pub Progress is Json

// The most ballots that can still be added to the counts.
pub fn Progress.outstanding(self) -> Size { @uncounted + @pending_voters }

// Whether nothing is pending and every accepted ballot is counted, so that the totals can't change.
pub fn Progress.is_final(self) -> Bool { @outstanding() == 0 }

pub fn progress(state: State, election_id: Str, rules: Rules) -> Progress {
  spec accepted = voters_with(state.files_of(election_id), rules, :accepted)
  claim result.counted == totals.counted(state, election_id, :ballots)
  claim result.counted + result.uncounted == accepted
  claim result.pending_voters == voters_with(state.files_of(election_id), rules, :pending)
  claim result.outstanding() == ballots_to_come(state, election_id, rules)
  claim result.is_final() == is_final(state, election_id, rules)

  proof none_with(state.files_of(election_id), rules, :pending)
  prove every key: VoterKey {
    identical(
      state.files_of(election_id).get(key),
      if key.0 == election_id { state.files.row(key) } else { none },
    )
  }

  (sum, counted) = (add_up(state, election_id, rules), totals.ballots_counted(state, election_id))
  Progress { counted, uncounted: sum.accepted() - counted, pending_voters: sum.pending_voters }
}

// One for each voter whose ballot counts or may yet count, less those that have been counted.
pub spec fn ballots_to_come(state: State, election_id: Str, rules: Rules) -> Int {
  files = state.files_of(election_id)
  voters_with(files, rules, :accepted)
    + voters_with(files, rules, :pending)
    - totals.counted(state, election_id, :ballots)
}

// Whether as many ballots are counted as were accepted, and no submission is pending.
pub spec fn is_final(state: State, election_id: Str, rules: Rules) -> Bool {
  totals.counted(state, election_id, :ballots)
      == voters_with(state.files_of(election_id), rules, :accepted)
    and every key: VoterKey {
      if key.0 == election_id and state.files.row(key) is some(file) {
        every at in 0..file.submissions.size { outcomes.status(rules, file, at) is not :pending }
      }
    }
}
