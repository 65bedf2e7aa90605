// Adds up what has become of an election's submissions.
import json { Json }
import ./election { Rules }
import ./outcomes { Status }
import ./voter_file { VoterFile }

pub data Totals {
  logged: Int = 0,
  accepted: Int = 0,
  rejected: Int = 0,
  replaced: Int = 0,
  pending: Int = 0,
}

spec fn Totals.adds_up(self) -> Bool { @logged == @accepted + @rejected + @replaced + @pending }

fn Totals.add(edit self, status: Status) {
  @logged += 1
  match status {
    :accepted => @accepted += 1
    :rejected => @rejected += 1
    :replaced => @replaced += 1
    :pending => @pending += 1
  }
}

pub data Accounting {
  eligible_voters: Int = 0,
  pending_voters: Int = 0,  // each of whom may yet have one ballot accepted
  envelopes: Totals = Totals {},
  in_person_votes: Totals = Totals {},
}

pub Accounting is Json

// How many of a file's first `size` submissions came this way and have this status.
pub spec fn number_with(
  rules: Rules,
  file: VoterFile,
  size: Int,
  is_in_person: Bool,
  status: Status,
) -> Int {
  range_list(0, size).count(at => {
    0 <= at < file.submissions.size
      and (file.submissions[at].channel is :in_person) == is_in_person
      and outcomes.status(rules, file, at) == status
  })
}

pub spec fn Accounting.under(self, is_in_person: Bool, status: Status) -> Int {
  totals = if is_in_person { @in_person_votes } else { @envelopes }
  match status {
    :accepted => totals.accepted
    :rejected => totals.rejected
    :replaced => totals.replaced
    :pending => totals.pending
  }
}

pub fn Accounting.add(edit self, rules: Rules, file: VoterFile) {
  // Each submission is added once, under exactly one status.
  claim @envelopes.logged + @in_person_votes.logged
    == old (@envelopes.logged + @in_person_votes.logged) + file.submissions.size
  claim if old (@envelopes.adds_up() and @in_person_votes.adds_up()) {
    @envelopes.adds_up() and @in_person_votes.adds_up()
  }

  // That's its own status, among those that came the same way.
  claim every is_in_person: Bool {
    every status: Status {
      @under(is_in_person, status)
        == old @under(is_in_person, status)
          + number_with(rules, file, file.submissions.size, is_in_person, status)
    }
  }

  claim @pending_voters
    == old @pending_voters + if outcomes.has_status(rules, file, :pending) { 1 } else { 0 }
  claim @envelopes.accepted + @in_person_votes.accepted
    == old (@envelopes.accepted + @in_person_votes.accepted)
      + if outcomes.has_status(rules, file, :accepted) { 1 } else { 0 }
  claim @eligible_voters
    == old @eligible_voters + if file.voter?.is_eligible == true { 1 } else { 0 }

  standings = outcomes.standings_of(rules, file)
  var is_pending = false
  for at, submission in file.submissions {
    invariant every is_in_person: Bool {
      every status: Status {
        @under(is_in_person, status)
          == old @under(is_in_person, status) + number_with(rules, file, at, is_in_person, status)
      }
    }

    invariant is_pending == any i in 0..at { outcomes.status(rules, file, i) is :pending }
    invariant @envelopes.accepted + @in_person_votes.accepted
      == old (@envelopes.accepted + @in_person_votes.accepted)
        + if any i in 0..at { outcomes.status(rules, file, i) is :accepted } { 1 } else { 0 }

    status = outcomes.status_among(rules, file, standings, at)
    edit totals = if submission.channel is :in_person { @in_person_votes } else { @envelopes }
    totals.add(status)
    if status is :pending { is_pending = true }
  }

  if is_pending { @pending_voters += 1 }
  if file.voter?.is_eligible == true { @eligible_voters += 1 }
}

pub fn Accounting.accepted(self) -> Int { @envelopes.accepted + @in_person_votes.accepted }

// How far the count has got. `uncounted` ballots are accepted, but are held back or came since the
// last count.
pub data Progress { counted: Size, uncounted: Size, pending_voters: Size }
pub Progress is Json

// The most ballots that can still be added to the totals.
pub fn Progress.outstanding(self) -> Size { @uncounted + @pending_voters }

// Whether nothing is pending and every accepted ballot is counted, so that the totals can't change.
pub fn Progress.is_final(self) -> Bool { @outstanding() == 0 }
