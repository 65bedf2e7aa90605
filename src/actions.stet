// What staff can do to a voter's file, and when each thing is refused.
import error
import json { Json }
import ./access { Stamp }
import ./election { Code, Election, Name, Rules }
import ./outcomes
import ./state_rules
import ./voter_file {
  BoardRejection, Challenge, file_quota, Packet, Reason, Submission, Voter, VoterFile,
}

pub data Envelope { serial: Code, packet: Packet, received_at: Moment, missing: List<Code> }
pub data InPersonVote { serial: Code, received_at: Moment }
pub data Replacement { packet: Packet, reason: Reason }
pub Replacement is Json

pub data Flag { serial: Code, detail: Code }
pub data Correction { serial: Code, detail: Code, received_at: Moment }

pub type Decision = accept | reject
pub data Ruling { serial: Code, decision: Decision, reason: Reason }

pub data NewChallenge { serial: Code?, challenger: Name, reason: Reason }
pub NewChallenge is Json

pub type ChallengeDecision = uphold | dismiss
pub data ChallengeRuling { number: Int, decision: ChallengeDecision, reason: Reason }

pub type Action =
  | enroll(Voter)
  | envelope(Envelope)
  | in_person_vote(InPersonVote)
  | replacement(Replacement)
  | missing_detail(Flag)
  | correction(Correction)
  | ruling(Ruling)
  | challenge(NewChallenge)
  | challenge_ruling(ChallengeRuling)

pub Action is Json { tag = :member("type") }

// A line of a voter's history. `by` is the name of a staff account.
pub data HistoryLine { at: Moment, by: Text, action: Action }
pub HistoryLine is Json

pub fn apply(edit file: VoterFile, election: Election, action: Action, stamp: Stamp) {
  // After closing, only a pending submission changes its status, and a new one is rejected.
  claim if succeeds and election.is_closed() {
    outcomes.keeps_statuses(election.setup.rules, old file, file)
  } by {
    prove if succeeds and election.is_closed() {
      outcomes.only_settles(election.setup.rules, old file, file)
    }

    if outcomes.only_settles(election.setup.rules, old file, file) {
      outcomes.settled_stays_settled(election.setup.rules, old file, file)
    }
  }

  claim if succeeds { state_rules.keeps_submissions(old file, file) }
  claim if succeeds and action is not :enroll(_) { file.voter == old file.voter }
  claim if succeeds
      and action is :envelope(Envelope { serial, .. })
        | :in_person_vote(InPersonVote { serial, .. }) {
    file.submissions.size == old file.submissions.size + 1
      and file.submissions[old file.submissions.size].serial == serial
  }

  // Logging a packet or a vote in person again neither counts it nor costs the voter a ballot.
  claim if succeeds and is_repeated(old file, action) {
    outcomes.status(election.setup.rules, file, old file.submissions.size) is not :accepted
      and every at in 0..old file.submissions.size {
        (outcomes.status(election.setup.rules, file, at) is :replaced)
          == (outcomes.status(election.setup.rules, old file, at) is :replaced)
      }
  }

  // It's filed as a copy, and stays one until the board accepts it.
  claim if succeeds and (old file).has_distinct_serials() {
    every at, later in file.submissions {
      later.is_copy
        == if (old file).submissions.get(at) is some(was) {
          was.is_copy and not accepts(action, was.serial)
        } else {
          is_repeated(old file, action)
        }
    }
  }

  // Only a ruling rejects or excuses a submission, or takes that back, and only the one it names.
  claim if succeeds {
    every at, later in file.submissions {
      (action is :ruling(ruling) and ruling.serial == later.serial)
        or if (old file).submissions.get(at) is some(was) {
          (later.rejection is :not_rejected) == (was.rejection is :not_rejected)
            and later.is_excused == was.is_excused
        } else {
          later.rejection is :not_rejected and not later.is_excused
        }
    }
  }

  // Each ruling replaces the last, and nothing but a correction sets a rejection aside.
  claim if succeeds and (old file).has_distinct_serials() {
    every at, later in file.submissions {
      later.rejection
        == if (old file).submissions.get(at) is some(was) {
          rejection_after(action, was)
        } else {
          :not_rejected
        }
    }
  }

  // Only a ruling changes a challenge's verdict, and only the one it names.
  claim if succeeds {
    every at, later in file.challenges {
      (action is :challenge_ruling(ruling) and ruling.number == at + 1)
        or later.verdict == ((old file).challenges.get(at)?.verdict else :open)
    }
  }

  // A detail stays missing until it's corrected in time, or the board accepts the envelope.
  claim if succeeds {
    every at, was in (old file).submissions {
      every detail in was.missing {
        (file.submissions.get(at) is some(later) and later.missing.has(detail))
          or supplies(action, election.setup.rules, was.serial, detail)
      }
    }
  }

  // A correction is dated between its submission's arrival and now.
  claim if succeeds and action is :correction(correction) {
    any was in (old file).submissions {
      was.serial == correction.serial and was.received_at <= correction.received_at <= stamp.at
    }
  }

  // No correction is taken only for an earlier ruling to leave its submission rejected.
  claim if succeeds and action is :correction(correction) and (old file).has_distinct_serials() {
    every later in file.submissions {
      later.serial != correction.serial
        or outcomes.standing(election.setup.rules, file, later) is not :invalid(:board_ruling)
    }
  }

  // Accepting waives just what's missing on that envelope, and only the board's flag ends a waiver.
  claim if succeeds and (old file).has_distinct_serials() {
    every at, was in (old file).submissions {
      file.submissions.get(at) is some(later) and every detail: Code {
        later.waived.has(detail) == is_waived_after(action, stamp, was, detail)
      }
    }
  }

  claim if succeeds and not access.is_board(stamp.rank) {
    state_rules.keeps_waivers(old file, file)
  }

  if election.is_closed() and not is_allowed_after_closing(election.setup.rules, file, action) {
    fail error.conflict("The election is closed, and that's settled.", code: "closed")
  }

  now = stamp.at
  match action {
    :enroll(voter) => enroll(edit file, election, voter)
    :envelope(Envelope { serial, packet, received_at, missing }) => {
      submit(
        edit file,
        election,
        Submission { serial, channel: :absentee(packet), received_at, missing },
        now,
      )
    }
    :in_person_vote(InPersonVote { serial, received_at }) => {
      submit(edit file, election, Submission { serial, channel: :in_person, received_at }, now)
    }
    :replacement(replacement) => issue_replacement(edit file, election, replacement.packet, now)
    :missing_detail(flag) => flag_missing(edit file, election, flag, stamp.rank)
    :correction(correction) => correct(edit file, election, correction, now)
    :ruling(ruling) => rule_on_submission(edit file, election, ruling)
    :challenge(new) => add_challenge(edit file, new)
    :challenge_ruling(ruling) => rule_on_challenge(edit file, ruling)
  }
}

spec fn is_repeated(file: VoterFile, action: Action) -> Bool {
  any was in file.submissions {
    match action {
      :envelope(it) => was.channel is :absentee(packet) and packet == it.packet
      :in_person_vote(_) => was.channel is :in_person
      else => false
    }
  }
}

spec fn accepts(action: Action, serial: Code) -> Bool {
  action is :ruling(it) and it.serial == serial and it.decision is :accept
}

spec fn rejection_after(action: Action, was: Submission) -> BoardRejection {
  match action {
    :ruling(it) if it.serial == was.serial => if it.decision is :reject {
      :stands
    } else {
      :not_rejected
    }
    :correction(it) if it.serial == was.serial and was.rejection is not :not_rejected => :set_aside
    else => was.rejection
  }
}

spec fn supplies(action: Action, rules: Rules, serial: Code, detail: Code) -> Bool {
  match action {
    :correction(it) =>
      it.serial == serial and it.detail == detail and it.received_at <= rules.corrections_due
    :ruling(it) => it.serial == serial and it.decision is :accept
    else => false
  }
}

spec fn is_waived_after(action: Action, stamp: Stamp, was: Submission, detail: Code) -> Bool {
  match action {
    :ruling(it) if it.serial == was.serial and it.decision is :accept =>
      was.waived.has(detail) or was.missing.has(detail)
    :missing_detail(it) if it.serial == was.serial and it.detail == detail =>
      was.waived.has(detail) and stamp.rank < access.board_rank
    else => was.waived.has(detail)
  }
}

// Accepted ballots have lost their names, and can't be taken back. So all that's left is to settle
// what's pending, and to log what comes too late.
fn is_allowed_after_closing(rules: Rules, file: VoterFile, action: Action) -> Bool {
  match action {
    :envelope(_) | :in_person_vote(_) => true
    :enroll(_) | :replacement(_) | :missing_detail(_) | :challenge(_) => false
    :correction(Correction { serial, .. }) | :ruling(Ruling { serial, .. }) => {
      outcomes.awaits_ruling(rules, file, file.position_of(serial))
    }
    :challenge_ruling(ruling) => {
      // Otherwise a challenge to a pending submission could cover a settled one too.
      if not file.has_distinct_serials() { panic("the store lets no serial be used twice") }

      challenge = file.challenges[file.position_of_challenge(ruling.number)]
      challenge.verdict is :open and any at, submission in file.submissions {
        challenge.covers(submission) and outcomes.awaits_ruling(rules, file, at)
      }
    }
  }
}

fn enroll(edit file: VoterFile, election: Election, voter: Voter) {
  if not election.setup.groups.has(voter.group) {
    fail error.bad_request("The election has no such reporting group.", code: "unknown_group")
  }

  file.voter = voter
}

// Only a mistake in the request is refused. A submission that can't count is still put on file, so
// that it's accounted for.
fn submit(edit file: VoterFile, election: Election, submission: Submission, now: Moment) {
  check_has_happened(submission.received_at, now)
  for detail in submission.missing { check_is_required(election.setup.rules, detail) }
  if submission.channel is :absentee(packet) and packet > file.newest_packet {
    fail error.conflict("The voter hasn't been sent that packet.", code: "packet_not_issued")
  }

  check_has_room(file.submissions.size)
  is_copy = file.submissions.any(earlier => earlier.channel == submission.channel)
  file.submissions.push(Submission {
    ..submission,
    is_after_closing: election.is_closed(),
    is_copy,
  })
}

// The clerk names the packet, so that a request that's sent twice can't void the one it issued.
fn issue_replacement(edit file: VoterFile, election: Election, packet: Packet, now: Moment) {
  if file.voter?.is_eligible != true {
    fail error.conflict("Only an eligible voter gets a replacement.", code: "not_eligible")
  }

  // It could void an envelope that was in time, and couldn't be in time itself.
  if now > election.setup.rules.envelopes_due {
    fail error.conflict("It's too late for a replacement.", code: "past_deadline")
  }

  if packet != file.newest_packet + 1 {
    fail error.conflict(
      "The voter's newest packet is number {file.newest_packet}.",
      code: "wrong_packet",
    )
  }

  file.newest_packet = packet
}

// Flagging a waived detail takes the waiver back.
fn flag_missing(edit file: VoterFile, election: Election, flag: Flag, rank: Int) {
  check_is_required(election.setup.rules, flag.detail)
  at = file.position_of(flag.serial)
  edit submission = file.submissions[at]
  if submission.waived.has(flag.detail) {
    if not access.is_board(rank) {
      fail error.conflict("The board has waived that detail.", code: "waived")
    }

    submission.waived.retain(detail => detail != flag.detail)
  }

  submission.missing.push_unique(flag.detail)
}

fn correct(edit file: VoterFile, election: Election, correction: Correction, now: Moment) {
  check_has_happened(correction.received_at, now)
  at = file.position_of(correction.serial)
  edit submission = file.submissions[at]
  if not submission.missing.has(correction.detail) {
    fail error.conflict("That detail isn't missing.", code: "not_missing")
  }

  if correction.received_at > election.setup.rules.corrections_due {
    fail error.conflict(
      "It's too late for a correction, so the board has to rule.",
      code: "past_deadline",
    )
  }

  error.check(
    correction.received_at >= submission.received_at,
    "It can't have been received before its envelope.",
    code: "before_envelope",
  )

  submission.missing.retain(detail => detail != correction.detail)

  // The board may have rejected it for this very detail, so it has to look again.
  if submission.rejection is :stands { submission.rejection = :set_aside }
}

// Accepting waives the details that are missing now, excuses lateness if the rules allow that, lets
// a copy stand, and takes back a rejection. A challenge needs a ruling of its own.
fn rule_on_submission(edit file: VoterFile, election: Election, ruling: Ruling) {
  rules = election.setup.rules
  at = file.position_of(ruling.serial)
  edit submission = file.submissions[at]
  if ruling.decision is :reject {
    submission.rejection = :stands
    return
  }

  is_excusable = rules.late is :needs_ruling and outcomes.is_late(rules, submission)
  if submission.missing.is_empty()
      and not is_excusable
      and not submission.is_copy
      and submission.rejection is :not_rejected {
    fail error.conflict(
      "It has no fault that the rules let the board waive.",
      code: "nothing_to_waive",
    )
  }

  submission.waived.extend(submission.missing)
  submission.missing.clear()
  if is_excusable { submission.is_excused = true }
  submission.is_copy = false
  submission.rejection = :not_rejected
}

fn add_challenge(edit file: VoterFile, new: NewChallenge) {
  if new.serial is some(serial) { _ = file.position_of(serial) }  // It has to be this voter's.

  check_has_room(file.challenges.size)
  file.challenges.push(Challenge {
    serial: new.serial,
    challenger: new.challenger,
    reason: new.reason,
  })
}

fn rule_on_challenge(edit file: VoterFile, ruling: ChallengeRuling) {
  at = file.position_of_challenge(ruling.number)
  file.challenges[at].verdict = if ruling.decision is :uphold { :upheld } else { :dismissed }
}

fn check_has_happened(received_at: Moment, now: Moment) {
  error.check(received_at <= now, "It can't have been received in the future.", code: "future_time")
}

fn check_is_required(rules: Rules, detail: Code) {
  error.check(
    rules.required_details.has(detail),
    "The rules don't require that detail.",
    code: "unknown_detail",
  )
}

fn check_has_room(used: Int) {
  if used >= file_quota {
    fail error.conflict("The voter's file is full.", code: "file_full")
  }
}
