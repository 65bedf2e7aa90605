// Decides which of a voter's submissions counts. Each is first judged by itself, and then against
// the others. It goes by what's on file and never by the clock, so only an action changes a status.
import json { Json }
import ./election { Rules }
import ./voter_file { Submission, VoterFile }

pub type Status = accepted | rejected | replaced | pending

pub type Rejection =
  | after_closing
  | not_on_roll
  | not_eligible
  | board_ruling
  | challenge_upheld
  | late

// How a submission would fare if it were the voter's only one.
pub type Standing = valid | in_question | voided | invalid(Rejection)

pub fn is_late(rules: Rules, submission: Submission) -> Bool {
  due = if submission.channel is :in_person { rules.polls_close } else { rules.envelopes_due }
  submission.received_at > due and not (rules.late is :needs_ruling and submission.is_excused)
}

fn is_voided(rules: Rules, file: VoterFile, submission: Submission) -> Bool {
  rules.replacement is :voids_earlier
    and submission.channel is :absentee(packet)
    and packet < file.newest_packet
}

pub fn standing(rules: Rules, file: VoterFile, submission: Submission) -> Standing {
  if submission.is_after_closing { return :invalid(:after_closing) }
  voter = file.voter else return :invalid(:not_on_roll)
  if not voter.is_eligible { return :invalid(:not_eligible) }

  // This comes before the rulings, so that one made after closing can't change a voided envelope.
  if is_voided(rules, file, submission) { return :voided }

  if submission.rejection is :stands { return :invalid(:board_ruling) }
  if file.has_challenge(submission, :upheld) { return :invalid(:challenge_upheld) }
  if is_late(rules, submission) {
    return if rules.late is :reject { :invalid(:late) } else { :in_question }
  }

  // Only the board lets a copy count, or one whose rejection is set aside.
  if submission.is_copy or submission.rejection is :set_aside { return :in_question }

  if submission.missing.is_empty() and not file.has_challenge(submission, :open) {
    :valid
  } else {
    :in_question
  }
}

// The board's order of preference between submissions, where lower comes first.
fn tier(rules: Rules, submission: Submission) -> Int {
  match submission.channel {
    :in_person => if rules.in_person is :in_person_counts {
      Int.min_value()
    } else {
      Int.max_value()
    }
    :absentee(packet) => if rules.replacement is :first_received { 0 } else { -packet }
  }
}

// Whether the submission at `first` would count rather than the one at `second`. Within a tier the
// one that was received first does.
pub fn precedes(rules: Rules, file: VoterFile, first: Size, second: Size) -> Bool {
  (a, b) = (file.submissions[first], file.submissions[second])
  if tier(rules, a) != tier(rules, b) { return tier(rules, a) < tier(rules, b) }
  if a.received_at != b.received_at { return a.received_at < b.received_at }
  first < second
}

// Each submission's standing, in order. Finding one means reading all the file's challenges, so
// code that goes through a file finds them just once, and passes them to `status_among`.
pub fn standings_of(rules: Rules, file: VoterFile) -> List<Standing> {
  file.submissions.map(submission => standing(rules, file, submission))
}

fn is_outranked(
  rules: Rules,
  file: VoterFile,
  standings: [Standing],
  at: Size,
  by: Standing,
) -> Bool {
  any other in 0..file.submissions.size {
    standings[other] == by and precedes(rules, file, other, at)
  }
}

// The status of the submission at `at`. A valid one waits while one that precedes it is in
// question, so that no ballot is counted and then has to be taken back.
pub fn status_among(rules: Rules, file: VoterFile, standings: [Standing], at: Size) -> Status {
  match standings[at] {
    :invalid(_) => :rejected
    :voided => :replaced
    _ if is_outranked(rules, file, standings, at, :valid) => :replaced
    :in_question => :pending
    :valid => if is_outranked(rules, file, standings, at, :in_question) {
      :pending
    } else {
      :accepted
    }
  }
}

pub fn status(rules: Rules, file: VoterFile, at: Size) -> Status {
  status_among(rules, file, standings_of(rules, file), at)
}

pub fn has_status(rules: Rules, file: VoterFile, wanted: Status) -> Bool {
  claim result == any at in 0..file.submissions.size { status(rules, file, at) == wanted }

  standings = standings_of(rules, file)
  any at in 0..file.submissions.size { status_among(rules, file, standings, at) == wanted }
}

// Whether it's pending for a fault of its own, and not just waiting for another submission.
pub fn awaits_ruling(rules: Rules, file: VoterFile, at: Size) -> Bool {
  status(rules, file, at) is :pending
    and standing(rules, file, file.submissions[at]) is :in_question
}

// Something that has to be settled before a pending submission can be accepted.
pub type Need =
  | missing_detail(MissingDetail)
  | late
  | copy
  | new_ruling
  | challenge(OpenChallenge)
  | waiting(PendingRival)

pub data MissingDetail { detail: Text }
pub data OpenChallenge { number: Int }

// a submission that would replace this one if it were accepted
pub data PendingRival { serial: Text }
pub Need is Json { tag = :member("type") }

pub fn needs(rules: Rules, file: VoterFile, standings: [Standing], at: Size) -> List<Need> {
  if status_among(rules, file, standings, at) is not :pending { return [] }

  submission = file.submissions[at]
  var found = submission.missing.map(detail => Need.missing_detail(MissingDetail { detail }))
  if is_late(rules, submission) { found.push(:late) }
  if submission.is_copy { found.push(:copy) }
  if submission.rejection is :set_aside { found.push(:new_ruling) }
  for index, challenge in file.challenges {
    if challenge.verdict is :open and challenge.covers(submission) {
      found.push(:challenge(OpenChallenge { number: index + 1 }))
    }
  }

  for other, rival in file.submissions {
    if standings[other] is :in_question and precedes(rules, file, other, at) {
      found.push(:waiting(PendingRival { serial: rival.serial }))
    }
  }

  found
}

pub proof fn at_most_one_counts(rules: Rules, file: VoterFile, a: Size, b: Size) {
  require a < file.submissions.size, b < file.submissions.size
  require status(rules, file, a) is :accepted, status(rules, file, b) is :accepted

  claim a == b
}

// This calls none of the helpers above, so that a slip in one of them can't change it too.
pub proof fn only_a_sound_ballot_counts(rules: Rules, file: VoterFile, at: Size) {
  require at < file.submissions.size, status(rules, file, at) is :accepted

  spec it = file.submissions[at]
  spec due = if it.channel is :in_person { rules.polls_close } else { rules.envelopes_due }

  claim file.voter is some(voter) and voter.is_eligible
  claim it.missing.size == 0 and not it.is_copy and not it.is_after_closing
  claim it.rejection is :not_rejected
  claim it.received_at <= due or (rules.late is :needs_ruling and it.is_excused)
  claim every challenge in file.challenges {
    if challenge.serial is none or challenge.serial == it.serial { challenge.verdict is :dismissed }
  }
}

// Nobody loses their vote by sending more than one: a valid submission is only ever replaced by
// another, which is accepted or still pending.
pub proof fn a_valid_vote_is_never_lost(rules: Rules, file: VoterFile, at: Size) {
  require at < file.submissions.size, standing(rules, file, file.submissions[at]) is :valid

  claim any other in 0..file.submissions.size { status(rules, file, other) is :accepted | :pending }

  spec best = best_valid(rules, file, at, file.submissions.size)
  prove status(rules, file, best) is :accepted | :pending
}

spec fn is_valid(rules: Rules, file: VoterFile, at: Int) -> Bool {
  0 <= at < file.submissions.size and standing(rules, file, file.submissions[at]) is :valid
}

// Starting from a valid submission, finds one that no valid one among the first `count` precedes.
spec fn best_valid(rules: Rules, file: VoterFile, start: Int, count: Int) -> Int {
  require is_valid(rules, file, start), 0 <= count <= file.submissions.size
  claim is_valid(rules, file, result)
  claim every at in 0..count {
    not (is_valid(rules, file, at) and precedes(rules, file, at, result))
  }

  if count == 0 { return start }
  (best, next) = (best_valid(rules, file, start, count - 1), count - 1)
  if is_valid(rules, file, next) and precedes(rules, file, next, best) { next } else { best }
}

// Whether `later` has the same submissions in the same order of preference, with the same standing
// unless they were awaiting a ruling, and any that it adds are invalid.
pub spec fn only_settles(rules: Rules, earlier: VoterFile, later: VoterFile) -> Bool {
  earlier.submissions.size <= later.submissions.size and every at, now in later.submissions {
    if at >= earlier.submissions.size {
      standing(rules, later, now) is :invalid(_)
    } else {
      now.channel == earlier.submissions[at].channel
        and now.received_at == earlier.submissions[at].received_at
        and (stands_alike(
          standing(rules, earlier, earlier.submissions[at]),
          standing(rules, later, now),
        ) or awaits_ruling(rules, earlier, at))
    }
  }
}

spec fn stands_alike(a: Standing, b: Standing) -> Bool {
  a == b or (a is :invalid(_) and b is :invalid(_))
}

// Settling one submission can't unsettle another.
pub proof fn settled_stays_settled(rules: Rules, earlier: VoterFile, later: VoterFile) {
  require only_settles(rules, earlier, later)

  claim keeps_statuses(rules, earlier, later)
}

pub spec fn keeps_statuses(rules: Rules, earlier: VoterFile, later: VoterFile) -> Bool {
  earlier.submissions.size <= later.submissions.size and every at in 0..later.submissions.size {
    if at >= earlier.submissions.size {
      status(rules, later, at) is :rejected
    } else {
      status(rules, earlier, at) is :pending
        or status(rules, later, at) == status(rules, earlier, at)
    }
  }
}
