// All that's known about one voter in one election. None of it says how they voted.
import error
import json { Json }
import server/store
import ./election { Code, Name }

// A line of the roll. `group` is one of the election's reporting groups.
pub data Voter { name: Name, group: Name, is_eligible: Bool }
pub Voter is Json

// The most packets, submissions or challenges that one voter's file can have.
pub const file_quota = 100

// A voter's first absentee packet is number 1, and each replacement has the next number.
pub type Packet = Int where 1 <= it <= file_quota

pub type Channel = absentee(Packet) | in_person

// Whether the board's last ruling on a submission was to reject it. A correction sets that aside,
// and the board then has to rule again.
pub type BoardRejection = not_rejected | stands | set_aside

// An outer envelope, or a vote in person. Its ballot is kept elsewhere.
pub data Submission {
  serial: Code,
  channel: Channel,
  received_at: Moment,
  is_after_closing: Bool = false,
  missing: List<Code> = [],  // required details that are neither corrected nor waived
  waived: List<Code> = [],   // required details that the board has let it do without
  is_excused: Bool = false,  // whether the board has let it be late, which no later ruling undoes
  is_copy: Bool = false,     // until the board accepts it, if an earlier one has its channel
  rejection: BoardRejection = :not_rejected,
}

pub Submission is store.Row {
  version = 2

  fn upgrade(take old: SubmissionV1) -> Submission {
    rejection: BoardRejection = match (old.is_struck, old.is_set_aside) {
      (false, _) => :not_rejected
      (true, false) => :stands
      (true, true) => :set_aside
    }

    Submission {
      serial: take old.serial,
      channel: old.channel,
      received_at: old.received_at,
      is_after_closing: old.is_after_closing,
      missing: take old.missing,
      waived: take old.waived,
      is_excused: old.is_excused,
      is_copy: old.is_copy,
      rejection,
    }
  }
}

// A submission as earlier releases stored it. They set `is_excused` even on one that was in time,
// where it makes no difference.
data SubmissionV1 {
  serial: Code,
  channel: Channel,
  received_at: Moment,
  is_after_closing: Bool = false,
  missing: List<Code> = [],
  waived: List<Code> = [],
  is_excused: Bool = false,
  is_struck: Bool = false,
  is_set_aside: Bool = false,
  is_copy: Bool = false,
}

pub SubmissionV1 is store.Row

pub type Verdict = open | upheld | dismissed

pub type Reason = Text
  where it.size <= 2_000 and not it.is_blank(), "must be 1 to 2,000 bytes, not blank"

// With no `serial`, it's the voter who is challenged, and so every submission of theirs.
pub data Challenge { serial: Code?, challenger: Name, reason: Reason, verdict: Verdict = :open }

pub fn Challenge.covers(self, submission: Submission) -> Bool {
  @serial is none or @serial == submission.serial
}

pub data VoterFile {
  voter: Voter? = none,  // none if this id isn't on the roll
  newest_packet: Packet = 1,
  submissions: List<Submission> = [],  // in the order that they were logged
  challenges: List<Challenge> = [],
}

pub fn VoterFile.has_challenge(self, submission: Submission, verdict: Verdict) -> Bool {
  @challenges.any(challenge => challenge.verdict == verdict and challenge.covers(submission))
}

pub fn VoterFile.has_distinct_serials(self) -> Bool {
  claim result == @submissions.all_distinct(submission => submission.serial)

  Set.of(@submissions.map(submission => submission.serial)).size == @submissions.size
}

pub fn VoterFile.position_of(self, serial: Str) -> Size {
  error.found(@submissions.find_where(submission => submission.serial == serial))
}

// A voter's challenges are numbered from 1.
pub fn VoterFile.position_of_challenge(self, number: Int) -> Size {
  if not (1 <= number <= @challenges.size) { fail error.not_found() }

  number - 1
}
