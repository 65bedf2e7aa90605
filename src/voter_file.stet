// All that's known about one voter in one election. None of it says how they voted.
import error
import json { Json }
import ./election { Code, Name }

// A line of the roll. `group` is one of the election's reporting groups.
pub data Voter { name: Name, group: Name, is_eligible: Bool }
pub Voter is Json

// The most packets, submissions or challenges that one voter's file can have.
pub const file_quota = 100

// A voter's first absentee packet is number 1, and each replacement has the next number.
pub type Packet = Int where 1 <= it <= file_quota

pub type Channel = absentee(Packet) | in_person

// An outer envelope, or a vote in person. Its ballot is kept elsewhere.
pub data Submission {
  serial: Code,
  channel: Channel,
  received_at: Moment,
  is_after_closing: Bool = false,
  missing: List<Code> = [],    // required details that are neither corrected nor waived
  waived: List<Code> = [],     // required details that the board has let it do without
  is_excused: Bool = false,    // whether the board has let it be late
  is_struck: Bool = false,     // whether the board's last ruling was against it
  is_set_aside: Bool = false,  // whether it has been corrected since that rejection
  is_copy: Bool = false,       // until the board accepts it, if an earlier one has its channel
}

pub fn Submission.rejection_stands(self) -> Bool { @is_struck and not @is_set_aside }

pub type Verdict = open | upheld | dismissed

pub type Reason = Text
  where it.size <= 2_000 and not it.is_blank(), "must be 1 to 2,000 bytes, not blank"

// With no `serial`, it's the voter who is challenged, and so every submission of theirs.
pub data Challenge { serial: Code?, challenger: Name, reason: Reason, verdict: Verdict = :open }

pub fn Challenge.covers(self, submission: Submission) -> Bool {
  @serial is none or @serial == submission.serial
}

pub data VoterFile {
  voter: Voter? = none,  // none if this id isn't on the roll
  newest_packet: Packet = 1,
  submissions: List<Submission> = [],  // in the order that they were logged
  challenges: List<Challenge> = [],
}

pub fn VoterFile.has_challenge(self, submission: Submission, verdict: Verdict) -> Bool {
  @challenges.any(challenge => challenge.verdict == verdict and challenge.covers(submission))
}

pub fn VoterFile.has_distinct_serials(self) -> Bool {
  claim result == @submissions.all_distinct(submission => submission.serial)

  Set.of(@submissions.map(submission => submission.serial)).size == @submissions.size
}

pub fn VoterFile.position_of(self, serial: Str) -> Size {
  error.found(@submissions.find_where(submission => submission.serial == serial))
}

// A voter's challenges are numbered from 1.
pub fn VoterFile.position_of_challenge(self, number: Int) -> Size {
  if not (1 <= number <= @challenges.size) { fail error.not_found() }

  number - 1
}
