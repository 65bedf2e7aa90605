// What staff can do to a voter's file, and when each thing is refused.
import error
import json { Json }
import ./election { Election }
import ./voter_file { Voter, VoterFile }

pub type Action = enroll(Voter)

pub Action is Json { tag = :member("type") }

// A line of a voter's history. `by` is the name of a staff account.
pub data Entry { at: Moment, by: Text, action: Action }
pub Entry is Json

pub fn apply(edit file: VoterFile, election: Election, action: Action) {
  match action {
    :enroll(voter) => enroll(edit file, election, voter)
  }
}

fn enroll(edit file: VoterFile, election: Election, voter: Voter) {
  if not election.setup.groups.has(voter.group) {
    fail error.bad_request("The election has no such reporting group.", code: "unknown_group")
  }

  file.voter = voter
}
