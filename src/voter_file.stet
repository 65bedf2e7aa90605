// All that's known about one voter in one election. None of it says how they voted.
import json { Json }
import ./election { Name }

// A line of the roll. `group` is one of the election's reporting groups.
pub data Voter { name: Name, group: Name, is_eligible: Bool }
pub Voter is Json

pub data VoterFile {
  voter: Voter? = none,  // none if this id isn't on the roll
}
