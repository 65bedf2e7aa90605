// Puts a paper election's accepted submissions into lots, and takes the staff's readings of them.
import error
import ./ballot { Ballot, Choices }
import ./ballot_box { Accepted }
import ./election { Race, Rules }
import ./lot { Lot }
import ./outcomes
import ./state { State }

// The accepted submissions that are in no lot, and the groups that have a pending voter.
pub data Waiting { accepted: List<Accepted> = [], unsettled: Set<Text> = Set() }

pub fn find_waiting(state: State, election_id: Str, rules: Rules) -> Waiting {
  in_lots = Set.of(state.lots_of(election_id).flat_map(it => it.serials))
  var waiting = Waiting {}
  for row in state.files.all().under(election_id) {
    file = row.value()
    voter = file.voter else continue  // Whatever they sent is rejected.
    standings = outcomes.standings_of(rules, file)
    for at, submission in file.submissions {
      match outcomes.status_among(rules, file, standings, at) {
        :accepted if not in_lots.has(submission.serial) =>
          waiting.accepted.push(Accepted { serial: submission.serial, group: voter.group })
        :pending => waiting.unsettled.add(voter.group)
        else => {}
      }
    }
  }

  waiting
}

// A lot never mixes two entries, since its votes couldn't be told apart again.
pub fn make_lots(edit state: State, election_id: Str, rules: Rules, waiting: Waiting) {
  entries = state.breakdowns.get(election_id)?.entries else panic("closing stores a breakdown")
  by_group = waiting.accepted.group_by(it => it.group)
  for at, entry in entries {
    own = entry.groups.flat_map(group => by_group.get(group) else [])
    expects_more = entry.groups.any(group => waiting.unsettled.has(group))
    for new in lot.divide(at, own, rules.smallest_group, expects_more) {
      state.lots.insert((election_id, state.lots.count_under(election_id) + 1), new)
    }
  }
}

// `by` is the name of the account that read the lot.
pub fn record_reading(edit state: State, election_id: Str, number: Int, by: Str, read: [Choices]) {
  var found = error.found(state.lots.get((election_id, number)))
  if found.stage is :agreed | :counted {
    fail error.conflict("Two readings of that lot already agree.", code: "already_agreed")
  }

  if read.size != found.serials.size {
    fail error.conflict("That lot has {found.serials.size} ballots.", code: "wrong_number")
  }

  ballots = ballots_of(state.election(election_id).setup.races, read)
  if found.stage is :unread or found.read_by.has(by) {
    state.box.keep_reading(election_id, number, ballots)
    found = Lot { ..found, stage: :read_once, read_by: [by] }
  } else if state.box.was_read_as(election_id, number, ballots) {
    found.stage = :agreed
    found.read_by.push(by)
  } else {
    state.box.discard_reading(election_id, number)
    found = Lot { ..found, stage: :unread, read_by: [], disagreements: found.disagreements + 1 }
  }

  state.lots.put((election_id, number), found)
}

pub fn ballots_of(races: [Race], read: [Choices]) -> List<Ballot> {
  read.map(choices => Ballot(races, choices))
}

// The lots that a count takes, with their numbers.
pub fn agreed_lots(state: State, election_id: Str) -> List<(Int, Lot)> {
  var agreed = List<(Int, Lot)>()
  for row in state.lots.all().under(election_id) {
    if row.value().stage is :agreed { agreed.push((row.key().1, row.value())) }
  }

  agreed
}

pub fn mark_counted(edit state: State, election_id: Str, agreed: [(Int, Lot)]) {
  for (number, it) in agreed {
    state.lots.put((election_id, number), Lot { ..it, stage: :counted })
  }
}
