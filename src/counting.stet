// Closing an election, counting what's accepted afterward, and certifying its races.
import error
import ./access { Stamp }
import ./ballot_box { Accepted }
import ./breakdown { Breakdown }
import ./election { Certificate, Election }
import ./outcomes
import ./state { State }
import ./winners

pub fn close(edit state: State, election_id: Str, now: Moment) {
  election = state.election(election_id)
  if election.is_closed() { fail error.conflict("It's already closed.", code: "closed") }

  rules = election.setup.rules
  if now <= rules.envelopes_due or now <= rules.polls_close {
    fail error.conflict("There's still time to vote.", code: "still_voting")
  }

  count(edit state, election_id, election)
}

pub fn count_again(edit state: State, election_id: Str) {
  count(edit state, election_id, state.closed_election(election_id))
}

// Afterward, only pending submissions still have a ballot under their serial.
fn count(edit state: State, election_id: Str, election: Election) {
  var accepted = List<Accepted>(), expects_more = false
  for row in state.files.all().under(election_id) {
    file = row.value()
    for at, submission in file.submissions {
      if not state.box.is_sealed(election_id, submission.serial) { continue }

      match outcomes.status(election.setup.rules, file, at) {
        :accepted => {
          voter = file.voter else panic("only a voter on the roll is accepted")
          accepted.push(Accepted { serial: submission.serial, group: voter.group })
        }
        :rejected | :replaced => state.box.destroy_unopened(election_id, submission.serial)
        :pending => expects_more = true
      }
    }
  }

  if not election.is_closed() {
    state.breakdowns.insert(election_id, Breakdown(election.setup, accepted))
  }

  if edit state.breakdowns.get_to_edit(election_id) is some(breakdown) {
    state.box.add_to(edit breakdown, election_id, election.setup.races, accepted)
  }

  if state.box.count(election_id, election.setup, accepted, expects_more) is some(batch) {
    // A later count's votes are never kept apart, since they could show how a late voter voted.
    merged = ballot_box.merge(state.batches_of(election_id) + [batch], election.setup.races)
    _ = state.batches.remove_range(:under(election_id))
    state.batches.insert((election_id, 0), merged)
  }

  state.elections.put(election_id, Election { ..election, counts: election.counts + 1 })
}

pub fn certify(edit state: State, election_id: Str, race_id: Str, stamp: Stamp) -> Certificate {
  // The winners would keep their lead even if every voter with an accepted or pending ballot,
  // beyond the number counted, chose a loser.
  claim if succeeds {
    (old state).elections.row(election_id) is some(was)
      and was.is_closed()
      and every race_at, asked in was.setup.races {
        if asked.id[..] == race_id {
          winners.are_safe(
            result.winners,
            asked,
            ballot_box.total((old state).batches_of(election_id), race_at, asked).votes,
            (old state).ballots_to_come(election_id, was.setup.rules),
          )
        }
      }
  }

  var election = state.closed_election(election_id)
  at = election.setup.position_of(race_id)
  if election.certificates.has(race_id) {
    fail error.conflict("It's already certified.", code: "already_certified")
  }

  race = election.setup.races[at]
  votes = ballot_box.total(state.batches_of(election_id), at, race).votes
  outstanding = state.progress(election_id, election.setup.rules).outstanding()
  names = winners.certain_names(race, votes, outstanding) else {
    if outstanding == 0 {
      fail error.conflict("There's a tie for the last seat.", code: "tied")
    }

    fail error.conflict(
      "Ballots that are pending or uncounted could change who wins.",
      code: "could_change",
    )
  }

  certificate = Certificate { winners: names, at: stamp.at, by: stamp.by }
  election.certificates[race_id] = certificate
  state.elections.put(election_id, election)
  certificate
}
