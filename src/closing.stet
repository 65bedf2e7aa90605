// Closes an election, by making its first count.
import error
import ./accounting { Progress }
import ./counting { is_one_count }
import ./election { Election }
import ./state { State }
import ./strays { has_no_strays }

pub fn close(edit state: State, election_id: Str, now: Moment) -> Progress {
  // No vote that could still come in time is shut out, and nor is one whose id may be mistyped.
  // Nothing else keeps an election open.
  claim succeeds
    == ((old state).elections.row(election_id) is some(was)
      and was.counts <= 0
      and now > was.setup.rules.envelopes_due
      and now > was.setup.rules.polls_close
      and has_no_strays((old state).files, election_id))
  claim if succeeds { is_one_count(old state, state, election_id) }

  counting.count_and_erase(edit state, election_id, ready_to_close(state, election_id, now))
}

pub fn ready_to_close(state: State, election_id: Str, now: Moment) -> Election {
  election = state.election(election_id)
  if election.is_closed() { fail error.conflict("It's already closed.", code: "closed") }

  rules = election.setup.rules
  if now <= rules.envelopes_due or now <= rules.polls_close {
    fail error.conflict("There's still time to vote.", code: "still_voting")
  }

  found = strays.find(state.files, election_id)
  if found.count > 0 { fail strays.refusal(found) }

  election
}
