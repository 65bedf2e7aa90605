// Proves that no GET says anything about a ballot that's in the box. Nothing calls this code.
import error
import server/http
import ./ballot_box { BallotBox }
import ./results
import ./state { State }
import ./views { VoterSearch }

// Every GET route that reads an election, with its parameters. Add a case for each new one.
pub type Get =
  | elections
  | election
  | voters(VoterSearch)
  | voter(id: Text)
  | history(voter_id: Text)
  | submission(serial: Text)
  | all_races
  | one_race(id: Text)

fn reply_to(state: State, election_id: Str, get: Get) -> http.Response {
  match get {
    :elections => http.json_of(200, views.elections(state))
    :election => http.json_of(200, views.election(state, election_id))
    :voters(search) => http.json_of(200, views.voters(state, election_id, search))
    :voter(id) => http.json_of(200, views.voter(state, election_id, id))
    :history(voter_id) => http.json_of(200, views.history(state, election_id, voter_id))
    :submission(serial) => http.json_of(200, views.submission(state, election_id, serial))
    :all_races => http.json_of(200, results.all_races(state, election_id))
    :one_race(id) => http.json_of(200, results.one_race(state, election_id, id))
  }
}

type Outcome = replied(http.Response) | refused(error.Error)

fn outcome_of(state: State, election_id: Str, get: Get) -> Outcome {
  response = reply_to(state, election_id, get) catch refusal { return :refused(refusal) }
  :replied(response)
}

// Swapping the whole box for any other makes no difference to any reply or refusal.
pub fn ballots_change_no_reply(
  edit state: State,
  election_id: Str,
  get: Get,
  take other: BallotBox,
) -> ProofOnly<Bool> fails nothing {
  claim result

  before = outcome_of(state, election_id, get)
  state.box = other
  after = outcome_of(state, election_id, get)
  proof_only(identical(before, after))
}
