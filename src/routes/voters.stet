// The routes for the roll, and for each voter's file.
import error
import json { Json }
import server/http { Request, Response, SignedIn }
import server/verbs { Verbs }
import /src/access { Board, Clerk }
import /src/actions { Action, ChallengeDecision, ChallengeRuling, Entry, NewChallenge, Replacement }
import /src/election { Code, Name }
import /src/state { database }
import /src/views { VoterPage, VoterSearch, VoterView }
import /src/voter_file { Reason, Voter }

pub fn add_routes(edit router: http.Router<Text>) {
  router.read("GET /elections/:election_id/voters", list)
  router.read("GET /elections/:election_id/voters/:voter_id", show)
  router.read("GET /elections/:election_id/voters/:voter_id/history", show_history)
  router.write("POST /elections/:election_id/voters/:voter_id/replacements", issue_replacement)
  router.write("POST /elections/:election_id/voters/:voter_id/challenges", add_challenge)
  router.write("POST /elections/:election_id/voters/:voter_id/challenges/:number/rulings", rule)
  router.with(http.Options { max_body: 2 << 20 }, group => {
    group.write("POST /elections/:election_id/voters", enroll)
  })
}

fn list(_: Clerk, request: Request, election_id: Code, search: VoterSearch) -> VoterPage {
  database.read(request, state => views.voters(state, election_id, search))
}

fn show(_: Clerk, request: Request, election_id: Code, voter_id: Code) -> VoterView {
  database.read(request, state => views.voter(state, election_id, voter_id))
}

fn show_history(_: Clerk, request: Request, election_id: Code, voter_id: Code) -> List<Entry> {
  database.read(request, state => views.history(state, election_id, voter_id))
}

data RollLine { id: Code, name: Name, group: Name, is_eligible: Bool }

type RollLines = List<RollLine>
  where it.size <= 1_000 and Set.of(it.map(line => line.id)).size == it.size,
    "must be at most 1,000 voters with different ids"

data Roll is Json { voters: RollLines }

// Adds voters to the roll, or changes those who are on it.
fn enroll(board: Board, request: Request, election_id: Code, roll: Roll) -> Response {
  database.write(request, board.caller, (state, tx) => {
    election = state.election(election_id)
    for line in roll.voters {
      voter = Voter { name: line.name, group: line.group, is_eligible: line.is_eligible }
      state.record(access.stamp(tx), election_id, election, line.id, :enroll(voter))
    }

    http.empty(204)
  })
}

// Records an action on a file that already exists, and replies with the file as it then stands.
fn act(
  caller: SignedIn<Text>,
  request: Request,
  election_id: Str,
  voter_id: Str,
  action: Action,
) -> Response {
  database.write(request, caller, (state, tx) => {
    if not state.files.has((election_id, voter_id)) { fail error.not_found() }

    state.record(access.stamp(tx), election_id, state.election(election_id), voter_id, action)
    http.json_of(200, views.voter(state, election_id, voter_id))
  })
}

fn issue_replacement(
  clerk: Clerk,
  request: Request,
  election_id: Code,
  voter_id: Code,
  replacement: Replacement,
) -> Response {
  act(clerk.caller, request, election_id, voter_id, :replacement(replacement))
}

fn add_challenge(
  clerk: Clerk,
  request: Request,
  election_id: Code,
  voter_id: Code,
  new: NewChallenge,
) -> Response {
  act(clerk.caller, request, election_id, voter_id, :challenge(new))
}

data NewRuling is Json { decision: ChallengeDecision, reason: Reason }

fn rule(
  board: Board,
  request: Request,
  election_id: Code,
  voter_id: Code,
  number: Int,
  new: NewRuling,
) -> Response {
  ruling = ChallengeRuling { number, decision: new.decision, reason: new.reason }
  act(board.caller, request, election_id, voter_id, :challenge_ruling(ruling))
}
