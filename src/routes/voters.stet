// The routes for the roll, and for each voter's file.
import json { Json }
import server/http { Request, Response }
import server/verbs { Verbs }
import /src/access { Board, Clerk }
import /src/actions { ChallengeDecision, ChallengeRuling, NewChallenge, Replacement }
import /src/election { Code, Name }
import /src/requests
import /src/views { VoterSearch }
import /src/voter_file { Reason, Voter }

pub fn add_routes(edit router: http.Router<Text>) {
  router.read("GET /elections/:election_id/voters", list)
  router.read("GET /elections/:election_id/voters/:voter_id", show)
  router.read("GET /elections/:election_id/voters/:voter_id/history", show_history)
  router.write("POST /elections/:election_id/voters/:voter_id/replacements", issue_replacement)
  router.write("POST /elections/:election_id/voters/:voter_id/challenges", add_challenge)
  router.write("POST /elections/:election_id/voters/:voter_id/challenges/:number/rulings", rule)
  router.with(http.Options { max_body: 2 << 20 }, group => {
    group.write("POST /elections/:election_id/voters", enroll)
  })
}

fn list(_: Clerk, request: Request, election_id: Code, search: VoterSearch) -> Response {
  requests.read(request, :about(election_id, :voters(search)))
}

fn show(_: Clerk, request: Request, election_id: Code, voter_id: Code) -> Response {
  requests.read(request, :about(election_id, :voter(voter_id)))
}

fn show_history(_: Clerk, request: Request, election_id: Code, voter_id: Code) -> Response {
  requests.read(request, :about(election_id, :history(voter_id)))
}

data RollLine { id: Code, name: Name, group: Name, is_eligible: Bool }

type RollLines = List<RollLine>
  where it.size <= 1_000 and Set.of(it.map(line => line.id)).size == it.size,
    "must be at most 1,000 voters with different ids"

data Roll is Json { voters: RollLines }

fn enroll(board: Board, request: Request, election_id: Code, roll: Roll) -> Response {
  voters = roll.voters.map(
    line => (line.id, Voter { name: line.name, group: line.group, is_eligible: line.is_eligible })
  )
  requests.write(request, board.caller, election_id, :enroll(voters))
}

fn issue_replacement(
  clerk: Clerk,
  request: Request,
  election_id: Code,
  voter_id: Code,
  replacement: Replacement,
) -> Response {
  requests.write(
    request,
    clerk.caller,
    election_id,
    :act_on_voter(voter_id, :replacement(replacement)),
  )
}

fn add_challenge(
  clerk: Clerk,
  request: Request,
  election_id: Code,
  voter_id: Code,
  new: NewChallenge,
) -> Response {
  requests.write(request, clerk.caller, election_id, :act_on_voter(voter_id, :challenge(new)))
}

data NewChallengeRuling is Json { decision: ChallengeDecision, reason: Reason }

fn rule(
  board: Board,
  request: Request,
  election_id: Code,
  voter_id: Code,
  number: Int,
  new: NewChallengeRuling,
) -> Response {
  ruling = ChallengeRuling { number, decision: new.decision, reason: new.reason }
  requests.write(
    request,
    board.caller,
    election_id,
    :act_on_voter(voter_id, :challenge_ruling(ruling)),
  )
}
