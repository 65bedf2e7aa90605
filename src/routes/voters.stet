// The routes for the roll, and for each voter's file.
import json { Json }
import server/http { Request, Response }
import server/verbs { Verbs }
import /src/access { Board, Clerk }
import /src/actions { Entry }
import /src/election { Code, Name }
import /src/state { database }
import /src/views { VoterView }
import /src/voter_file { Voter }

pub fn add_routes(edit router: http.Router<Text>) {
  router.read("GET /elections/:election_id/voters/:voter_id", show)
  router.read("GET /elections/:election_id/voters/:voter_id/history", show_history)
  router.with(http.Options { max_body: 2 << 20 }, group => {
    group.write("POST /elections/:election_id/voters", enroll)
  })
}

fn show(_: Clerk, request: Request, election_id: Code, voter_id: Code) -> VoterView {
  database.read(request, state => views.voter(state, election_id, voter_id))
}

fn show_history(_: Clerk, request: Request, election_id: Code, voter_id: Code) -> List<Entry> {
  database.read(request, state => views.history(state, election_id, voter_id))
}

data RollLine { id: Code, name: Name, group: Name, is_eligible: Bool }

type RollLines = List<RollLine>
  where it.size <= 1_000 and Set.of(it.map(line => line.id)).size == it.size,
    "must be at most 1,000 voters with different ids"

data Roll is Json { voters: RollLines }

// Adds voters to the roll, or changes those who are on it.
fn enroll(board: Board, request: Request, election_id: Code, roll: Roll) -> Response {
  database.write(request, board.caller, (state, tx) => {
    election = state.election(election_id)
    for line in roll.voters {
      voter = Voter { name: line.name, group: line.group, is_eligible: line.is_eligible }
      state.record(tx, election_id, election, line.id, :enroll(voter))
    }

    http.empty(204)
  })
}
