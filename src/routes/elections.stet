// The routes that set up an election and show it.
import error
import server/http { Created, Reply, Request, Response }
import server/verbs { Verbs }
import /src/access { Board, Clerk }
import /src/election { Code, Election, Setup }
import /src/state { database }
import /src/views { ElectionSummary, ElectionView }

pub fn add_routes(edit router: http.Router<Text>) {
  router.read("GET /elections", list)
  router.read("GET /elections/:election_id", show)
  router.with(http.Options { max_body: 2 << 20 }, group => {
    group.write("PUT /elections/:election_id", create)
  })
}

fn list(_: Clerk, request: Request) -> List<ElectionSummary> {
  database.read(request, state => views.elections(state))
}

fn show(_: Clerk, request: Request, election_id: Code) -> ElectionView {
  database.read(request, state => views.election(state, election_id))
}

fn create(board: Board, request: Request, election_id: Code, setup: Setup) -> Response {
  database.write(request, board.caller, (state, _) => {
    if state.elections.has(election_id) {
      fail error.conflict("An election has that id, and can't be changed.", code: "election_exists")
    }

    state.elections.insert(election_id, Election { setup })
    Created(setup).respond()
  })
}
