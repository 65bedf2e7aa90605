// The routes that set up an election and show it.
import server/http { Request, Response }
import server/verbs { Verbs }
import /src/access { Board, Clerk }
import /src/election { Code, Setup }
import /src/requests

pub fn add_routes(edit router: http.Router<Text>) {
  router.read("GET /elections", list)
  router.read("GET /elections/:election_id", show)
  router.with(http.Options { max_body: 2 << 20 }, group => {
    group.write("PUT /elections/:election_id", create)
  })
}

fn list(_: Clerk, request: Request) -> Response { requests.read(request, :all_elections) }

fn show(_: Clerk, request: Request, election_id: Code) -> Response {
  requests.read(request, :about(election_id, :election))
}

fn create(board: Board, request: Request, election_id: Code, setup: Setup) -> Response {
  requests.write(request, board.caller, election_id, :set_up(setup))
}
