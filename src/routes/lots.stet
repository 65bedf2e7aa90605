// The routes for a paper election's lots.
import server/http { Request, Response }
import server/verbs { Verbs }
import /src/access { Clerk }
import /src/election { Code }
import /src/requests
import /src/views { LotSearch }

pub fn add_routes(edit router: http.Router<Text>) {
  router.read("GET /elections/:election_id/lots", list)
  router.read("GET /elections/:election_id/lots/:number", show)
}

fn list(_: Clerk, request: Request, election_id: Code, search: LotSearch) -> Response {
  requests.read(request, election_id, :lots(search))
}

fn show(_: Clerk, request: Request, election_id: Code, number: Int) -> Response {
  requests.read(request, election_id, :lot(number))
}
