// The routes for a paper election's lots.
import json { Json }
import server/http { Request, Response }
import server/verbs { Verbs }
import /src/access { Clerk }
import /src/ballot { Choices }
import /src/election { Code }
import /src/requests
import /src/views { LotSearch }

pub fn add_routes(edit router: http.Router<Text>) {
  router.read("GET /elections/:election_id/lots", list)
  router.read("GET /elections/:election_id/lots/:number", show)

  // Without `sensitive`, a hash of the request would be kept for its idempotency key, and could
  // confirm a guess at the ballots.
  options = http.Options { sensitive: true, max_body: 16 << 20, cpu: 60s, memory: 2 << 30 }
  router.with(options, group => {
    group.write("POST /elections/:election_id/lots/:number/readings", add_reading)
  })
}

fn list(_: Clerk, request: Request, election_id: Code, search: LotSearch) -> Response {
  requests.read(request, :about(election_id, :lots(search)))
}

fn show(_: Clerk, request: Request, election_id: Code, number: Int) -> Response {
  requests.read(request, :about(election_id, :lot(number)))
}

data Reading is Json { ballots: List<Choices> }

fn add_reading(
  clerk: Clerk,
  request: Request,
  election_id: Code,
  number: Int,
  take reading: Reading,
) -> Response {
  requests.write(request, clerk.caller, election_id, :read_lot(number, take reading.ballots))
}
