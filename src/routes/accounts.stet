// Staff accounts. Nobody signs up by themselves, and voters have no accounts.
import server/http { Anyone, NoLimit, Request, Response, SignedIn }
import server/members
import server/verbs { Verbs }
import /src/state { database }

pub fn add_routes(edit router: http.Router<Text>) {
  router.write("POST /logout", log_out)

  // Hashing a password needs a longer time limit.
  router.with(members.slow, group => { group.write("POST /login", log_in) })
}

// server/members limits this route itself.
fn log_in(_: Anyone<NoLimit>, request: Request) -> Response {
  members.log_in_by_name(request, database)
}

fn log_out(caller: SignedIn<Text>, request: Request) -> Response {
  members.log_out(request, caller, database)
}
