// The routes that close an election, count it, show its results and certify them.
import error
import json
import server/http { Request, Response }
import server/verbs { Verbs }
import /src/access { Board, Clerk }
import /src/election { Code, Draw }
import /src/requests

// A count is one change, so that it either happens or doesn't. In the largest election that takes
// some seconds, during which other writes wait.
const whole_election = http.Options { cpu: 60s, time_limit: 5m, memory: 2 << 30 }

pub fn add_routes(edit router: http.Router<Text>) {
  router.with(whole_election, group => {
    group.with_errors(
      send_sentence,
      inner => inner.write("POST /elections/:election_id/close", close),
    )
    group.write("POST /elections/:election_id/counts", count_again)
    group.read("GET /elections/:election_id/results", show_results)
    group.read("GET /elections/:election_id/results/:race_id", show_race)
    group.write("POST /elections/:election_id/results/:race_id/certificate", certify)

    // This has room for 63 of the longest names and the longest reason, with every byte escaped.
    group.with(http.Options { max_body: 128 << 10 }, larger => {
      larger.write("POST /elections/:election_id/results/:race_id/draw", record_draw)
    })
  })
}

// Gives a refusal that has a sentence the usual form, with that sentence as its message.
fn send_sentence(_: Request, refusal: error.Error) -> Response {
  (sentence, values) = refusal.sentence() else fail refusal
  var message = sentence
  for (name, value) in values { message = message.replace("\{{name}}", value) }
  body = json.object().put("error", refusal.client_code()).put("message", message)
  http.json(refusal.status, body.finish())
}

fn close(board: Board, request: Request, election_id: Code) -> Response {
  requests.count(request, board.caller, election_id, :closing)
}

fn count_again(board: Board, request: Request, election_id: Code) -> Response {
  requests.count(request, board.caller, election_id, :later)
}

fn show_results(_: Clerk, request: Request, election_id: Code) -> Response {
  requests.read(request, :about(election_id, :all_races))
}

fn show_race(_: Clerk, request: Request, election_id: Code, race_id: Code) -> Response {
  requests.read(request, :about(election_id, :one_race(race_id)))
}

fn certify(board: Board, request: Request, election_id: Code, race_id: Code) -> Response {
  requests.write(request, board.caller, election_id, :certify(race_id, draw: none))
}

fn record_draw(
  board: Board,
  request: Request,
  election_id: Code,
  race_id: Code,
  draw: Draw,
) -> Response {
  requests.write(request, board.caller, election_id, :certify(race_id, draw))
}
