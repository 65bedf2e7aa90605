// The routes that close an election, count it, show its results and certify them.
import logging
import server/http { Created, Reply, Request, Response }
import server/verbs { Verbs }
import /src/access { Board, Clerk }
import /src/counting
import /src/election { Code }
import /src/results { RaceResults, Results }
import /src/state { database }
import /src/views

// A count is one change, so that it either happens or doesn't. In the largest election that takes
// some seconds, during which other writes wait.
const whole_election = http.Options { cpu: 60s, time_limit: 5m, memory: 2 << 30 }

pub fn add_routes(edit router: http.Router<Text>) {
  router.with(whole_election, group => {
    group.write("POST /elections/:election_id/close", close)
    group.write("POST /elections/:election_id/counts", count_again)
    group.read("GET /elections/:election_id/results", show_results)
    group.read("GET /elections/:election_id/results/:race_id", show_race)
    group.write("POST /elections/:election_id/results/:race_id/certificate", certify)
  })
}

fn close(board: Board, request: Request, election_id: Code) -> Response {
  response = database.write(request, board.caller, (state, tx) => {
    counting.close(edit state, election_id, tx.now)
    http.json_of(200, views.progress(state, election_id))
  })

  erase_opened_ballots()
  response
}

fn count_again(board: Board, request: Request, election_id: Code) -> Response {
  response = database.write(request, board.caller, (state, _) => {
    counting.count_again(edit state, election_id)
    http.json_of(200, views.progress(state, election_id))
  })

  erase_opened_ballots()
  response
}

// The store's journal still has each ballot beside its serial. The count stands even if this fails,
// and the store's upkeep then erases them within a day.
fn erase_opened_ballots() {
  database.erase_removed_data() catch failure {
    logging.warn("opened ballots aren't erased yet", [("why", "{failure}")])
  }
}

fn show_results(_: Clerk, request: Request, election_id: Code) -> Results {
  database.read(request, state => results.all_races(state, election_id))
}

fn show_race(_: Clerk, request: Request, election_id: Code, race_id: Code) -> RaceResults {
  database.read(request, state => results.one_race(state, election_id, race_id))
}

fn certify(board: Board, request: Request, election_id: Code, race_id: Code) -> Response {
  database.write(request, board.caller, (state, tx) => {
    Created(counting.certify(edit state, election_id, race_id, access.stamp(tx))).respond()
  })
}
