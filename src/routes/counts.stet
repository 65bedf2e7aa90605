// The routes that close an election and count it.
import logging
import server/http { Request, Response }
import server/verbs { Verbs }
import /src/access { Board }
import /src/counting
import /src/election { Code }
import /src/state { database }
import /src/views

pub fn add_routes(edit router: http.Router<Text>) {
  router.write("POST /elections/:election_id/close", close)
  router.write("POST /elections/:election_id/counts", count_again)
}

fn close(board: Board, request: Request, election_id: Code) -> Response {
  response = database.write(request, board.caller, (state, tx) => {
    counting.close(edit state, election_id, tx.now)
    http.json_of(200, views.progress(state, election_id))
  })

  erase_opened_ballots()
  response
}

fn count_again(board: Board, request: Request, election_id: Code) -> Response {
  response = database.write(request, board.caller, (state, _) => {
    counting.count_again(edit state, election_id)
    http.json_of(200, views.progress(state, election_id))
  })

  erase_opened_ballots()
  response
}

// The store's journal still has each ballot beside its serial. The count stands even if this fails,
// and the store's upkeep then erases them within a day.
fn erase_opened_ballots() {
  database.erase_removed_data() catch failure {
    logging.warn("opened ballots aren't erased yet", [("why", "{failure}")])
  }
}
