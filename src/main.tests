// Tries every route of the real server. The scenes for each subject are in scenes/.
import server/access_test { Customer }
import server/request_search
import server/scenarios
import ./samples { in_november, on_paper, usual_setup }
import ./scenes/office { Office, hire, log_in, unopened, with_server }

with scenarios

// Lot 1 is counted, and lot 2 is left read once.
fn go_through_lots(office: Office) {
  for group in ["North", "South"] { office.cast_group(group, unopened(3)) }
  _ = office.close(after: none)
  office.agree(1, ["Ada", "", ""])
  _ = office.read(2, ["Ada", "", ""])
  _ = office.count_again()
}

// Whether the deadlines have passed decides which of these are refused.
fn go_through_routes(office: Office) {
  office.enroll(["a", "b", "c", "d"])
  for voter in ["a", "b", "c"] { _ = office.log(voter, voter) }
  _ = office.log("d", "d", channel: :in_person)
  _ = office.replace("a")
  _ = office.flag("b", "witness")
  _ = office.correct("b", "witness")
  _ = office.challenge("c")
  _ = office.rule("d", "reject")
  _ = office.close(after: none)
  _ = office.rule_on_challenge("c", 1, "dismiss")
  _ = office.count_again()
  _ = office.certify()
  _ = office.draw(["Ed", "Cy"], "council")
}

// Sends each route a request that works, in elections of its own.
fn set_up_customer(name: Str) -> Customer {
  admin = log_in("admin")
  (board, clerk) = (hire(admin, "{name}-board", "board"), hire(admin, "{name}-clerk", "clerk"))
  staff = Office { board, clerk }.backdating()
  go_through_lots(staff.set_up("{name}-paper", in_november(on_paper(usual_setup()))))
  go_through_routes(staff.set_up("{name}-open", usual_setup()))
  go_through_routes(staff.set_up("{name}-past", in_november(usual_setup())))

  _ = hire(admin, "{name}-spare", "clerk").post(
    "/password",
    "\{\"old_password\":\"{name}-spare password\",\"new_password\":\"another password\"}",
  )

  board_only = "POST /elections/:election_id/voters /elections/:election_id/close /elections/:election_id/counts"
    + " /elections/:election_id/results/* /elections/:election_id/submissions/:serial/rulings"
    + " /elections/:election_id/voters/:voter_id/challenges/:number/rulings"

  Customer {
    people: [admin, board, clerk],
    refused: [
      (clerk, board_only),
      (clerk, "PUT /elections/*"),
      (clerk, "/staff/*"),
      (board, "/staff/*"),
    ],
  }
}

test "each route refuses strangers, and staff whose role is too low" {
  set_time_limit(5m)
  access_test.run(with_server, set_up_customer, [:shared("/*")])
}

test "no sequence of requests breaks a rule or causes a panic" (seed: request_search.Seed) {
  set_time_limit(5m)
  request_search.run(with_server, seed, set_up_customer, requests: 3_000)
}
