// These tests run the real server on a simulated network, disk and clock.
import json
import tasks
import server/access_test { Customer }
import server/request_search
import server/scenarios {
  Reply, TestClient, anonymous, as_user, count_files_containing, day, kill, move_clock, start, wait,
}
import ./election { Name, Race, Setup }
import ./samples { chief_only, march, november, usual_setup }

with scenarios

fn with_server(scene: fn()) {
  scenarios.run(main, settings: ["ADMIN_NAME=admin", "ADMIN_PASSWORD=admin password"], scene)
}

fn log_in(name: Str) -> TestClient {
  as_user(name)
    .with_login(anonymous().post("/login", "name={name}&password={name}+password", :form))
}

fn hire(admin: TestClient, name: Str, role: Str) -> TestClient {
  account = json.object().put("name", name).put("password", "{name} password").put("role", role)
  expect admin.post("/staff", account.finish()).status() == 201
  log_in(name)
}

// The staff of the election "e".
data Office { board: TestClient, clerk: TestClient }

fn roll(ids: [Text], group: Str, is_eligible: Bool = true) -> Text {
  lines = ids.map(id => {
    json.object()
      .put("id", id)
      .put("name", "Voter {id}")
      .put("group", group)
      .put("is_eligible", is_eligible)
      .finish()
  })

  "\{\"voters\":[{lines.join(",")}]}"
}

// `more` is any other fields, each with a comma after it.
fn envelope(
  serial: Str,
  voter_id: Str,
  chief: Str = "Ada",
  packet: Int = 1,
  more: Str = "",
) -> Text {
  `{"serial":"SERIAL","voter_id":"VOTER","packet":PACKET,MORE"ballot":{"chief":["CHIEF"]}}`
    .replace("SERIAL", serial)
    .replace("VOTER", voter_id)
    .replace("PACKET", "{packet}")
    .replace("MORE", more)
    .replace("CHIEF", chief)
}

fn Office.submission(self, serial: Str) -> Reply { @clerk.get("/elections/e/submissions/{serial}") }

fn Office.status(self, serial: Str) -> Text { @submission(serial).text_at("status") }

fn Office.replace(self, voter_id: Str, packet: Int = 2) -> Reply {
  body = json.object().put("packet", packet).put("reason", "spoiled").finish()
  @clerk.post("/elections/e/voters/{voter_id}/replacements", body)
}

fn ruling(decision: Str) -> Text {
  json.object().put("decision", decision).put("reason", "by a vote of the board").finish()
}

fn four_groups() -> Setup {
  Setup { ..chief_only(), groups: ["West", "South", "North", "East"] }
}

fn on_paper(take setup: Setup = four_groups()) -> Setup {
  setup.rules.paper = true
  setup
}

fn unopened(serial: Str, voter_id: Str, more: Str = "") -> Text {
  "\{{more}\"serial\":\"{serial}\",\"voter_id\":\"{voter_id}\",\"packet\":1}"
}

fn draw_of(names: List<Text>) -> Text {
  json.object().put("drawn", names).put("reason", "Drawn from a basket.").finish()
}

// Lot 1 is counted, and lot 2 is left read once.
fn set_up_on_paper(path: Str, board: TestClient, clerk: TestClient) {
  _ = board.put(path, json.encode(on_paper(usual_setup())).replace("2027-03", "2027-02"))
  _ = board.post("{path}/voters", roll(["a", "b", "c"], "North"))
  _ = board.post("{path}/voters", roll(["d", "e", "f"], "South"))
  in_time = `"received_at":"2027-02-01T00:00:00Z",`
  for voter in ["a", "b", "c", "d", "e", "f"] {
    _ = clerk.post("{path}/envelopes", unopened(voter, voter, in_time))
  }

  _ = board.post("{path}/close", "")
  for (staff, number) in [(clerk, 1), (board, 1), (clerk, 2)] {
    _ = staff.post("{path}/lots/{number}/readings", `{"ballots":[{"chief":["Ada"]},{},{}]}`)
  }

  _ = board.post("{path}/counts", "")
}

// Takes an election of its own through every route. Its deadlines have passed, so that it can
// close.
fn set_up_customer(name: Str) -> Customer {
  admin = log_in("admin")
  (board, clerk) = (hire(admin, "{name}-board", "board"), hire(admin, "{name}-clerk", "clerk"))
  set_up_on_paper("/elections/{name}-paper", board, clerk)
  setup = json.encode(usual_setup())
  for (id, rules) in [
    ("{name}-open", setup),
    ("{name}-past", setup.replace("2027-03", "2027-02")),
  ] {
    path = "/elections/{id}"
    _ = board.put(path, rules)
    _ = board.post("{path}/voters", roll(["a", "b", "c", "d"], "North"))
    in_time = `"received_at":"2027-02-01T00:00:00Z",`
    for voter in ["a", "b", "c"] {
      _ = clerk.post("{path}/envelopes", envelope(voter, voter, more: in_time))
    }

    _ = clerk.post(
      "{path}/in-person-votes",
      envelope("d", "d", more: in_time).replace(`"packet":1,`, ""),
    )
    _ = clerk.post("{path}/voters/a/replacements", `{"packet":2,"reason":"lost"}`)
    _ = clerk.post("{path}/submissions/b/missing-details", `{"detail":"witness"}`)
    _ = clerk.post(
      "{path}/submissions/b/corrections",
      `{"detail":"witness","received_at":"2027-02-01T00:00:00Z"}`,
    )
    _ = clerk.post("{path}/voters/c/challenges", `{"challenger":"Zed","reason":"age"}`)
    _ = board.post("{path}/submissions/d/rulings", ruling("reject"))
    _ = board.post("{path}/close", "")
    _ = board.post("{path}/voters/c/challenges/1/rulings", ruling("dismiss"))
    _ = board.post("{path}/counts", "")
    _ = board.post("{path}/results/chief/certificate", "")
    _ = board.post("{path}/results/council/draw", draw_of(["Ed", "Cy"]))
  }

  _ = hire(admin, "{name}-spare", "clerk").post(
    "/password",
    "\{\"old_password\":\"{name}-spare password\",\"new_password\":\"another password\"}",
  )

  board_only = "POST /elections/:election_id/voters /elections/:election_id/close /elections/:election_id/counts"
    + " /elections/:election_id/results/* /elections/:election_id/submissions/:serial/rulings"
    + " /elections/:election_id/voters/:voter_id/challenges/:number/rulings"

  Customer {
    people: [admin, board, clerk],
    refused: [
      (clerk, board_only),
      (clerk, "PUT /elections/*"),
      (clerk, "/staff/*"),
      (board, "/staff/*"),
    ],
  }
}

test "each route refuses strangers, and staff whose role is too low" {
  set_time_limit(5m)
  access_test.run(with_server, set_up_customer, [:shared("/*")])
}

test "no sequence of requests breaks a rule or causes a panic" (seed: request_search.Seed) {
  set_time_limit(5m)
  request_search.run(with_server, seed, set_up_customer, requests: 3_000)
}
