// These tests run the real server on a simulated network, disk and clock.
import json
import tasks
import server/access_test { Customer }
import server/request_search
import server/scenarios {
  Reply, TestClient, anonymous, as_user, count_files_containing, day, kill, move_clock, start, wait,
}
import server/two_worlds
import ./accounting { Accounting, Progress, Totals }
import ./election { Name, Race, Setup }
import ./samples { march, november, usual_setup }

with scenarios

fn with_server(scene: fn()) {
  scenarios.run(main, settings: ["ADMIN_NAME=admin", "ADMIN_PASSWORD=admin password"], scene)
}

fn log_in(name: Str) -> TestClient {
  as_user(name)
    .with_login(anonymous().post("/login", "name={name}&password={name}+password", :form))
}

fn is_refused(reply: Reply, code: Str) -> Bool {
  reply.status() == 409 and reply.text_at("error") == code
}

fn hire(admin: TestClient, name: Str, role: Str) -> TestClient {
  account = json.object().put("name", name).put("password", "{name} password").put("role", role)
  expect admin.post("/staff", account.finish()).status() == 201
  log_in(name)
}

// The staff of the election "e".
data Office { board: TestClient, clerk: TestClient }

fn open_office(setup: Setup = usual_setup()) -> Office {
  admin = log_in("admin")
  office = Office { board: hire(admin, "bea", "board"), clerk: hire(admin, "cal", "clerk") }
  expect office.board.put("/elections/e", json.encode(setup)).status() == 201
  office
}

fn roll(ids: [Text], group: Str, is_eligible: Bool = true) -> Text {
  lines = ids.map(id => {
    json.object()
      .put("id", id)
      .put("name", "Voter {id}")
      .put("group", group)
      .put("is_eligible", is_eligible)
      .finish()
  })

  "\{\"voters\":[{lines.join(",")}]}"
}

fn Office.enroll(self, ids: [Text], group: Str = "North", is_eligible: Bool = true) {
  expect @board.post("/elections/e/voters", roll(ids, group, is_eligible)).status() == 204
}

// `more` is any other fields, each with a comma after it.
fn envelope(
  serial: Str,
  voter_id: Str,
  chief: Str = "Ada",
  packet: Int = 1,
  more: Str = "",
) -> Text {
  `{"serial":"SERIAL","voter_id":"VOTER","packet":PACKET,MORE"ballot":{"chief":["CHIEF"]}}`
    .replace("SERIAL", serial)
    .replace("VOTER", voter_id)
    .replace("PACKET", "{packet}")
    .replace("MORE", more)
    .replace("CHIEF", chief)
}

fn Office.mail(self, body: Str) -> Reply { @clerk.post("/elections/e/envelopes", body) }

fn Office.vote_in_person(self, serial: Str, voter_id: Str, chief: Str = "Ada") -> Reply {
  @clerk.post(
    "/elections/e/in-person-votes",
    envelope(serial, voter_id, chief).replace(`"packet":1,`, ""),
  )
}

fn Office.submission(self, serial: Str) -> Reply { @clerk.get("/elections/e/submissions/{serial}") }

fn Office.status(self, serial: Str) -> Text { @submission(serial).text_at("status") }

fn Office.replace(self, voter_id: Str, packet: Int = 2) -> Reply {
  body = json.object().put("packet", packet).put("reason", "spoiled").finish()
  @clerk.post("/elections/e/voters/{voter_id}/replacements", body)
}

fn Office.correct(self, serial: Str, body: Str = `{"detail":"signature"}`) -> Reply {
  @clerk.post("/elections/e/submissions/{serial}/corrections", body)
}

fn ruling(decision: Str) -> Text {
  json.object().put("decision", decision).put("reason", "by a vote of the board").finish()
}

fn Office.rule(self, serial: Str, decision: Str) -> Reply {
  @board.post("/elections/e/submissions/{serial}/rulings", ruling(decision))
}

fn Office.challenge(self, voter_id: Str, serial: Str? = none) -> Reply {
  var body = json.object().put("challenger", "Zed").put("reason", "I have my doubts")
  if serial is some(challenged) { body = body.put("serial", challenged) }
  @clerk.post("/elections/e/voters/{voter_id}/challenges", body.finish())
}

fn Office.rule_on_challenge(self, voter_id: Str, number: Int, decision: Str) -> Reply {
  @board.post("/elections/e/voters/{voter_id}/challenges/{number}/rulings", ruling(decision))
}

// Enrolls a voter for each choice, and mails their ballot. Ids and serials are like "North-0".
fn Office.cast(self, group: Str, choices: [Text]) {
  ids = List.filled_by(choices.size, at => "{group.replace(" ", "")}-{at}")
  @enroll(ids, group)
  for at, id in ids {
    expect @mail(envelope(id, id, choices[at])).text_at("status") == "accepted"
  }
}

fn Office.close(self) -> Reply {
  wait(day * 3)
  @board.post("/elections/e/close", "")
}

fn Office.count_again(self) -> Reply { @board.post("/elections/e/counts", "") }

fn progress(counted: Size, uncounted: Size, pending_voters: Size) -> Text {
  json.encode(Progress { counted, uncounted, pending_voters })
}

fn Office.chief(self) -> Reply { @clerk.get("/elections/e/results/chief") }

fn Office.certify(self, race_id: Str = "chief") -> Reply {
  @board.post("/elections/e/results/{race_id}/certificate", "")
}

fn chief_only() -> Setup {
  var setup = usual_setup()
  setup.races.truncate(1)
  setup
}

fn votes_for(ada: Size, ben: Size) -> List<Text> {
  List.filled(ada, Text("Ada")) + List.filled(ben, Text("Ben"))
}

// Each entry of `by_group` as its groups and its votes, such as "South+East: Ada 3, Ben 4".
fn Office.by_group(self) -> List<Text> {
  chief = @chief()
  expect chief.json_at("by_group") != "null"
  List.filled_by(chief.int_at("by_group.size"), at => {
    entry = "by_group.{at}"
    groups =
      List.filled_by(chief.int_at("{entry}.groups.size"), n => chief.text_at("{entry}.groups.{n}"))
    (ada, ben) = (chief.int_at("{entry}.tally.votes.Ada"), chief.int_at("{entry}.tally.votes.Ben"))
    expect chief.int_at("{entry}.ballots") == ada + ben
    "{groups.join("+")}: Ada {ada}, Ben {ben}"
  })
}

fn four_groups() -> Setup {
  Setup { ..chief_only(), groups: ["West", "South", "North", "East"] }
}

fn Office.accept_and_count(self, serials: [Text]) {
  for serial in serials {
    expect @rule(serial, "accept").text_at("status") == "accepted"
  }

  expect @count_again().status() == 200
}

fn on_paper(take setup: Setup = four_groups()) -> Setup {
  setup.rules.paper = true
  setup
}

fn unopened(serial: Str, voter_id: Str, more: Str = "") -> Text {
  "\{{more}\"serial\":\"{serial}\",\"voter_id\":\"{voter_id}\",\"packet\":1}"
}

fn Office.vote_on_paper(self, serial: Str, voter_id: Str) -> Reply {
  @clerk.post("/elections/e/in-person-votes", unopened(serial, voter_id).replace(`,"packet":1`, ""))
}

// Such as N1 to N5, or E01 to E52.
fn numbered(prefix: Str, last: Size) -> List<Text> {
  List.filled_by(last, at => "{prefix}{(at + 1).zero_pad("{last}".size)}")
}

// Enrolls a voter for each serial, which is also their id, and logs their envelope.
fn Office.send(self, group: Str, serials: [Text], more: Str = "") {
  @enroll(serials, group)
  for serial in serials { expect @mail(unopened(serial, serial, more)).status() == 201 }
}

fn Office.lot(self, number: Int) -> Reply { @clerk.get("/elections/e/lots/{number}") }

// Each lot's serials.
fn Office.lots(self) -> List<List<Text>> {
  page = @clerk.get("/elections/e/lots")
  List.filled_by(page.int_at("lots.size"), at => {
    expect page.int_at("lots.{at}.number") == at + 1
    expect page.json_at("lots.{at}") == @lot(at + 1).body
    json.decode<List<Text>>(page.json_at("lots.{at}.serials"))
  })
}

// Lot 1 is North's N1 to N4, and lot 2 is South's P1, S1 and S2.
fn office_with_two_lots(setup: Setup = on_paper()) -> Office {
  office = open_office(setup)
  office.send("North", numbered("N", 5))
  office.send("South", numbered("S", 3))
  expect office.rule("N5", "reject").status() == 200
  expect office.vote_on_paper("P1", "S3").status() == 201
  expect office.lots().is_empty() and office.lot(1).status() == 404
  expect office.close().body == progress(0, 7, 0)
  office
}

// Each ballot is a name for chief, or else is already JSON.
fn read(staff: TestClient, number: Int, ballots: [Text]) -> Reply {
  objects = ballots.map(it => if it.starts_with("\{") { it } else { "\{\"chief\":[\"{it}\"]}" })
  staff.post("/elections/e/lots/{number}/readings", "\{\"ballots\":[{objects.join(",")}]}")
}

test "a repeated idempotency key can't confirm a guess at a reading" {
  with_server(() => {
    clerk = office_with_two_lots().clerk.with_header("idempotency-key", "k")
    expect read(clerk, 2, ["Ada", "Ada", "Ada"]).status() == 200
    for guess in ["Ada", "Ben"] {
      expect is_refused(read(clerk, 2, ["Ada", "Ada", guess]), "already_done")
    }
  })
}

fn draw_of(names: List<Text>) -> Text {
  json.object().put("drawn", names).put("reason", "Drawn from a basket.").finish()
}

fn Office.draw(self, names: List<Text>, race_id: Str = "chief") -> Reply {
  @board.post("/elections/e/results/{race_id}/draw", draw_of(names))
}

// Lot 1 is counted, and lot 2 is left read once.
fn set_up_on_paper(path: Str, board: TestClient, clerk: TestClient) {
  _ = board.put(path, json.encode(on_paper(usual_setup())).replace("2027-03", "2027-02"))
  _ = board.post("{path}/voters", roll(["a", "b", "c"], "North"))
  _ = board.post("{path}/voters", roll(["d", "e", "f"], "South"))
  in_time = `"received_at":"2027-02-01T00:00:00Z",`
  for voter in ["a", "b", "c", "d", "e", "f"] {
    _ = clerk.post("{path}/envelopes", unopened(voter, voter, in_time))
  }

  _ = board.post("{path}/close", "")
  for (staff, number) in [(clerk, 1), (board, 1), (clerk, 2)] {
    _ = staff.post("{path}/lots/{number}/readings", `{"ballots":[{"chief":["Ada"]},{},{}]}`)
  }

  _ = board.post("{path}/counts", "")
}

// Takes an election of its own through every route. Its deadlines have passed, so that it can
// close.
fn set_up_customer(name: Str) -> Customer {
  admin = log_in("admin")
  (board, clerk) = (hire(admin, "{name}-board", "board"), hire(admin, "{name}-clerk", "clerk"))
  set_up_on_paper("/elections/{name}-paper", board, clerk)
  setup = json.encode(usual_setup())
  for (id, rules) in [
    ("{name}-open", setup),
    ("{name}-past", setup.replace("2027-03", "2027-02")),
  ] {
    path = "/elections/{id}"
    _ = board.put(path, rules)
    _ = board.post("{path}/voters", roll(["a", "b", "c", "d"], "North"))
    in_time = `"received_at":"2027-02-01T00:00:00Z",`
    for voter in ["a", "b", "c"] {
      _ = clerk.post("{path}/envelopes", envelope(voter, voter, more: in_time))
    }

    _ = clerk.post(
      "{path}/in-person-votes",
      envelope("d", "d", more: in_time).replace(`"packet":1,`, ""),
    )
    _ = clerk.post("{path}/voters/a/replacements", `{"packet":2,"reason":"lost"}`)
    _ = clerk.post("{path}/submissions/b/missing-details", `{"detail":"witness"}`)
    _ = clerk.post(
      "{path}/submissions/b/corrections",
      `{"detail":"witness","received_at":"2027-02-01T00:00:00Z"}`,
    )
    _ = clerk.post("{path}/voters/c/challenges", `{"challenger":"Zed","reason":"age"}`)
    _ = board.post("{path}/submissions/d/rulings", ruling("reject"))
    _ = board.post("{path}/close", "")
    _ = board.post("{path}/voters/c/challenges/1/rulings", ruling("dismiss"))
    _ = board.post("{path}/counts", "")
    _ = board.post("{path}/results/chief/certificate", "")
    _ = board.post("{path}/results/council/draw", draw_of(["Ed", "Cy"]))
  }

  _ = hire(admin, "{name}-spare", "clerk").post(
    "/password",
    "\{\"old_password\":\"{name}-spare password\",\"new_password\":\"another password\"}",
  )

  board_only = "POST /elections/:election_id/voters /elections/:election_id/close /elections/:election_id/counts"
    + " /elections/:election_id/results/* /elections/:election_id/submissions/:serial/rulings"
    + " /elections/:election_id/voters/:voter_id/challenges/:number/rulings"

  Customer {
    people: [admin, board, clerk],
    refused: [
      (clerk, board_only),
      (clerk, "PUT /elections/*"),
      (clerk, "/staff/*"),
      (board, "/staff/*"),
    ],
  }
}

test "each route refuses strangers, and staff whose role is too low" {
  set_time_limit(5m)
  access_test.run(with_server, set_up_customer, [:shared("/*")])
}

test "no sequence of requests breaks a rule or causes a panic" (seed: request_search.Seed) {
  set_time_limit(5m)
  request_search.run(with_server, seed, set_up_customer, requests: 3_000)
}

fn add_disabled_account(admin: TestClient, role: Str) {
  account = json.object().put("name", "gone").put("password", "gone password").put("role", role)
  id = admin.post("/staff", account.finish()).text_at("id")
  expect admin.delete("/staff/{id}").status() == 204
}

test "nobody can tell what a sealed ballot says" {
  set_time_limit(5m)
  two_worlds.run(with_server, worlds => {
    office = open_office()
    office.enroll(["ann"])

    // The test insists that someone can tell the worlds apart, and nobody can by the ballot. So
    // they also differ in a disabled account's role, which only the admin sees.
    admin = log_in("admin")
    _ = worlds.secretly_either(
      owner: admin,
      outsiders: [office.board, anonymous()],
      () => {
        add_disabled_account(admin, "clerk")
        office.mail(envelope("a1", "ann", chief: "Ada"))
      },
      () => {
        add_disabled_account(admin, "board")
        office.mail(envelope("a1", "ann", chief: "Ben"))
      },
    )
  })
}

// Ann's envelope has no witness, so it's pending at closing. Bo votes in person.
fn Office.cast_secrets(self, admin: TestClient, role: Str, ann: Str, bo: Str) -> Reply {
  add_disabled_account(admin, role)
  expect @vote_in_person("bo", "bo", bo).text_at("status") == "accepted"
  @mail(envelope("ann", "ann", ann, more: `"missing":["witness"],`))
}

test "nobody can tell two voters' choices through closing, a certificate and a later count" {
  set_time_limit(5m)

  // Until the election is final even its totals differ. After that, Ann and Bo have only swapped.
  is_final = each(false, true)

  // The replies to these are compared as the scene sends them. Trying each again with every id in
  // the scene is more than one test may do.
  sent_in_scene = [
    "POST /elections/:election_id/voters/:voter_id/replacements",
    "POST /elections/:election_id/voters/:voter_id/challenges",
    "POST /elections/:election_id/voters/:voter_id/challenges/:number/rulings",
    "POST /elections/:election_id/submissions/:serial/missing-details",
    "POST /elections/:election_id/submissions/:serial/corrections",
  ]

  two_worlds.run(with_server, except: sent_in_scene, scene: worlds => {
    (office, admin) = (open_office(chief_only()), log_in("admin"))
    office.cast("North", votes_for(ada: 9, ben: 0))
    office.enroll(["ann", "bo"])
    _ = worlds.secretly_either(
      owner: admin,
      outsiders: [office.board],
      () => office.cast_secrets(
        admin,
        "clerk",
        ann: "Ada",
        bo: if is_final { "Ben" } else { "Ada" },
      ),
      () => office.cast_secrets(
        admin,
        "board",
        ann: "Ben",
        bo: if is_final { "Ada" } else { "Ben" },
      ),
    )

    // The board may do all that a clerk may, so it's the only outsider, and makes each kind of
    // change.
    board = Office { board: office.board, clerk: office.board }
    for reply in [
      board.replace("ann"),
      board.challenge("bo"),
      board.rule_on_challenge("bo", 1, "dismiss"),
      office.board.post("/elections/e/submissions/ann/missing-details", `{"detail":"signature"}`),
      board.correct("ann"),
    ] {
      expect reply.status() == 200
    }

    expect board.vote_in_person("again", "bo").text_at("status") == "replaced"
    expect office.close().body == progress(7, 3, 1)
    expect is_refused(office.draw(["Ben"]), "no_tie")
    expect office.certify().json_at("winners") == `["Ada"]`
    expect office.count_again().body == progress(7, 3, 1)
    if is_final {
      office.accept_and_count(["ann"])
      expect office.by_group() == ["North: Ada 10, Ben 1"]
    }
  })
}

test "after the count, nobody can tell which of two voters chose which candidate" {
  is_swapped = each(false, true)
  with_server(() => {
    office = open_office()
    office.cast("North", if is_swapped { ["Ben", "Ada", "Ada"] } else { ["Ada", "Ben", "Ada"] })
    _ = office.close()
    expect office.chief().json_at("by_group.0.tally.votes") == `{"Ada":2,"Ben":1}`
    for path in ["voters", "voters/North-0", "voters/North-0/history", "submissions/North-0"] {
      reply = office.board.get("/elections/e/{path}")
      expect reply.status() == 200 and not reply.contains("Ada") and not reply.contains("Ben")
    }
  })
}

test "a repeated idempotency key can't confirm a guess at a ballot" {
  with_server(() => {
    office = open_office()
    office.enroll(["ann"])
    clerk = office.clerk.with_header("idempotency-key", "k")
    expect clerk.post("/elections/e/envelopes", envelope("a1", "ann", chief: "Ada")).status() == 201
    for guess in ["Ada", "Ben"] {
      expect is_refused(
        clerk.post("/elections/e/envelopes", envelope("a1", "ann", guess)),
        "already_done",
      )
    }
  })
}
