// What the scenes in this folder share: an election's staff, with one helper for each thing that
// they do. A scene runs the real server on a simulated network, disk and clock.
import json { Json }
import server/scenarios { Reply, TestClient, anonymous, as_user, day, kill, start, wait }
import /src/accounting { Progress }
import /src/ballot { Choices }
import /src/election { Setup }
import /src/main
import /src/samples { chief_only, in_november, marks, on_paper, usual_setup }
import /src/voter_file { Channel }

pub fn with_server(scene: fn()) {
  scenarios.run(main.main, settings: ["ADMIN_NAME=admin", "ADMIN_PASSWORD=admin password"], scene)
}

pub fn crash_and_restart() {
  kill()
  start([])
}

pub fn log_in(name: Str) -> TestClient {
  as_user(name)
    .with_login(anonymous().post("/login", "name={name}&password={name}+password", :form))
}

// Returns the new account's id.
pub fn add_account(admin: TestClient, name: Str, role: Str) -> Text {
  account = json.object().put("name", name).put("password", "{name} password").put("role", role)
  added = admin.post("/staff", account.finish())
  expect added.status() == 201
  added.text_at("id")
}

pub fn hire(admin: TestClient, name: Str, role: Str) -> TestClient {
  _ = add_account(admin, name, role)
  log_in(name)
}

pub fn is_refused(reply: Reply, code: Str) -> Bool {
  reply.status() == 409 and reply.text_at("error") == code
}

pub fn is_bad(reply: Reply, code: Str) -> Bool {
  reply.status() == 400 and reply.text_at("error") == code
}

pub data Office {
  board: TestClient,
  clerk: TestClient,
  path: Text = "/elections/e",
  sends_ballots: Bool = true,
  // The dates that a clerk gives unless a scene has its own. With none, it came just now.
  submitted_at: Text? = none,
  corrected_at: Text? = none,
}

pub fn open_office(setup: Setup = usual_setup()) -> Office {
  admin = log_in("admin")
  staff = Office { board: hire(admin, "bea", "board"), clerk: hire(admin, "cal", "clerk") }
  staff.set_up("e", setup)
}

// The same staff, in a new election.
pub fn Office.set_up(self, election_id: Str, setup: Setup) -> Office {
  path: Text = "/elections/{election_id}"
  expect @board.put(path, json.encode(setup)).status() == 201
  Office { ..self, path, sends_ballots: not setup.rules.is_paper() }
}

// The same election, with one account sending every request.
pub fn Office.by(self, staff: TestClient) -> Office {
  Office { ..self, board: staff, clerk: staff }
}

// The same staff, giving dates that are in time for November's deadlines.
pub fn Office.backdating(self) -> Office {
  Office { ..self, submitted_at: "2026-11-01T12:00:00Z", corrected_at: "2026-11-05T12:00:00Z" }
}

// An election for chief whose deadlines have passed.
pub fn past_setup(is_paper: Bool = false) -> Setup {
  var setup = in_november(Setup { ..chief_only(), groups: ["North"] })
  setup.rules.paper = is_paper
  setup
}

// V1 to V4 are eligible.
pub fn past_office(setup: Setup = past_setup()) -> Office {
  office = open_office(setup).backdating()
  office.enroll(numbered("V", 4))
  office
}

// Such as N1 to N5, or E01 to E52.
pub fn numbered(prefix: Str, last: Size) -> List<Text> {
  List.filled_by(last, at => "{prefix}{(at + 1).zero_pad("{last}".size)}")
}

data VoterBody { id: Text, name: Text, group: Text, is_eligible: Bool }
data RollBody is Json { voters: List<VoterBody> }

pub fn roll(ids: [Text], group: Str, is_eligible: Bool = true) -> Text {
  json.encode(RollBody {
    voters: ids.map(id => VoterBody { id, name: "Voter {id}", group, is_eligible }),
  })
}

pub fn Office.enroll(self, ids: [Text], group: Str = "North", is_eligible: Bool = true) {
  expect @board.post("{@path}/voters", roll(ids, group, is_eligible)).status() == 204
}

data SubmissionBody is Json {
  serial: Text,
  voter_id: Text,
  packet: Int?,
  received_at: Text?,
  missing: List<Text>?,
  ballot: Choices?,
}

// Logs an envelope or a vote in person. `samples.marks` says how a ballot is written.
pub fn Office.log(
  self,
  serial: Str,
  voter_id: Str,
  ballot: Str = "Ada",
  channel: Channel = :absentee(1),
  missing: List<Text> = [],
  at: Text? = none,
) -> Reply {
  new = SubmissionBody {
    serial,
    voter_id,
    packet: if channel is :absentee(packet) { packet } else { none },
    received_at: at else @submitted_at,
    missing: if missing.is_empty() { none } else { missing },
    ballot: if @sends_ballots { marks(ballot) } else { none },
  }

  route = if channel is :in_person { "in-person-votes" } else { "envelopes" }
  reply = @clerk.post("{@path}/{route}", json.encode(new))
  if reply.end is :status(status) and status < 400 { expect status == 201 }
  reply
}

// Enrolls a voter, and logs their envelope with their id as its serial.
pub fn Office.cast(
  self,
  id: Text,
  ballot: Str = "Ada",
  group: Str = "North",
  missing: List<Text> = [],
) {
  @enroll([id], group)
  expect @log(id, id, ballot, missing: missing).text_at("status")
    == if missing.is_empty() { "accepted" } else { "pending" }
}

// The ids are numbered after the group's initial, so North's are N1, N2 and so on.
pub fn Office.cast_group(self, group: Str, ballots: [Text]) {
  for at, id in numbered(group[..1], ballots.size) { @cast(id, ballots[at], group) }
}

pub fn Office.submission(self, serial: Str) -> Reply { @clerk.get("{@path}/submissions/{serial}") }

pub fn Office.status(self, serial: Str) -> Text { status_in(@submission(serial)) }

// A submission's status, with what it needs or was rejected for, as in "pending: witness, late".
pub fn status_in(submission: Reply) -> Text {
  status = submission.text_at("status")
  if status == "rejected" { return "rejected: {submission.text_at("rejected_for")}" }

  needs = List.filled_by(submission.int_at("needs.size"), at => {
    match submission.text_at("needs.{at}.type")[..] {
      "missing_detail" => submission.text_at("needs.{at}.detail")
      "waiting" => "waiting for {submission.text_at("needs.{at}.serial")}"
      else => submission.text_at("needs.{at}.type")
    }
  })

  if needs.is_empty() { status } else { "{status}: {needs.join(", ")}" }
}

pub fn Office.pending_voters(self) -> List<Text> {
  page = @clerk.get("{@path}/voters?status=pending")
  List.filled_by(page.int_at("voters.size"), at => page.text_at("voters.{at}.id"))
}

pub fn Office.replace(self, voter_id: Str, packet: Int = 2) -> Reply {
  body = json.object().put("packet", packet).put("reason", "spoiled").finish()
  @clerk.post("{@path}/voters/{voter_id}/replacements", body)
}

pub fn Office.flag(self, serial: Str, detail: Str) -> Reply {
  body = json.object().put("detail", detail).finish()
  @clerk.post("{@path}/submissions/{serial}/missing-details", body)
}

data CorrectionBody is Json { detail: Text, received_at: Text? }

pub fn Office.correct(self, serial: Str, detail: Str, at: Text? = none) -> Reply {
  body = json.encode(CorrectionBody { detail, received_at: at else @corrected_at })
  @clerk.post("{@path}/submissions/{serial}/corrections", body)
}

fn ruling(decision: Str) -> Text {
  json.object().put("decision", decision).put("reason", "by a vote of the board").finish()
}

pub fn Office.rule(self, serial: Str, decision: Str) -> Reply {
  @board.post("{@path}/submissions/{serial}/rulings", ruling(decision))
}

pub fn Office.challenge(self, voter_id: Str, serial: Str? = none) -> Reply {
  var body = json.object().put("challenger", "Zed").put("reason", "I have my doubts")
  if serial is some(challenged) { body = body.put("serial", challenged) }
  @clerk.post("{@path}/voters/{voter_id}/challenges", body.finish())
}

pub fn Office.rule_on_challenge(self, voter_id: Str, number: Int, decision: Str) -> Reply {
  @board.post("{@path}/voters/{voter_id}/challenges/{number}/rulings", ruling(decision))
}

// Unless a scene says otherwise, this first waits until the usual deadlines have passed.
pub fn Office.close(self, after: Duration? = day * 3) -> Reply {
  if after is some(time) { wait(time) }
  @board.post("{@path}/close", "")
}

pub fn Office.count_again(self) -> Reply { @board.post("{@path}/counts", "") }

pub fn progress(counted: Size, uncounted: Size, pending_voters: Size) -> Text {
  json.encode(Progress { counted, uncounted, pending_voters })
}

pub fn Office.accept_and_count(self, serials: [Text]) {
  for serial in serials { expect status_in(@rule(serial, "accept")) == "accepted" }
  expect @count_again().status() == 200
}

pub fn Office.results(self) -> Reply { @clerk.get("{@path}/results") }

pub fn Office.race(self, race_id: Str = "chief") -> Reply {
  @clerk.get("{@path}/results/{race_id}")
}

pub fn Office.expect_no_numbers(self, expected_progress: Str) {
  (all, chief) = (@results(), @race())
  expect all.json_at("progress") == expected_progress and all.json_at("races.0.total") == "null"
  expect chief.json_at("progress") == expected_progress and chief.json_at("race.total") == "null"
  expect chief.json_at("by_group") == "null"
  expect all.json_at("races.0.tie") == "null" and chief.json_at("race.tie") == "null"
}

pub fn Office.expect_final(self, ada: Size, ben: Size) {
  (all, chief) = (@results(), @race())
  total = "\{\"votes\":\{\"Ada\":{ada},\"Ben\":{ben}},\"blank\":0,\"overvoted\":0}"
  expect all.json_at("races.0.total") == total and chief.json_at("race.total") == total
  expect chief.json_at("progress") == progress(ada + ben, 0, 0)
}

// Each entry of `by_group` as its groups and its votes, such as "South+East: Ada 3, Ben 4".
pub fn Office.by_group(self) -> List<Text> {
  chief = @race()
  expect chief.json_at("by_group") != "null"
  List.filled_by(chief.int_at("by_group.size"), at => {
    entry = "by_group.{at}"
    groups =
      List.filled_by(chief.int_at("{entry}.groups.size"), n => chief.text_at("{entry}.groups.{n}"))
    (ada, ben) = (chief.int_at("{entry}.tally.votes.Ada"), chief.int_at("{entry}.tally.votes.Ben"))
    expect chief.int_at("{entry}.ballots") == ada + ben
    "{groups.join("+")}: Ada {ada}, Ben {ben}"
  })
}

pub fn Office.certify(self, race_id: Str = "chief") -> Reply {
  @board.post("{@path}/results/{race_id}/certificate", "")
}

// Ballots for `cast_group` on paper, where no choices are sent.
pub fn unopened(ballots: Size) -> List<Text> { List.filled(ballots, Text("")) }

pub fn Office.lot(self, number: Int) -> Reply { @clerk.get("{@path}/lots/{number}") }

// Each lot's serials.
pub fn Office.lots(self) -> List<List<Text>> {
  page = @clerk.get("{@path}/lots")
  List.filled_by(page.int_at("lots.size"), at => {
    expect page.int_at("lots.{at}.number") == at + 1
    expect page.json_at("lots.{at}") == @lot(at + 1).body
    json.decode<List<Text>>(page.json_at("lots.{at}.serials"))
  })
}

// A lot's status, its readers and its disagreements, as in "agreed [one two] 0".
pub fn stage_in(lot: Reply) -> Text {
  expect lot.status() == 200
  readers = json.decode<List<Text>>(lot.json_at("read_by"))
  "{lot.text_at("status")} [{readers.join(" ")}] {lot.int_at("disagreements")}"
}

data ReadingBody is Json { ballots: List<Choices> }

pub fn Office.read(self, number: Int, ballots: [Text]) -> Reply {
  body = json.encode(ReadingBody { ballots: ballots.map(ballot => marks(ballot)) })
  @clerk.post("{@path}/lots/{number}/readings", body)
}

// The clerk and the board both read the lot as these ballots.
pub fn Office.agree(self, number: Int, ballots: [Text]) {
  expect @read(number, ballots).text_at("status") == "read_once"
  expect @by(@board).read(number, ballots).text_at("status") == "agreed"
}

// Lot 1 is North's N1 to N4, and lot 2 is South's P1, S1 and S2.
pub fn office_with_two_lots(setup: Setup = on_paper()) -> Office {
  office = open_office(setup)
  office.cast_group("North", unopened(5))
  office.cast_group("South", unopened(3))
  expect office.rule("N5", "reject").status() == 200
  expect office.log("P1", "S3", channel: :in_person).status() == 201
  expect office.lots().is_empty() and office.lot(1).status() == 404
  expect office.close().body == progress(0, 7, 0)
  office
}

pub fn Office.draw(self, names: List<Text>, race_id: Str = "chief") -> Reply {
  body = json.object().put("drawn", names).put("reason", "Drawn from a basket.").finish()
  @board.post("{@path}/results/{race_id}/draw", body)
}
