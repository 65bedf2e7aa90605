// Logging envelopes, replacements and votes in person, and accounting for them.
import json
import server/scenarios { day, wait }
import /src/accounting { Accounting, StatusCounts }
import /src/samples { on_paper, usual_setup }
import ./office { Office, is_bad, is_refused, open_office, with_server }

with scenarios

test "envelopes and votes in person are logged and ruled on, and their ballots aren't shown" {
  with_server(() => {
    office = open_office()
    office.enroll(["ann", "bo", "cy"])
    logged = office.log("a1", "ann")
    expect logged.status() == 201 and logged.text_at("status") == "accepted"
    expect not logged.contains("Ada")

    expect office.log("a2", "ann", channel: :in_person).text_at("status") == "accepted"
    expect office.status("a1") == "replaced"
    expect office.log("z1", "zed").text_at("rejected_for") == "not_on_roll"
    expect office.log("b1", "bo", missing: ["signature"]).json_at("needs")
      == `[{"type":"missing_detail","detail":"signature"}]`

    // It's when an envelope came that matters, and not when a clerk got to it.
    wait(day * 2)
    expect office.log("c1", "cy").json_at("needs") == `[{"type":"late"}]`
    expect office.log("c2", "cy", at: "2027-03-02T20:00:00Z").json_at("needs")
      == `[{"type":"copy"}]`
    expect office.rule("c2", "accept").text_at("status") == "accepted"
  })
}

test "a clerk's mistake is refused, and leaves nothing behind" {
  with_server(() => {
    office = open_office()
    office.enroll(["ann", "bo"])
    expect office.log("a1", "ann").status() == 201
    no_name = `{"serial":"b1","voter_id":"bo","packet":1,"ballot":{"chief":[""]}}`
    for (reply, code) in [
      (office.log("a1", "bo"), "already_logged"),
      (office.log("b1", "bo", channel: :absentee(2)), "packet_not_issued"),
      (office.log("b1", "bo", "Cy"), "bad_ballot"),
      (office.clerk.post("/elections/e/envelopes", no_name), "bad_ballot"),
      (office.log("b1", "bo", "mayor: Ada"), "bad_ballot"),
      (office.log("b1", "bo", missing: ["stamp"]), "unknown_detail"),
      (office.log("b1", "bo", at: "2027-03-02T00:00:00Z"), "future_time"),
    ] {
      expect reply.text_at("error") == code
    }

    expect office.clerk.get("/elections/e/voters/bo").int_at("submissions.size") == 0
  })
}

test "a paper election logs envelopes and votes in person only without their ballots" {
  ballot = each("Ada", "Zed", "")
  with_server(() => {
    office = open_office(on_paper())
    expect office.clerk.get("/elections/e").json_at("setup.rules.paper") == "true"
    office.enroll(["ann", "bo"])
    careless = Office { ..office, sends_ballots: true }
    expect is_bad(careless.log("E1", "ann", ballot), "paper_ballot")
    expect is_bad(careless.log("P1", "bo", ballot, :in_person), "paper_ballot")
    expect office.submission("E1").status() == 404 and office.submission("P1").status() == 404

    for logged in [office.log("E1", "ann"), office.log("P1", "bo", channel: :in_person)] {
      expect logged.status() == 201 and logged.text_at("status") == "accepted"
    }
  })
}

test "any other election needs a ballot with each submission" {
  paper: Bool? = each(none, some(false))
  with_server(() => {
    var setup = usual_setup()
    setup.rules.paper = paper
    office = open_office(setup)
    expect office.clerk.get("/elections/e").contains("paper") == (paper is not none)
    office.enroll(["ann"])
    careless = Office { ..office, sends_ballots: false }
    for reply in [careless.log("E1", "ann"), careless.log("P1", "ann", channel: :in_person)] {
      expect reply.status() == 400
      expect reply.body == `{"error":"bad_request","message":"ballot: is needed","field":"ballot"}`
    }

    expect office.log("E1", "ann").status() == 201
  })
}

test "a replacement voids the earlier packet, if the rules say so" {
  with_server(() => {
    var setup = usual_setup()
    setup.rules.replacement = :voids_earlier
    office = open_office(setup)
    office.enroll(["ann"])
    office.enroll(["kid"], is_eligible: false)
    expect office.log("a1", "ann").text_at("status") == "accepted"
    expect office.replace("ann").text_at("submissions.0.status") == "replaced"
    expect is_refused(office.replace("ann"), "wrong_packet")
    expect office.log("a2", "ann", channel: :absentee(2)).text_at("status") == "accepted"

    expect is_refused(office.replace("kid"), "not_eligible")
    expect office.replace("zed").status() == 404
    wait(day * 2)
    expect is_refused(office.replace("ann", 3), "past_deadline")
    expect office.status("a2") == "accepted"
  })
}

test "every envelope is accounted for, and those that need a ruling are listed" {
  with_server(() => {
    office = open_office()
    office.enroll(["ann", "bo", "cy", "di"])
    _ = office.log("a1", "ann")
    _ = office.log("a2", "ann", channel: :in_person)
    _ = office.log("b1", "bo")
    _ = office.replace("bo")
    _ = office.log("b2", "bo", channel: :absentee(2), missing: ["signature"])
    _ = office.log("d1", "di", missing: ["signature"])
    _ = office.log("z1", "zed")

    expected = Accounting {
      eligible_voters: 4,
      pending_voters: 2,
      envelopes: StatusCounts { logged: 5, rejected: 1, replaced: 1, pending: 3 },
      in_person_votes: StatusCounts { logged: 1, accepted: 1 },
    }

    expect office.clerk.get("/elections/e").json_at("accounting") == json.encode(expected)
    expect office.clerk.get("/elections/e/voters").int_at("voters.size") == 5

    first = office.clerk.get("/elections/e/voters?status=pending&limit=1")
    expect first.json_at("voters.0.submissions.0.needs") == `[{"type":"waiting","serial":"b2"}]`
    rest = office.clerk.get("/elections/e/voters?status=pending&from={first.text_at("next")}")
    expect rest.int_at("voters.size") == 1 and rest.text_at("voters.0.id") == "di"
  })
}
