// The board's rulings on submissions and challenges, and the waivers that they give.
import tasks
import server/scenarios { day, wait }
import /src/samples { chief_only, usual_setup }
import ./office {
  Office, crash_and_restart, is_refused, log_in, open_office, past_office, past_setup, status_in,
  with_server,
}

with scenarios

test "the board can waive a fault, reject an envelope, and change its mind" {
  with_server(() => {
    office = open_office()
    office.enroll(["ann"])
    wait(day * 2)
    expect office.log("a1", "ann", missing: ["signature"]).int_at("needs.size") == 2
    expect office.by(office.clerk).rule("a1", "accept").status() == 403
    expect office.rule("a1", "accept").text_at("status") == "accepted"
    expect is_refused(office.rule("a1", "accept"), "nothing_to_waive")
    expect office.rule("a1", "reject").text_at("rejected_for") == "board_ruling"
    expect office.rule("a1", "accept").text_at("status") == "accepted"
    expect office.clerk.get("/elections/e/voters/ann/history").int_at("size") == 5
  })
}

test "the board can't excuse a late envelope if its rules reject them" {
  with_server(() => {
    var setup = usual_setup()
    setup.rules.late = :reject
    office = open_office(setup)
    office.enroll(["ann"])
    wait(day * 2)
    expect office.log("a1", "ann").text_at("rejected_for") == "late"
    expect is_refused(office.rule("a1", "accept"), "nothing_to_waive")
  })
}

test "what a submission needs is listed in a fixed order" {
  with_server(() => {
    office = past_office()
    _ = office.log("E1", "V1", missing: ["witness"])
    _ = office.log("X1", "V1", missing: ["signature", "witness"], at: "2026-11-04T12:00:00Z")
    _ = (office.challenge("V1", "X1"), office.rule("X1", "reject"))
    corrected = office.correct("X1", "signature")
    expect status_in(corrected)
      == "pending: witness, late, copy, new_ruling, challenge, waiting for E1"
    expect corrected.int_at("needs.4.number") == 1
  })
}

test "of several reasons for a rejection, the weightiest is shown" {
  with_server(() => {
    var setup = past_setup()
    setup.rules.late = :reject
    office = past_office(setup)
    expect status_in(office.log("E1", "V1", at: "2026-11-04T12:00:00Z")) == "rejected: late"
    _ = (office.challenge("V1", "E1"), office.rule_on_challenge("V1", 1, "uphold"))
    expect office.status("E1") == "rejected: challenge_upheld"
    expect status_in(office.rule("E1", "reject")) == "rejected: board_ruling"
    office.enroll(["V1"], is_eligible: false)
    expect office.status("E1") == "rejected: not_eligible"
  })
}

test "a challenge holds a ballot until the board rules on it" {
  with_server(() => {
    office = open_office()
    office.enroll(["ann", "bo"])
    _ = office.log("a1", "ann")
    expect office.challenge("bo", "a1").status() == 404
    expect office.challenge("ann", "a1").json_at("submissions.0.needs")
      == `[{"type":"challenge","number":1}]`
    expect is_refused(office.rule("a1", "accept"), "nothing_to_waive")
    expect office.rule_on_challenge("ann", 2, "dismiss").status() == 404
    expect office.rule_on_challenge("ann", 1, "dismiss").text_at("submissions.0.status")
      == "accepted"

    // A challenge to the voter covers what they send afterward too.
    _ = office.challenge("bo")
    expect office.log("b1", "bo").text_at("status") == "pending"
    expect office.rule_on_challenge("bo", 1, "uphold").text_at("challenges.0.verdict") == "upheld"
    expect office.log("b2", "bo", channel: :in_person).text_at("rejected_for") == "challenge_upheld"
  })
}

// The envelope E1 has no witness, and the board has accepted it.
fn office_with_waiver() -> Office {
  office = open_office(chief_only())
  office.cast("E1", missing: ["witness"])
  expect office.rule("E1", "accept").text_at("status") == "accepted"
  office
}

test "a clerk can't flag a detail that the board waived, but can flag another" {
  with_server(() => {
    office = office_with_waiver()
    history = office.clerk.get("/elections/e/voters/E1/history").body
    expect is_refused(office.flag("E1", "witness"), "waived")

    crash_and_restart()
    expect is_refused(office.flag("E1", "witness"), "waived")
    expect office.status("E1") == "accepted"
    expect office.clerk.get("/elections/e/voters/E1/history").body == history

    flagged = office.flag("E1", "signature")
    expect flagged.status() == 200 and flagged.text_at("status") == "pending"
    expect flagged.json_at("needs") == `[{"type":"missing_detail","detail":"signature"}]`
  })
}

test "a waiver outlasts a rejection, and ends when the board or an admin flags the detail" {
  name = each("bea", "admin")
  with_server(() => {
    office = office_with_waiver()
    for (decision, status) in [("reject", "rejected"), ("accept", "accepted")] {
      expect office.rule("E1", decision).text_at("status") == status
      expect is_refused(office.flag("E1", "witness"), "waived")
    }

    expect office.by(log_in(name)).flag("E1", "witness").text_at("status") == "pending"
    expect office.correct("E1", "witness").text_at("status") == "accepted"
    expect office.flag("E1", "witness").text_at("status") == "pending"
  })
}

test "a waiver covers just one envelope, and after closing any flag is refused as closed" {
  with_server(() => {
    office = office_with_waiver()
    expect office.log("E2", "E1").status() == 201
    expect office.flag("E2", "witness").status() == 200
    expect office.status("E1") == "accepted"

    _ = office.close()
    expect is_refused(office.flag("E1", "witness"), "closed")
    expect is_refused(office.by(office.board).flag("E1", "witness"), "closed")
  })
}

test "a waiver stands when clerks flag the detail as the board rules" {
  with_server(() => {
    office = open_office(chief_only())
    office.cast("E1", missing: ["witness"])
    replies = simulate(only: [], () => tasks.map_index(3, i => {
      if i == 0 { office.rule("E1", "accept") } else { office.flag("E1", "witness") }
    }))

    expect replies.all(reply => reply.status() == 200 or is_refused(reply, "waived"))
    expect office.status("E1") == "accepted"
  })
}
