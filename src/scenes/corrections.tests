// Supplying a missing detail, and what that does to the board's rejection.
import tasks
import server/scenarios { day, wait }
import ./office {
  crash_and_restart, is_bad, is_refused, open_office, past_office, past_setup, progress, status_in,
  with_server,
}

with scenarios

test "an envelope is pending until each missing detail is corrected in time" {
  with_server(() => {
    office = open_office()
    office.enroll(["ann"])
    _ = office.log("a1", "ann", missing: ["signature"])
    flagged = office.flag("a1", "witness")
    expect flagged.int_at("needs.size") == 2
    expect office.correct("a1", "signature").text_at("status") == "pending"
    expect is_refused(office.correct("a1", "signature"), "not_missing")

    wait(day * 6)
    expect is_refused(office.correct("a1", "witness"), "past_deadline")
    expect office.correct("a1", "witness", at: "2027-03-06T20:00:00Z").text_at("status")
      == "accepted"
  })
}

test "a correction can't be dated before its envelope came" {
  is_paper = each(false, true)
  with_server(() => {
    office = past_office(past_setup(is_paper))
    for n in 1..=3 {
      expect office.log("E{n}", "V{n}", missing: ["witness"]).status() == 201
    }

    history = office.clerk.get("/elections/e/voters/V1/history").body
    expect is_bad(
      office.correct("E1", "witness", at: "2026-11-01T11:59:59.999Z"),
      "before_envelope",
    )
    expect office.status("E1") == "pending: witness"
    expect office.clerk.get("/elections/e/voters/V1/history").body == history
    expect status_in(office.correct("E1", "witness", at: "2026-11-01T12:00:00Z")) == "accepted"

    long_ago: Text = "2001-01-01T00:00:00Z"
    _ = office.rule("E3", "reject")
    expect is_bad(office.correct("E3", "witness", at: long_ago), "before_envelope")
    expect office.status("E3") == "rejected: board_ruling"

    _ = office.close()
    expect is_bad(office.correct("E2", "witness", at: long_ago), "before_envelope")
    expect office.status("E2") == "pending: witness"
  })
}

test "a correction gets any other refusal before the one for its envelope's date" {
  with_server(() => {
    office = past_office()
    long_ago: Text = "2001-01-01T00:00:00Z"
    expect office.log("E1", "V1").status() == 201
    expect office.log("E2", "V2", missing: ["witness"], at: "2026-11-12T12:00:00Z").status() == 201
    expect is_refused(office.correct("E1", "witness", at: long_ago), "not_missing")
    expect is_refused(office.correct("E2", "witness", at: "2026-11-11T12:00:00Z"), "past_deadline")
    expect is_bad(office.correct("E2", "witness"), "before_envelope")

    _ = office.close()
    expect is_refused(office.correct("E1", "witness", at: long_ago), "closed")
  })
}

test "a correction in time sets a rejection aside, until the board rules again" {
  is_paper = each(false, true)
  with_server(() => {
    office = past_office(past_setup(is_paper))
    for n in 1..=3 {
      expect office.log("E{n}", "V{n}", missing: ["signature"]).status() == 201
      expect status_in(office.rule("E{n}", "reject")) == "rejected: board_ruling"
      corrected = office.correct("E{n}", "signature")
      expect corrected.status() == 200 and corrected.json_at("needs") == `[{"type":"new_ruling"}]`
    }

    crash_and_restart()
    expect office.pending_voters() == ["V1", "V2", "V3"]
    expect status_in(office.rule("E1", "accept")) == "accepted"
    expect status_in(office.rule("E2", "reject")) == "rejected: board_ruling"
    expect office.close().body == progress(0, 1, 1)
    expect status_in(office.rule("E3", "accept")) == "accepted"
  })
}

test "a correction also sets aside the rejection of a vote in person" {
  with_server(() => {
    office = past_office()
    _ = office.log("P1", "V1", channel: :in_person)
    _ = office.flag("P1", "witness")
    expect status_in(office.rule("P1", "reject")) == "rejected: board_ruling"
    corrected = office.correct("P1", "witness")
    expect corrected.status() == 200 and status_in(corrected) == "pending: new_ruling"
    expect status_in(office.rule("P1", "accept")) == "accepted"
  })
}

test "only a correction that's taken sets a rejection aside, and none is after closing" {
  is_paper = each(false, true)
  with_server(() => {
    office = past_office(past_setup(is_paper))
    expect office.log("E1", "V1", missing: ["signature", "witness"]).status() == 201
    _ = office.rule("E1", "reject")
    expect is_refused(
      office.correct("E1", "signature", at: "2026-11-11T12:00:00Z"),
      "past_deadline",
    )
    expect office.status("E1") == "rejected: board_ruling"
    expect status_in(office.correct("E1", "signature")) == "pending: witness, new_ruling"
    expect status_in(office.correct("E1", "witness")) == "pending: new_ruling"

    expect office.log("E2", "V2", missing: ["signature"]).status() == 201
    _ = office.rule("E2", "reject")
    _ = office.close()
    expect is_refused(office.correct("E2", "signature"), "closed")
    expect office.status("E2") == "rejected: board_ruling"
    expect status_in(office.rule("E1", "reject")) == "rejected: board_ruling"
  })
}

test "an envelope whose rejection is set aside is otherwise judged as any other" {
  with_server(() => {
    office = past_office()
    for n in 1..=2 {
      expect office.log("E{n}", "V{n}", missing: ["signature"]).status() == 201
      _ = office.rule("E{n}", "reject")
    }

    _ = office.challenge("V1", "E1")
    _ = office.rule_on_challenge("V1", 1, "uphold")
    expect status_in(office.correct("E1", "signature")) == "rejected: challenge_upheld"
    _ = office.rule_on_challenge("V1", 1, "dismiss")
    expect office.status("E1") == "pending: new_ruling"

    expect office.log("P2", "V2", channel: :in_person).status() == 201
    expect status_in(office.correct("E2", "signature")) == "replaced"
    _ = office.rule("P2", "reject")
    expect office.status("E2") == "pending: new_ruling"
  })
}

test "lateness that the board excused stays excused when its rejection is set aside" {
  with_server(() => {
    office = past_office()
    _ = office.log("E1", "V1", at: "2026-11-04T12:00:00Z")
    expect status_in(office.rule("E1", "accept")) == "accepted"
    _ = (office.flag("E1", "witness"), office.rule("E1", "reject"))
    expect status_in(office.correct("E1", "witness")) == "pending: new_ruling"
  })
}

test "when a clerk corrects an envelope as the board rejects it, the later of the two prevails" {
  with_server(() => {
    office = past_office()
    expect office.log("E1", "V1", missing: ["signature"]).status() == 201
    replies = simulate(only: [], () => tasks.map_index(2, i => {
      if i == 0 { office.correct("E1", "signature") } else { office.rule("E1", "reject") }
    }))

    expect replies.all(reply => reply.status() == 200)
    last = office.clerk.get("/elections/e/voters/V1/history").text_at("3.action.type")
    expect office.status("E1")
      == if last == "correction" { "pending: new_ruling" } else { "rejected: board_ruling" }
  })
}
