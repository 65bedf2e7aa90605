// A packet or a vote in person that's logged a second time.
import tasks
import server/scenarios
import /src/samples { votes_for }
import ./office {
  crash_and_restart, is_refused, numbered, past_office, past_setup, progress, status_in,
  with_server,
}

with scenarios

test "a packet that's logged again after an upheld challenge waits for the board" {
  is_paper = each(false, true)
  with_server(() => {
    office = past_office(past_setup(is_paper))
    expect office.log("E1", "V1").status() == 201
    _ = office.challenge("V1", "E1")
    _ = office.rule_on_challenge("V1", 1, "uphold")
    expect status_in(office.log("e1", "V1")) == "pending: copy"

    for _ in 0..2 {
      expect office.submission("e1").json_at("needs") == `[{"type":"copy"}]`
      expect office.pending_voters() == ["V1"]
      crash_and_restart()
    }

    expect status_in(office.rule("e1", "accept")) == "accepted"
    expect office.status("E1") == "rejected: challenge_upheld"
    expect is_refused(office.rule("e1", "accept"), "nothing_to_waive")

    expect status_in(office.log("P1", "V2", channel: :in_person)) == "accepted"
    _ = office.rule("P1", "reject")
    expect status_in(office.log("P2", "V2", channel: :in_person)) == "pending: copy"
  })
}

test "a backdated copy replaces the real envelope only if the board accepts it" {
  (is_paper, is_accepted) = (each(false, true), each(false, true))
  with_server(() => {
    office = past_office(past_setup(is_paper))
    for at, chief in votes_for(ada: 3, ben: 1) {
      expect office.log("E{at + 1}", "V{at + 1}", chief).status() == 201
    }

    expect status_in(office.log("X1", "V1", "Ben", at: "2001-01-01T00:00:00Z")) == "pending: copy"
    expect office.status("E1") == "pending: waiting for X1"

    expect office.close().body == progress(0, 3, 1)
    expect office.rule("X1", if is_accepted { "accept" } else { "reject" }).status() == 200
    _ = office.count_again()
    expect office.status("E1") == if is_accepted { "replaced" } else { "accepted" }

    (ada, ben) = if is_accepted { (2, 2) } else { (3, 1) }
    if is_paper {
      expect office.lots()
        == [if is_accepted { ["E2", "E3", "E4", "X1"] } else { ["E1", "E2", "E3", "E4"] }]
      office.agree(1, votes_for(ada, ben))
      _ = office.count_again()
    }

    office.expect_final(ada, ben)
  })
}

test "a later copy needs a ruling only once the first is rejected, and a first vote in person is none" {
  is_paper = each(false, true)
  with_server(() => {
    office = past_office(past_setup(is_paper))
    expect status_in(office.log("E1", "V1")) == "accepted"
    expect status_in(office.log("X1", "V1", at: "2026-11-02T12:00:00Z")) == "replaced"
    expect office.pending_voters().is_empty()
    _ = office.rule("E1", "reject")
    expect office.status("X1") == "pending: copy"

    expect office.log("E2", "V2").status() == 201
    expect status_in(office.log("P2", "V2", channel: :in_person)) == "accepted"
    expect office.status("E2") == "replaced"
  })
}

test "a copy that the board accepted counts whenever the first is rejected, with no further ruling" {
  with_server(() => {
    office = past_office()
    _ = office.log("E1", "V1")
    _ = office.log("X1", "V1", at: "2026-11-02T12:00:00Z")
    _ = office.rule("E1", "reject")
    expect status_in(office.rule("X1", "accept")) == "accepted"
    expect status_in(office.rule("E1", "accept")) == "accepted"
      and office.status("X1") == "replaced"
    _ = office.rule("E1", "reject")
    expect office.status("X1") == "accepted"
  })
}

test "after closing, an envelope that only waits for a copy can't be ruled on" {
  with_server(() => {
    office = past_office()
    _ = office.log("E1", "V1")
    _ = office.log("X1", "V1", at: "2001-01-01T00:00:00Z")
    expect office.close().status() == 200
    for decision in ["accept", "reject"] {
      expect is_refused(office.rule("E1", decision), "closed")
    }

    expect office.status("E1") == "pending: waiting for X1"
  })
}

test "when clerks log one packet at once, all but one are copies" {
  with_server(() => {
    (office, serials) = (past_office(), numbered("E", 3))
    logged =
      simulate(only: [], () => tasks.map_index(3, i => status_in(office.log(serials[i], "V1"))))
    expect logged.sorted() == ["accepted", "replaced", "replaced"]

    first = logged.find("accepted") else panic("one was")
    _ = office.rule(serials[first], "reject")
    expect serials.count(serial => office.status(serial).starts_with("pending: copy")) == 2
  })
}
