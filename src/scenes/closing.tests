// When an election may close, and what closing settles.
import tasks
import server/scenarios { day, wait }
import /src/samples { march, usual_setup }
import ./office {
  is_refused, numbered, open_office, past_office, past_setup, progress, roll, status_in,
  with_server,
}

with scenarios

test "closing waits for both deadlines, counts the accepted ballots and settles them" {
  with_server(() => {
    office = open_office()
    office.cast_group("North", ["Ada", "Ben", "Ada"])
    office.enroll(["ann"])
    wait(day * 2)
    expect is_refused(office.close(after: none), "still_voting")
    expect is_refused(office.count_again(), "not_closed")
    expect office.close().body == progress(3, 0, 0)

    for reply in [
      office.close(),
      office.rule("N1", "reject"),
      office.challenge("N1"),
      office.replace("N1"),
      office.flag("N1", "witness"),
      office.board.post("/elections/e/voters", roll(["bo"], "North")),
    ] {
      expect is_refused(reply, "closed")
    }

    expect office.log("a1", "ann", at: "2027-03-01T12:00:00Z").text_at("rejected_for")
      == "after_closing"
    expect office.log("again", "N1", channel: :in_person).text_at("rejected_for") == "after_closing"
    expect office.count_again().body == progress(3, 0, 0)
  })
}

test "closing waits for the envelopes too, if they're due after the polls close" {
  with_server(() => {
    var setup = usual_setup()
    setup.rules.envelopes_due = march(5)
    office = open_office(setup)
    expect is_refused(office.close(), "still_voting")
    expect office.close().body == progress(0, 0, 0)
  })
}

test "closing waits until a mistyped id's envelope is rejected, or the id is enrolled" {
  (is_paper, remedy) = (each(false, true), each("reject", "eligible", "not eligible"))
  with_server(() => {
    office = past_office(past_setup(is_paper))
    expect status_in(office.log("E4", "v4")) == "rejected: not_on_roll"
    refusal = office.close()
    expect is_refused(refusal, "not_on_roll")
    expect refusal.text_at("message").ends_with(" 1 is left: E4")
    expect office.clerk.get("/elections/e").json_at("is_closed") == "false"

    if remedy == "reject" {
      expect status_in(office.rule("E4", "reject")) == "rejected: not_on_roll"
      expect status_in(office.log("E4b", "V4")) == "accepted"
    } else {
      office.enroll(["v4"], is_eligible: remedy == "eligible")
    }

    expect office.close().status() == 200
    expect status_in(office.log("Z1", "zed")) == "rejected: after_closing"
    expect is_refused(office.close(), "closed") and office.count_again().status() == 200
  })
}

test "only a rejection that stands lets an election close over an unknown id" {
  with_server(() => {
    office = past_office()
    serials = numbered("Z", 4)
    for serial in serials[..3] {
      expect office.log(serial, "zed", missing: ["signature"]).status() == 201
    }

    expect office.log("Z4", "zoe", channel: :in_person).status() == 201
    for serial in serials[..3] { _ = office.rule(serial, "reject") }
    _ = (office.rule("Z2", "accept"), office.correct("Z3", "signature"))
    _ = (office.challenge("zoe"), office.rule_on_challenge("zoe", 1, "uphold"))
    expect office.close().text_at("message").ends_with(" 3 are left: Z2, Z3, Z4")

    for serial in serials[1..] { _ = office.rule(serial, "reject") }
    expect office.close().status() == 200
  })
}

test "a refusal to close names up to 20 serials, and only of its own election" {
  size = each(20, 21)
  with_server(() => {
    (office, serials) = (open_office(), numbered("Z".repeat(38), size))
    for serial in serials { _ = office.log(serial, "zed") }
    expect is_refused(office.close(after: none), "still_voting")

    left = if size == 20 { "20 are left" } else { "21 are left, including" }
    expect office.close().text_at("message").ends_with(" {left}: {serials[..20].join(", ")}")
    expect not scenarios.server_log(0).any(line => line.contains(serials[0]))

    expect office.set_up("f", usual_setup()).close(after: none).status() == 200
  })
}

test "when a clerk mistypes an id as the board closes, closing waits or the envelope is too late" {
  with_server(() => {
    office = past_office()
    replies = simulate(only: [], () => tasks.map_index(2, i => {
      if i == 0 {
        status_in(office.log("E4", "v4"))
      } else {
        "{office.close(after: none).status()}"
      }
    }))

    expect replies == ["rejected: not_on_roll", "409"]
      or replies == ["rejected: after_closing", "200"]
  })
}

test "when clerks log one voter's ballots as the board closes, just one is counted" {
  with_server(() => {
    office = open_office()
    office.cast_group("North", ["Ada", "Ben", "Ada"])
    office.enroll(["ann"])
    _ = office.log("a0", "ann", "Ada")
    _ = office.replace("ann")
    wait(day * 3)

    earlier: Text = "2027-03-01T00:00:00Z"
    statuses = simulate(only: [], () => tasks.map_index(4, i => match i {
      0 | 1 => office.close(after: none).status()
      else => office.log("a1", "ann", "Ben", channel: :absentee(2), at: earlier).status()
    }))

    expect statuses.sorted() == [200, 201, 409, 409]
    expect office.race().json_at("progress") == progress(4, 0, 0)
    votes = office.race().json_at("race.total.votes")
    if office.status("a1") == "accepted" {
      expect office.status("a0") == "replaced" and votes == `{"Ada":2,"Ben":2}`
    } else {
      expect office.status("a0") == "accepted" and votes == `{"Ada":3,"Ben":1}`
    }
  })
}

test "whatever fails, an envelope that was acknowledged is kept, and each ballot is counted once" {
  set_time_limit(5m)
  with_server(() => {
    office = open_office()
    office.cast_group("North", ["Ada", "Ben", "Ada"])
    office.enroll(["ann"])
    wait(day * 3)

    (logged, closed) = simulate(() => {
      (office.log("a1", "ann", at: "2027-03-02T00:00:00Z"), office.close(after: none))
    })

    is_on_file = office.submission("a1").status() == 200
    if logged.end is :status(201) { expect is_on_file }
    again = office.close(after: none)
    if closed.end is :status(200) { expect is_refused(again, "closed") }

    expected = if is_on_file { `{"Ada":3,"Ben":1}` } else { `{"Ada":2,"Ben":1}` }
    expect office.race().json_at("race.total.votes") == expected
  })
}
