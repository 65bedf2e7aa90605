// What a count takes, and when its totals are shown.
import server/scenarios
import /src/samples { chief_only, votes_for }
import ./office { crash_and_restart, is_refused, open_office, progress, status_in, with_server }

with scenarios

test "results come only after closing, with small groups combined" {
  with_server(() => {
    office = open_office()
    office.cast_group("North", ["Ada", "Ben", "Ada", "Ada"])
    office.cast_group("South", ["Ben", "Ben", "Ada"])
    office.cast_group("At large", ["Ben"])
    _ = office.log("instead", "N1", "Ben", channel: :in_person)
    _ = office.log("z1", "zed")
    expect status_in(office.rule("z1", "reject")) == "rejected: not_on_roll"
    expect is_refused(office.race(), "not_closed")
    expect is_refused(office.results(), "not_closed")

    _ = office.close()
    results = office.results()
    expect results.json_at("races.0.total") == `{"votes":{"Ada":3,"Ben":5},"blank":0,"overvoted":0}`
    expect results.int_at("races.1.total.blank") == 8

    chief = office.race()
    expect chief.int_at("by_group.size") == 2
    expect chief.json_at("by_group.0.tally.votes") == `{"Ada":2,"Ben":2}`
    expect chief.json_at("by_group.1.groups") == `["South","At large"]`
    expect chief.json_at("by_group.1.tally.votes") == `{"Ada":1,"Ben":3}`
    expect office.race("mayor").status() == 404
  })
}

test "with nothing pending, an election is final as it closes" {
  with_server(() => {
    office = open_office(chief_only())
    office.cast_group("North", votes_for(ada: 2, ben: 1))
    office.cast_group("South", votes_for(ada: 1, ben: 3))
    _ = office.close()
    office.expect_final(ada: 3, ben: 4)

    chief = office.race()
    expect chief.int_at("by_group.size") == 2
    expect chief.json_at("by_group.0.groups") == `["North"]`
    expect chief.json_at("by_group.0.tally.votes") == `{"Ada":2,"Ben":1}`
    expect chief.json_at("by_group.1.groups") == `["South"]`
    expect chief.json_at("by_group.1.tally.votes") == `{"Ada":1,"Ben":3}`
  })
}

test "a ballot that's accepted after closing is never counted alone" {
  with_server(() => {
    office = open_office()
    office.cast_group("North", ["Ada", "Ben", "Ada", "Ben", "Ada", "Ben", "Ada"])
    office.enroll(["ann", "bo"])
    _ = office.log("a1", "ann", missing: ["signature"])
    _ = office.log("b1", "bo")
    _ = office.challenge("bo")
    expect office.close().body == progress(4, 3, 2)

    expect office.correct("a1", "signature").text_at("status") == "accepted"
    expect office.count_again().body == progress(4, 4, 1)

    expect office.rule_on_challenge("bo", 1, "uphold").status() == 200
    expect is_refused(office.rule_on_challenge("bo", 1, "dismiss"), "closed")
    expect office.count_again().body == progress(8, 0, 0)
  })
}

test "totals wait for a late ballot, so there are no earlier ones to subtract" {
  with_server(() => {
    office = open_office(chief_only())
    office.cast_group("North", votes_for(ada: 7, ben: 2))
    office.cast("ann", missing: ["witness"])
    _ = office.close()
    office.expect_no_numbers(progress(6, 3, 1))

    crash_and_restart()
    office.expect_no_numbers(progress(6, 3, 1))

    _ = office.rule("ann", "accept")
    office.expect_no_numbers(progress(6, 4, 0))

    _ = office.count_again()
    office.expect_final(ada: 8, ben: 2)
    expect office.race().json_at("race.winners") == `["Ada"]`

    final = office.race().body
    expect office.log("another", "ann", "Ben").text_at("status") == "rejected"
    expect office.race().body == final
    expect office.count_again().status() == 200
    expect office.race().body == final
  })
}

test "totals wait for the ballots held back, even if the late one is rejected" {
  with_server(() => {
    office = open_office(chief_only())
    office.cast_group("North", votes_for(ada: 7, ben: 2))
    office.cast("ann", missing: ["witness"])
    _ = office.close()
    _ = office.rule("ann", "reject")
    office.expect_no_numbers(progress(6, 3, 0))

    _ = office.count_again()
    office.expect_final(ada: 7, ben: 2)
  })
}

test "a later count shows no totals while a ballot is still pending" {
  with_server(() => {
    office = open_office(chief_only())
    office.cast_group("North", votes_for(ada: 7, ben: 2))
    for id in ["ann", "bo", "cy", "di"] { office.cast(id, missing: ["witness"]) }
    _ = office.close()
    for id in ["ann", "bo", "cy"] { _ = office.rule(id, "accept") }
    _ = office.count_again()
    office.expect_no_numbers(progress(9, 3, 1))
  })
}

test "an election with too few ballots for secrecy shows no votes" {
  with_server(() => {
    office = open_office()
    office.cast_group("North", ["Ada", "Ada"])
    expect office.close().body == progress(0, 2, 0)
    office.expect_no_numbers(progress(0, 2, 0))
  })
}

test "an election with too few ballots is never final, and can't be certified" {
  with_server(() => {
    office = open_office(chief_only())
    office.cast_group("North", votes_for(ada: 1, ben: 1))
    _ = office.close()
    office.expect_no_numbers(progress(0, 2, 0))
    expect is_refused(office.certify(), "could_change")

    _ = office.count_again()
    office.expect_no_numbers(progress(0, 2, 0))
  })
}

test "an election with no ballots is final once nothing is pending" {
  with_server(() => {
    office = open_office(chief_only())
    office.cast("ann", missing: ["witness"])
    _ = office.close()
    office.expect_no_numbers(progress(0, 0, 1))

    _ = office.rule("ann", "reject")
    office.expect_final(ada: 0, ben: 0)
    expect office.by_group().is_empty()
  })
}
