// Certifying a race that isn't tied.
import server/scenarios
import /src/election { Race }
import /src/samples { chief_only, votes_for }
import ./office { is_refused, open_office, past_office, past_setup, progress, with_server }

with scenarios

test "a race isn't certified until no pending or uncounted ballot could change its winner" {
  with_server(() => {
    office = open_office()
    office.cast_group("North", ["Ada", "Ben", "Ada", "Ben", "Ada", "Ben", "Ada"])
    office.enroll(["ann", "bo"])
    _ = office.log("a1", "ann", "Ben", missing: ["signature"])
    _ = office.log("b1", "bo", "Ben", missing: ["signature"])
    expect is_refused(office.certify(), "not_closed")

    _ = office.close()
    expect is_refused(office.certify(), "could_change")
    _ = office.correct("a1", "signature")
    _ = office.rule("b1", "accept")
    expect is_refused(office.certify(), "could_change")
    expect office.race().json_at("race.winners") == "null"

    _ = office.count_again()
    expect office.certify().json_at("winners") == `["Ben"]`
    expect office.race().text_at("race.certificate.by") == "bea"
    expect is_refused(office.certify(), "already_certified")
    expect is_refused(office.certify("council"), "tied")
  })
}

test "a wide lead can be certified while a ballot is pending, which is still counted later" {
  with_server(() => {
    office = open_office()
    office.cast_group("North", List.filled(11, Text("Ada")) + ["Ben"])
    office.enroll(["ann"])
    _ = office.log("a1", "ann", "Ben", missing: ["signature"])
    expect office.close().body == progress(9, 3, 1)
    expect office.certify().json_at("winners") == `["Ada"]`

    _ = office.correct("a1", "signature")
    expect office.count_again().body == progress(13, 0, 0)
    expect office.race().json_at("race.total.votes") == `{"Ada":11,"Ben":2}`
  })
}

test "a race that's certified early shows no totals until the election is final" {
  with_server(() => {
    office = open_office(chief_only())
    office.cast_group("North", votes_for(ada: 18, ben: 2))
    office.cast("ann", "Ben", missing: ["witness"])
    expect office.close().body == progress(17, 3, 1)
    expect office.race().json_at("race.winners") == `["Ada"]`

    certificate = office.certify()
    expect certificate.status() == 201
    office.expect_no_numbers(progress(17, 3, 1))

    _ = office.rule("ann", "accept")
    _ = office.count_again()
    office.expect_final(ada: 18, ben: 3)
    expect office.race().json_at("race.certificate") == certificate.body
  })
}

test "ballots that are held back are outstanding, even in a landslide" {
  (sound, counted) = each((21, 11), (22, 12))
  with_server(() => {
    var setup = past_setup()
    setup.rules.smallest_group = 10
    office = past_office(setup)
    office.cast_group("North", votes_for(ada: sound, ben: 0))
    office.cast("ann", missing: ["witness"])
    expect office.close().body == progress(counted, 10, 1)

    reply = office.certify()
    if sound == 21 {
      expect is_refused(reply, "could_change")
    } else {
      expect reply.status() == 201 and reply.json_at("winners") == `["Ada"]`
    }
  })
}

test "an uncontested race is certified even if there are too few ballots to count" {
  with_server(() => {
    var setup = past_setup()
    setup.races.push(Race { id: "secretary", title: "Secretary", candidates: ["Cy"] })
    office = past_office(setup)
    _ = office.log("E1", "V1", "Ada")
    expect office.close().body == progress(0, 1, 0)

    certificate = office.certify("secretary")
    expect certificate.status() == 201 and certificate.json_at("winners") == `["Cy"]`
    expect office.race("secretary").json_at("race.total") == "null"
    expect is_refused(office.certify(), "could_change")
  })
}
