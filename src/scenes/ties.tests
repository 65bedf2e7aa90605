// Ties, and the draws that settle them.
import tasks
import server/scenarios
import /src/election { Name, Race, Setup }
import /src/samples { chief_only, on_paper, usual_setup, votes_for }
import ./office {
  Office, crash_and_restart, is_bad, is_refused, open_office, progress, unopened, with_server,
}

with scenarios

fn one_race(id: Text, seats: Int, candidates: List<Name>) -> Setup {
  Setup {
    ..usual_setup(),
    groups: ["North"],
    races: [Race { id, title: "A race", seats, candidates }],
  }
}

// Closes an election of one race. Each ballot is the names that it marks, such as "Ada Ben".
fn closed_with(setup: Setup, ballots: [Text]) -> Office {
  office = open_office(setup)
  office.cast_group("North", ballots.map(names => "{setup.races[0].id}: {names}"))
  expect office.close().body == progress(ballots.size, 0, 0)
  office
}

fn chief_with(ballots: [Text], seats: Int = 1) -> Office {
  closed_with(one_race("chief", seats, ["Ada", "Ben", "Cy"]), ballots)
}

fn tied_chief() -> Office { chief_with(["Ada", "Ada", "Ben", "Ben", "Cy"]) }

fn tied_council() -> Office {
  council = one_race("council", 3, ["Di", "Ed", "Flo", "Gus", "Hal"])
  closed_with(council, ["Di Ed Gus", "Ed Gus Hal", "Di Gus Hal", "Flo"])
}

// A field of a race, which both kinds of results have to show alike.
fn Office.shown(self, field: Str, race_id: Str = "chief") -> Text {
  one = @race(race_id)
  expect @results().body.contains(one.json_at("race"))
  one.json_at("race.{field}")
}

const ada_and_ben = `{"candidates":["Ada","Ben"],"seats":1}`

test "the results show who is tied, and a tied race gets no ordinary certificate" {
  with_server(() => {
    office = tied_chief()
    expect office.shown("tie") == ada_and_ben and office.shown("winners") == "null"
    expect is_refused(office.certify(), "tied")
  })
}

test "a tie has all who are level for the last seat, and the seats that are left for them" {
  with_server(() => {
    expect tied_council().shown("tie", "council") == `{"candidates":["Di","Ed","Hal"],"seats":2}`
  })
}

test "level candidates aren't tied if they all lose, or all win" {
  cases: List<(List<Text>, Int, Text)> = [
    (["Ada", "Ada", "Ada", "Ben", "Cy"], 1, `["Ada"]`),
    (["Ada Ben", "Ada Ben", "Cy"], 2, `["Ada","Ben"]`),
  ]

  (ballots, seats, winners) = cases[each(0..2)]
  with_server(() => {
    office = chief_with(ballots, seats)
    expect office.shown("tie") == "null" and office.shown("winners") == winners
    for name in ["Ben", "Ada", "Zed"] { expect is_refused(office.draw([name]), "no_tie") }

    certificate = office.certify()
    expect certificate.status() == 201 and certificate.json_at("winners") == winners
    expect not certificate.body.contains("draw") and office.shown("certificate") == certificate.body
    expect is_refused(office.draw(["Ada"]), "already_certified")
  })
}

test "level votes are no tie until the election is final" {
  with_server(() => {
    office = open_office(on_paper())
    office.cast_group("North", unopened(4))
    office.cast_group("South", unopened(4))
    office.cast("late", group: "South", missing: ["witness"])
    _ = office.close()
    office.agree(1, votes_for(ada: 2, ben: 2))
    expect office.count_again().body == progress(4, 4, 1)
    expect office.shown("tie") == "null" and is_refused(office.draw(["Ada"]), "no_tie")

    _ = office.rule("late", "reject")
    expect office.count_again().body == progress(4, 4, 0)
    expect office.shown("tie") == "null" and is_refused(office.draw(["Ada"]), "no_tie")

    office.agree(2, votes_for(ada: 2, ben: 2))
    _ = office.count_again()
    expect office.shown("tie") == ada_and_ben
  })
}

test "a draw certifies a tied race for good, and leaves its tie and its votes as they were" {
  with_server(() => {
    office = tied_chief()
    (total, by_group) = (office.shown("total"), office.race().json_at("by_group"))
    certificate = office.draw(["Ben"])
    expect certificate.status() == 201 and certificate.json_at("winners") == `["Ben"]`
    expect certificate.text_at("by") == "bea"
    expect certificate.json_at("draw") == `{"drawn":["Ben"],"reason":"Drawn from a basket."}`

    for _ in 0..2 {
      for reply in [office.draw(["Ada"]), office.draw(["Ben"]), office.certify()] {
        expect is_refused(reply, "already_certified")
      }

      expect office.shown("certificate") == certificate.body
        and office.shown("winners") == `["Ben"]`
      expect office.shown("tie") == ada_and_ben and office.shown("total") == total
      expect office.race().json_at("by_group") == by_group and by_group != "null"

      crash_and_restart()
      expect office.count_again().status() == 200
    }
  })
}

test "a draw has a different tied candidate for each seat, and its winners are in the ballot's order" {
  with_server(() => {
    office = tied_council()
    for names in [
      "", "Di", "Di Ed Hal", "Di Di", "Di Di Hal", "Di Gus", "Di Flo", "Di Zed", "Di hal",
    ] {
      expect is_bad(office.draw(names.words().map(it => Text(it)), "council"), "bad_draw")
    }

    for body in [
      `{"drawn":["Hal","Di"]}`,
      `{"drawn":["Hal","Di"],"reason":" "}`,
      `{"reason":"so"}`,
    ] {
      expect is_bad(office.board.post("/elections/e/results/council/draw", body), "bad_request")
    }

    expect office.by(office.clerk).draw(["Hal", "Di"], "council").status() == 403
    expect office.draw(["Hal", "Di"], "mayor").status() == 404
    expect office.shown("certificate", "council") == "null"

    certificate = office.draw(["Hal", "Di"], "council")
    expect certificate.json_at("winners") == `["Di","Gus","Hal"]`
    expect certificate.json_at("draw.drawn") == `["Hal","Di"]`
    expect office.shown("winners", "council") == `["Di","Gus","Hal"]`
  })
}

test "candidates with no votes can be tied, and a draw leaves a hidden breakdown hidden" {
  with_server(() => {
    office = chief_with(["Ada", "Ada", "Ada"], seats: 2)
    expect office.shown("tie") == `{"candidates":["Ben","Cy"],"seats":1}`
    expect office.race().json_at("by_group") == "null"
    expect office.draw(["Cy"]).json_at("winners") == `["Ada","Cy"]`
    expect office.race().json_at("by_group") == "null"
  })
}

test "an election with no ballots is settled by a draw, and one with too few has no tie" {
  has_ballots = each(false, true)
  with_server(() => {
    office = open_office(chief_only())
    if has_ballots { office.cast_group("North", ["Ada", "Ben"]) }
    expect is_refused(office.draw(["Ben"]), "not_closed")
    expect is_refused(office.draw(["Zed"], "mayor"), "not_closed")

    _ = office.close()
    if has_ballots {
      expect office.shown("tie") == "null" and is_refused(office.draw(["Ben"]), "no_tie")
    } else {
      expect office.shown("tie") == ada_and_ben
      expect office.draw(["Ben"]).json_at("winners") == `["Ben"]`
    }
  })
}

test "a draw in a paper election settles just its own race" {
  with_server(() => {
    var setup = on_paper(one_race("chief", 1, ["Ada", "Ben", "Cy"]))
    setup.races.push(Race { id: "treasurer", title: "Treasurer", candidates: ["Di", "Ed"] })
    office = open_office(setup)
    office.cast_group("North", unopened(4))
    _ = office.close()
    office.agree(1, [
      "Ada, treasurer: Di",
      "Ada, treasurer: Ed",
      "Ben, treasurer: Di",
      "Ben, treasurer: Ed",
    ])

    _ = office.count_again()
    di_and_ed = `{"candidates":["Di","Ed"],"seats":1}`
    expect office.shown("tie") == ada_and_ben and office.shown("tie", "treasurer") == di_and_ed

    certificate = office.draw(["Ada"])
    expect certificate.status() == 201 and office.shown("certificate") == certificate.body
    expect office.shown("tie", "treasurer") == di_and_ed
    for field in ["winners", "certificate"] { expect office.shown(field, "treasurer") == "null" }
  })
}

test "when the board sends several draws as it counts, just one is recorded" {
  with_server(() => {
    office = tied_chief()
    replies = simulate(only: [], () => tasks.map_index(4, i => match i {
      0 => office.draw(["Ada"])
      1 | 2 => office.draw(["Ben"])
      else => office.count_again()
    }))

    expect replies.map(reply => reply.status()).sorted() == [200, 201, 409, 409]
    expect replies.any(reply => reply.body == office.shown("certificate"))
  })
}

test "whatever fails, a draw that was acknowledged is kept, and no other replaces it" {
  set_time_limit(5m)
  with_server(() => {
    office = tied_chief()
    first = simulate(() => office.draw(["Ben"]))
    is_kept = office.shown("certificate") != "null"
    if first.end is :status(201) { expect office.shown("certificate") == first.body }

    expect office.draw(["Ada"]).status() == if is_kept { 409 } else { 201 }
    expect office.shown("winners") == if is_kept { `["Ben"]` } else { `["Ada"]` }
  })
}
