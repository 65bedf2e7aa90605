// How staff read a paper election's lots, and how a count takes those that are agreed.
import tasks
import server/scenarios
import /src/election { Race }
import /src/samples { on_paper, votes_for }
import ./office {
  Office, add_account, crash_and_restart, hire, is_bad, is_refused, log_in, office_with_two_lots,
  open_office, past_office, past_setup, progress, stage_in, unopened, with_server,
}

with scenarios

// Two more clerks, whose names are "one" and "two".
fn two_clerks(office: Office) -> (Office, Office) {
  admin = log_in("admin")
  (office.by(hire(admin, "one", "clerk")), office.by(hire(admin, "two", "clerk")))
}

test "a lot is agreed when two accounts read it alike, and starts again if they don't" {
  with_server(() => {
    office = office_with_two_lots()
    (one, two) = two_clerks(office)
    (right, wrong) = (votes_for(ada: 3, ben: 1), votes_for(ada: 2, ben: 2))
    for ballots in [wrong, right, right] {
      expect stage_in(one.read(1, ballots)) == "read_once [one] 0"
    }

    expect office.count_again().body == progress(0, 7, 0)
    expect is_refused(two.read(1, ["Ada", "Ada", "Ada"]), "wrong_number")
    expect is_bad(two.read(1, ["Ada", "Ada", "Ada", "Zed"]), "bad_ballot")
    expect stage_in(office.lot(1)) == "read_once [one] 0"

    expect stage_in(two.read(1, wrong)) == "unread [] 1"
    expect stage_in(two.read(1, right.reversed())) == "read_once [two] 1"
    crash_and_restart()
    expect stage_in(one.read(1, right)) == "agreed [two one] 1"
    for staff in [office.by(office.board), one, two] {
      expect is_refused(staff.read(1, right), "already_agreed")
    }

    expect stage_in(office.lot(1)) == "agreed [two one] 1"
    expect office.count_again().body == progress(4, 3, 0)
    expect is_refused(office.by(office.board).read(1, right), "already_agreed")
    expect stage_in(office.lot(1)) == "counted [two one] 1"
    expect stage_in(office.lot(2)) == "unread [] 0"
  })
}

test "a reading is refused for its lot, then its number of ballots, and then their marks" {
  with_server(() => {
    office = open_office(on_paper())
    office.cast_group("North", unopened(3))
    expect office.read(1, ["Zed"]).status() == 404

    _ = office.close()
    expect office.read(2, ["Zed"]).status() == 404
    for size in [0, 2, 4] {
      expect is_refused(office.read(1, List.filled(size, Text("Zed"))), "wrong_number")
    }

    expect is_bad(office.read(1, ["Ada", "Ada", "mayor:"]), "bad_ballot")
    for staff in [office.clerk, office.board] {
      _ = office.by(staff).read(1, ["Ada", "Ada", "Ada"])
    }

    expect is_refused(office.read(1, ["Zed"]), "already_agreed")
  })
}

test "readings are compared ballot by ballot, and not by their totals" {
  with_server(() => {
    var setup = on_paper()
    setup.races.push(Race { id: "treasurer", title: "Treasurer", candidates: ["Cy", "Di", "Ed"] })
    office = open_office(setup)
    (one, two) = two_clerks(office)
    office.cast_group("North", unopened(3))
    _ = office.close()

    (ada_cy, ben_di): (Text, Text) = ("Ada, treasurer: Cy", "Ben, treasurer: Di")
    _ = one.read(1, [ada_cy, ben_di, "Ada"])
    expect stage_in(two.read(1, ["Ada, treasurer: Di", "Ben, treasurer: Cy", "Ada"]))
      == "unread [] 1"

    // Both are overvoted, but not by the same marks.
    _ = one.read(1, [ada_cy, ben_di, "treasurer: Cy Di"])
    expect stage_in(two.read(1, [ada_cy, ben_di, "treasurer: Cy Ed"])) == "unread [] 2"

    _ = one.read(1, [ada_cy, ben_di, "Ada"])
    expect stage_in(two.read(1, [ada_cy, ben_di, "Ada, treasurer:"])) == "agreed [one two] 2"
  })
}

test "a ballot of null is none, and a reading stands after its account is disabled" {
  with_server(() => {
    office = past_office(past_setup(is_paper: true))
    for n in 1..=2 { _ = office.log("E{n}", "V{n}") }
    body = `{"serial":"E3","voter_id":"V3","packet":1,"received_at":"2026-11-01T12:00:00Z","ballot":null}`
    expect office.clerk.post("/elections/e/envelopes", body).status() == 201
    _ = office.close()

    (admin, ballots) = (log_in("admin"), votes_for(ada: 2, ben: 1))
    id = add_account(admin, "gone", "clerk")
    expect stage_in(office.by(log_in("gone")).read(1, ballots)) == "read_once [gone] 0"
    expect admin.delete("/staff/{id}").status() == 204
    expect stage_in(office.read(1, ballots)) == "agreed [gone cal] 0"

    _ = office.count_again()
    office.expect_final(ada: 2, ben: 1)
  })
}

test "a count adds each agreed lot to the totals and its entry, once" {
  with_server(() => {
    office = office_with_two_lots()
    office.agree(1, votes_for(ada: 3, ben: 1))
    office.expect_no_numbers(progress(0, 7, 0))
    for _ in 0..2 { expect office.count_again().body == progress(4, 3, 0) }
    office.expect_no_numbers(progress(4, 3, 0))
    expect is_refused(office.certify(), "could_change")

    office.agree(2, ["Ada", "Ben", ""])
    for _ in 0..2 {
      expect office.count_again().body == progress(7, 0, 0)
      chief = office.race()
      expect chief.json_at("race.total") == `{"votes":{"Ada":4,"Ben":2},"blank":1,"overvoted":0}`
      expect chief.int_at("by_group.size") == 2
      expect chief.json_at("by_group.0")
        == `{"groups":["North"],"ballots":4,"tally":{"votes":{"Ada":3,"Ben":1},"blank":0,"overvoted":0}}`
      expect chief.json_at("by_group.1")
        == `{"groups":["South"],"ballots":3,"tally":{"votes":{"Ada":1,"Ben":1},"blank":1,"overvoted":0}}`
    }
  })
}

// README.md lists this among what lots can give away.
test "a paper election shows an early winner, even if that takes every ballot of a lot" {
  with_server(() => {
    office = office_with_two_lots()
    office.agree(1, votes_for(ada: 4, ben: 0))
    _ = office.count_again()
    office.expect_no_numbers(progress(4, 3, 0))
    expect office.race().json_at("race.winners") == `["Ada"]`
  })
}

test "when staff read a lot as the board counts, just two of them agree it, and it's counted once" {
  with_server(() => {
    office = office_with_two_lots()
    (one, two) = two_clerks(office)
    office.agree(2, votes_for(ada: 1, ben: 2))
    readers = [one, one, two, office]
    replies = simulate(only: [], () => tasks.map_index(6, i => {
      if i < 4 { readers[i].read(1, votes_for(ada: 3, ben: 1)) } else { office.count_again() }
    }))

    expect replies.all(reply => reply.status() == 200 or is_refused(reply, "already_agreed"))
    expect replies.count(reply => reply.contains(`"status":"agreed"`)) == 1
    lot = office.lot(1)
    expect lot.int_at("read_by.size") == 2 and lot.text_at("read_by.0") != lot.text_at("read_by.1")

    _ = office.count_again()
    office.expect_final(ada: 4, ben: 3)
  })
}

test "whatever fails, a reading that was acknowledged is kept, and its lot is counted once" {
  set_time_limit(5m)
  with_server(() => {
    (office, ballots) = (office_with_two_lots(), votes_for(ada: 3, ben: 1))
    office.agree(2, votes_for(ada: 1, ben: 2))
    _ = office.read(1, ballots)
    (second, _) = simulate(() => (office.by(office.board).read(1, ballots), office.count_again()))

    again = office.by(office.board).read(1, ballots)
    if second.end is :status(200) { expect is_refused(again, "already_agreed") }
    _ = office.count_again()
    office.expect_final(ada: 4, ben: 3)
    expect office.by_group() == ["North: Ada 3, Ben 1", "South: Ada 1, Ben 2"]
  })
}
