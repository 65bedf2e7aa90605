// How a paper election's submissions are put in lots.
import server/scenarios
import /src/samples { on_paper, votes_for }
import ./office { numbered, office_with_two_lots, open_office, progress, unopened, with_server }

with scenarios

test "closing a paper election puts each entry's accepted submissions in lots" {
  with_server(() => {
    office = office_with_two_lots()
    expect office.lots() == [["N1", "N2", "N3", "N4"], ["P1", "S1", "S2"]]
    expect office.lot(2).body
      == `{"number":2,"serials":["P1","S1","S2"],"status":"unread","read_by":[],"disagreements":0}`
    for path in ["e/lots/0", "e/lots/3", "e/lots/first", "f/lots", "f/lots/1"] {
      expect office.clerk.get("/elections/{path}").status() == 404
    }

    expect office.log("late", "N5").text_at("rejected_for") == "after_closing"
    expect office.count_again().body == progress(0, 7, 0) and office.lots().size == 2
  })
}

test "any other election has no lots" {
  with_server(() => {
    office = open_office()
    office.cast_group("North", ["Ada", "Ben", "Ada"])
    expect office.close().body == progress(3, 0, 0)
    expect office.clerk.get("/elections/e/lots").body == `{"lots":[]}`
  })
}

test "an entry's submissions wait for its pending voter if too few would be left" {
  with_server(() => {
    office = open_office(on_paper())
    office.cast("E1", group: "East")
    office.cast_group("North", unopened(5))
    office.cast_group("South", unopened(4))
    office.cast("W1", group: "West", missing: ["witness"])
    expect office.close().body == progress(0, 10, 1)
    expect office.lots() == [["E1", "S1", "S2", "S3", "S4"]]

    office.accept_and_count(["W1"])
    expect office.lots() == [["E1", "S1", "S2", "S3", "S4"], ["N1", "N2", "N3", "N4", "N5", "W1"]]
  })
}

test "a paper election with too few ballots never has a lot" {
  with_server(() => {
    office = open_office(on_paper())
    office.cast_group("North", unopened(2))
    expect office.close().body == progress(0, 2, 0)
    expect office.count_again().body == progress(0, 2, 0) and office.lots().is_empty()
  })
}

test "a large entry is split in order of serial, and its lots come in pages" {
  with_server(() => {
    (office, serials) = (open_office(on_paper()), numbered("E", 52))
    for serial in serials.reversed() { office.cast(serial, group: "East") }
    _ = office.close()
    expect office.lots() == [copy serials[..18], copy serials[18..35], copy serials[35..]]

    first = office.clerk.get("/elections/e/lots?limit=2")
    expect first.int_at("lots.size") == 2 and first.int_at("lots.1.number") == 2
    rest = office.clerk.get("/elections/e/lots?limit=2&from={first.text_at("next")}")
    expect rest.body == "\{\"lots\":[{office.lot(3).body}]}"

    expect office.read(2, votes_for(ada: 17, ben: 0)).status() == 200
    expect office.clerk.get("/elections/e/lots?status=unread").json_at("lots")
      == "[{office.lot(1).body},{office.lot(3).body}]"
    expect office.clerk.get("/elections/e/lots?status=read_once").json_at("lots")
      == "[{office.lot(2).body}]"
  })
}

test "a late envelope is opened with those held back for it, after an early certificate" {
  is_accepted = each(true, false)
  with_server(() => {
    (office, north) = (open_office(on_paper()), numbered("N", 10))
    office.cast_group("North", unopened(north.size))
    office.cast("late", missing: ["witness"])
    office.cast_group("South", unopened(4))
    expect office.close().body == progress(0, 14, 1)
    lots = office.lots()
    held = north.filter(serial => not lots[0].has(serial))
    expect lots.size == 2 and lots[0].size == 7 and held.size == 3 and lots[1] == numbered("S", 4)

    office.agree(1, votes_for(ada: 7, ben: 0))
    office.agree(2, votes_for(ada: 3, ben: 1))
    expect office.count_again().body == progress(11, 3, 1) and office.lots() == lots
    office.expect_no_numbers(progress(11, 3, 1))
    expect office.certify().json_at("winners") == `["Ada"]`

    _ = office.rule("late", if is_accepted { "accept" } else { "reject" })
    _ = office.count_again()
    expect office.lots() == lots + [if is_accepted { held + ["late"] } else { held }]

    ben = if is_accepted { 3 } else { 2 }
    office.agree(3, votes_for(ada: 1, ben))
    _ = office.count_again()
    office.expect_final(ada: 11, ben: ben + 1)
    expect office.by_group() == ["North: Ada 8, Ben {ben}", "South: Ada 3, Ben 1"]
  })
}
