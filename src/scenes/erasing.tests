// What a count takes out of the data folder.
import server/scenarios { count_files_containing, day, move_clock, wait }
import /src/election { Race, Setup }
import /src/samples { chief_only, four_groups, on_paper }
import ./office {
  Office, crash_and_restart, office_with_two_lots, open_office, progress, stage_in, status_in,
  with_server,
}

with scenarios

// A race's marks are stored as 64 bits, so with this many candidates they can spell a word that the
// data folder can be searched for.
fn widest_race() -> Setup {
  var setup = chief_only()
  setup.races[0].candidates = List.filled_by(64, at => "{at}")
  setup
}

fn spelling(word: Str) -> Text {
  bits = word.bytes.le64(0) else panic("it has 8 letters")
  List.filled_by(64, at => at).filter(at => ((bits >> at) & 1) == 1).map(at => "{at}").join(" ")
}

// The envelope is from an id that isn't on the roll, and its ballot spells REJECTED.
fn office_with_rejected_ballot() -> Office {
  office = open_office(widest_race())
  _ = office.log("z1", "zed", spelling("REJECTED"))
  expect status_in(office.rule("z1", "reject")) == "rejected: not_on_roll"
  office
}

test "by the time a count replies, the data folder has lost the sealed ballots that it settled" {
  with_server(() => {
    office = office_with_rejected_ballot()
    office.cast("ann", spelling("DOUBTFUL"), missing: ["witness"])
    expect count_files_containing("REJECTED") > 0

    _ = office.close()
    expect count_files_containing("REJECTED") == 0 and count_files_containing("DOUBTFUL") > 0

    _ = office.rule("ann", "reject")
    _ = office.count_again()
    expect count_files_containing("DOUBTFUL") == 0
  })
}

test "whatever fails at closing, the data folder loses those ballots within a day" {
  set_time_limit(5m)
  with_server(() => {
    office = office_with_rejected_ballot()
    move_clock(day * 3)
    _ = simulate(() => office.close(after: none))

    is_closed = office.board.get("/elections/e").json_at("is_closed") == "true"
    wait(day, jumps: 24)
    expect (count_files_containing("REJECTED") == 0) == is_closed
  })
}

// One of lot 1's readings was replaced and one was discarded, and lot 2's stands.
fn office_with_spelled_readings() -> Office {
  office = office_with_two_lots(on_paper(widest_race()))
  for word in ["REPLACED", "MISTAKEN"] { _ = office.read(1, [spelling(word), "0", "0", "0"]) }

  expect stage_in(office.by(office.board).read(1, ["0", "0", "0", "0"])) == "unread [] 1"
  _ = office.read(2, [spelling("STANDING"), "0", "0"])
  expect count_files_containing("REPLACED") > 0 and count_files_containing("MISTAKEN") > 0
  office
}

test "by the time a count replies, the data folder has lost the readings that don't stand" {
  with_server(() => {
    expect office_with_spelled_readings().count_again().body == progress(0, 7, 0)
    expect count_files_containing("REPLACED") == 0 and count_files_containing("MISTAKEN") == 0
    expect count_files_containing("STANDING") > 0
  })
}

test "whatever fails at a count, the data folder loses those readings within a day" {
  set_time_limit(5m)
  with_server(() => {
    office = office_with_spelled_readings()
    _ = simulate(() => office.count_again())
    wait(day, jumps: 24)
    expect count_files_containing("REPLACED") == 0 and count_files_containing("MISTAKEN") == 0
  })
}

// North's votes for each candidate. All four of its ballots mark the first.
const north_votes: List<Int> = [4, 1, 3, 2, 2, 3, 1, 1, 2, 3, 3, 1]

// A small number is stored as one byte, so the data folder can be searched for those.
fn has_north_votes() -> Bool {
  count_files_containing(north_votes.map(votes => u8(votes)).utf8_lossy()) > 0
}

fn office_with_north_votes() -> Office {
  var setup = widest_race()
  setup.races[0].seats = north_votes.size
  office = open_office(setup)
  candidates = List.filled_by(north_votes.size, at => at)
  office.cast_group("North", List.filled_by(4, voter => {
    candidates.filter(at => voter < north_votes[at]).map(at => "{at}").join(" ")
  }))

  office.cast_group("South", ["0", "1", "2"])
  office.cast("ann", "0", missing: ["witness"])
  _ = office.close()
  _ = office.rule("ann", "reject")
  expect has_north_votes()
  office
}

test "by the time the final count replies, the hidden votes are erased from the data folder" {
  with_server(() => {
    expect office_with_north_votes().count_again().status() == 200
    expect not has_north_votes()
  })
}

test "whatever fails at the final count, the hidden votes are erased within a day" {
  set_time_limit(5m)
  with_server(() => {
    office = office_with_north_votes()
    _ = simulate(() => office.count_again())

    is_final = office.race().json_at("race.total") != "null"
    wait(day, jumps: 24)
    expect has_north_votes() == not is_final
  })
}

// North is all for Ben. For treasurer, each group has three for Cy and one for Di.
fn office_with_landslide() -> Office {
  var setup = four_groups()
  setup.races.push(Race { id: "treasurer", title: "Treasurer", candidates: ["Cy", "Di"] })
  office = open_office(setup)
  for (group, choices) in [
    ("East", ["Ada", "Ada", "Ben", "Ben"]),
    ("North", ["Ben", "Ben", "Ben", "Ben"]),
    ("South", ["Ada", "Ada", "Ada", "Ben"]),
  ] {
    office.cast_group(group, List.filled_by(4, at => {
      "{choices[at]}, treasurer: {if at == 0 { "Di" } else { "Cy" }}"
    }))
  }

  office
}

test "erasing one race's votes leaves its totals, its winner and another race's breakdown" {
  with_server(() => {
    office = office_with_landslide()
    _ = office.close()
    tally = `{"votes":{"Cy":3,"Di":1},"blank":0,"overvoted":0}`
    entries = ["East", "North", "South"].map(group => {
      "\{\"groups\":[\"{group}\"],\"ballots\":4,\"tally\":{tally}}"
    })

    for _ in 0..2 {
      office.expect_final(ada: 5, ben: 7)
      expect office.race().json_at("by_group") == "null"
      expect office.race("treasurer").json_at("by_group") == "[{entries.join(",")}]"

      crash_and_restart()
    }

    expect office.certify().json_at("winners") == `["Ben"]`
  })
}

test "nothing is erased while a late ballot could end an entry's voting alike" {
  with_server(() => {
    office = office_with_landslide()
    office.cast("ann", missing: ["witness"])
    _ = office.close()
    office.accept_and_count(["ann"])
    office.expect_final(ada: 6, ben: 7)
    expect office.by_group() == ["East: Ada 2, Ben 2", "North: Ada 1, Ben 4", "South: Ada 3, Ben 1"]
  })
}
