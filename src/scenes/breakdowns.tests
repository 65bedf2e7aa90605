// Which groups are reported together, and when a race's votes by group are hidden.
import server/scenarios
import /src/samples { chief_only, four_groups, votes_for }
import ./office { crash_and_restart, open_office, progress, with_server }

with scenarios

test "a late ballot, and those held back for it, are reported with their group" {
  with_server(() => {
    office = open_office(chief_only())
    office.cast_group("North", votes_for(ada: 7, ben: 2))
    office.cast("ann", missing: ["witness"])
    _ = office.close()
    _ = office.rule("ann", "accept")
    _ = office.count_again()
    expect office.by_group() == ["North: Ada 8, Ben 2"]
  })
}

test "ballots that are held back over a restart are still reported with their groups" {
  (decision, south) = each(("accept", "South: Ada 1, Ben 4"), ("reject", "South: Ada 1, Ben 3"))
  with_server(() => {
    office = open_office(chief_only())
    office.cast_group("North", votes_for(ada: 3, ben: 1))
    office.cast_group("South", votes_for(ada: 1, ben: 3))
    office.cast("ann", "Ben", "South", missing: ["witness"])
    _ = office.close()
    office.expect_no_numbers(progress(5, 3, 1))

    crash_and_restart()
    _ = office.rule("ann", decision)
    _ = office.count_again()
    expect office.by_group() == ["North: Ada 3, Ben 1", south]
  })
}

test "an entry has the ballots of every count" {
  with_server(() => {
    office = open_office(chief_only())
    office.cast_group("North", votes_for(ada: 4, ben: 2))
    office.cast_group("South", votes_for(ada: 1, ben: 2))
    for id in ["ann", "bo", "cy", "di"] { office.cast(id, "Ada", "South", missing: ["witness"]) }
    _ = office.close()
    office.accept_and_count(["ann", "bo", "cy"])
    office.expect_no_numbers(progress(9, 3, 1))

    office.accept_and_count(["di"])
    expect office.by_group() == ["North: Ada 4, Ben 2", "South: Ada 5, Ben 2"]
  })
}

test "a group that's too small at closing stays combined, even if it grows" {
  with_server(() => {
    office = open_office(four_groups())
    office.cast_group("North", votes_for(ada: 3, ben: 2))
    office.cast_group("South", votes_for(ada: 1, ben: 3))
    office.cast_group("East", votes_for(ada: 1, ben: 1))
    office.cast("ann", "Ada", "East", missing: ["witness"])
    _ = office.close()
    office.accept_and_count(["ann"])
    expect office.by_group() == ["North: Ada 3, Ben 2", "South+East: Ada 3, Ben 4"]
  })
}

test "a group with no ballots at closing joins the smallest entry, and is named if it gets one" {
  (decision, south) =
    each(("accept", "South+West: Ada 1, Ben 4"), ("reject", "South: Ada 1, Ben 3"))
  with_server(() => {
    office = open_office(four_groups())
    office.cast_group("North", votes_for(ada: 3, ben: 2))
    office.cast_group("South", votes_for(ada: 1, ben: 3))
    office.cast("ann", "Ben", "West", missing: ["witness"])
    _ = office.close()
    _ = office.rule("ann", decision)
    _ = office.count_again()
    expect office.by_group() == ["North: Ada 3, Ben 2", south]
  })
}

test "late groups join the first of the entries that were smallest, in whatever order they come" {
  order = each(["ann", "bo", "cy"], ["cy", "bo", "ann"])
  with_server(() => {
    office = open_office(four_groups())
    office.cast_group("North", votes_for(ada: 2, ben: 1))
    office.cast_group("South", votes_for(ada: 1, ben: 2))
    office.cast("ann", "Ada", "North", missing: ["witness"])
    office.cast("bo", "Ben", "West", missing: ["witness"])
    office.cast("cy", "Ben", "East", missing: ["witness"])
    _ = office.close()
    for id in order { office.accept_and_count([id]) }
    expect office.by_group() == ["North+East+West: Ada 3, Ben 3", "South: Ada 1, Ben 2"]
  })
}

test "with too few ballots at closing, there's just one entry" {
  with_server(() => {
    office = open_office(chief_only())
    office.cast_group("North", ["Ada"])
    office.cast_group("South", ["Ben"])
    for group in ["North", "South"] {
      for chief in ["Ada", "Ben"] {
        office.cast("{group}-{chief}", chief, group, missing: ["witness"])
      }
    }

    expect office.close().body == progress(0, 2, 4)
    office.accept_and_count(["North-Ada", "North-Ben", "South-Ada", "South-Ben"])
    expect office.by_group() == ["North+South: Ada 3, Ben 3"]
  })
}

test "a race isn't shown by group if one group voted all alike" {
  with_server(() => {
    office = open_office()
    office.cast_group("North", ["Ada", "Ben", "Ada"])
    office.cast_group("South", ["Ben", "Ben", "Ben"])
    _ = office.close()
    expect office.race().json_at("by_group") == "null"
    expect office.race().json_at("race.total.votes") == `{"Ada":2,"Ben":4}`
  })
}

test "a breakdown is hidden only if a whole entry voted alike, late ballots included" {
  chief = each("Ada", "Ben")
  with_server(() => {
    office = open_office(chief_only())
    office.cast_group("North", votes_for(ada: 3, ben: 0))
    office.cast_group("South", votes_for(ada: 1, ben: 3))
    office.cast("ann", chief, missing: ["witness"])
    _ = office.close()
    office.accept_and_count(["ann"])
    if chief == "Ben" {
      expect office.by_group() == ["North: Ada 3, Ben 1", "South: Ada 1, Ben 3"]
    } else {
      expect office.race().json_at("by_group") == "null"
      office.expect_final(ada: 5, ben: 3)
    }
  })
}

test "a race for several seats is hidden if a whole entry shares one mark, though the others differ" {
  (third, is_hidden) = each(("Cy", true), ("Di Ed", false), ("Cy Di Ed", false))
  with_server(() => {
    office = open_office()
    office.cast_group("North", [
      "Ada, council: Cy Di",
      "Ada, council: Cy Ed",
      "Ben, council: {third}",
    ])
    office.cast_group("South", ["Ada, council: Cy", "Ben, council: Di", "Ben, council: Ed"])
    _ = office.close()
    council = office.race("council")
    expect council.json_at("race.total") != "null"
    expect (council.json_at("by_group") == "null") == is_hidden
    expect office.by_group() == ["North: Ada 2, Ben 1", "South: Ada 1, Ben 2"]
  })
}
