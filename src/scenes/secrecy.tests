// No reply gives a voter's choices away. src/secrecy.stet proves most of that.
import server/scenarios { Reply, TestClient, anonymous }
import server/two_worlds
import /src/samples { chief_only, votes_for }
import ./office {
  Office, add_account, is_refused, log_in, office_with_two_lots, open_office, progress, status_in,
  with_server,
}

with scenarios

fn add_disabled_account(admin: TestClient, role: Str) {
  expect admin.delete("/staff/{add_account(admin, "gone", role)}").status() == 204
}

test "nobody can tell what a sealed ballot says" {
  set_time_limit(5m)
  two_worlds.run(with_server, worlds => {
    office = open_office()
    office.enroll(["ann"])

    // The test insists that someone can tell the worlds apart, and nobody can by the ballot. So
    // they also differ in a disabled account's role, which only the admin sees.
    admin = log_in("admin")
    _ = worlds.secretly_either(
      owner: admin,
      outsiders: [office.board, anonymous()],
      () => {
        add_disabled_account(admin, "clerk")
        office.log("a1", "ann", "Ada")
      },
      () => {
        add_disabled_account(admin, "board")
        office.log("a1", "ann", "Ben")
      },
    )
  })
}

// Ann's envelope has no witness, so it's pending at closing. Bo votes in person.
fn Office.cast_secrets(self, admin: TestClient, role: Str, ann: Str, bo: Str) -> Reply {
  add_disabled_account(admin, role)
  expect status_in(@log("bo", "bo", bo, :in_person)) == "accepted"
  @log("ann", "ann", ann, missing: ["witness"])
}

test "nobody can tell two voters' choices through closing, a certificate and a later count" {
  set_time_limit(5m)

  // Until the election is final even its totals differ. After that, Ann and Bo have only swapped.
  is_final = each(false, true)

  // The replies to these are compared as the scene sends them. Trying each again with every id in
  // the scene is more than one test may do.
  sent_in_scene = [
    "POST /elections/:election_id/voters/:voter_id/replacements",
    "POST /elections/:election_id/voters/:voter_id/challenges",
    "POST /elections/:election_id/voters/:voter_id/challenges/:number/rulings",
    "POST /elections/:election_id/submissions/:serial/missing-details",
    "POST /elections/:election_id/submissions/:serial/corrections",
  ]

  two_worlds.run(with_server, except: sent_in_scene, scene: worlds => {
    (office, admin) = (open_office(chief_only()), log_in("admin"))
    office.cast_group("North", votes_for(ada: 9, ben: 0))
    office.enroll(["ann", "bo"])
    _ = worlds.secretly_either(
      owner: admin,
      outsiders: [office.board],
      () => office.cast_secrets(
        admin,
        "clerk",
        ann: "Ada",
        bo: if is_final { "Ben" } else { "Ada" },
      ),
      () => office.cast_secrets(
        admin,
        "board",
        ann: "Ben",
        bo: if is_final { "Ada" } else { "Ben" },
      ),
    )

    // The board may do all that a clerk may, so it's the only outsider, and makes each kind of
    // change.
    board = office.by(office.board)
    for reply in [
      board.replace("ann"),
      board.challenge("bo"),
      board.rule_on_challenge("bo", 1, "dismiss"),
      board.flag("ann", "signature"),
      board.correct("ann", "signature"),
    ] {
      expect reply.status() == 200
    }

    expect board.log("again", "bo", channel: :in_person).text_at("status") == "replaced"
    expect office.close().body == progress(7, 3, 1)
    expect is_refused(office.draw(["Ben"]), "no_tie")
    expect office.certify().json_at("winners") == `["Ada"]`
    expect office.count_again().body == progress(7, 3, 1)
    if is_final {
      office.accept_and_count(["ann"])
      expect office.by_group() == ["North: Ada 10, Ben 1"]
    }
  })
}

test "after the count, nobody can tell which of two voters chose which candidate" {
  is_swapped = each(false, true)
  with_server(() => {
    office = open_office()
    office.cast_group(
      "North",
      if is_swapped { ["Ben", "Ada", "Ada"] } else { ["Ada", "Ben", "Ada"] },
    )
    _ = office.close()
    expect office.race().json_at("by_group.0.tally.votes") == `{"Ada":2,"Ben":1}`
    for path in ["voters", "voters/N1", "voters/N1/history", "submissions/N1"] {
      reply = office.board.get("/elections/e/{path}")
      expect reply.status() == 200 and not reply.contains("Ada") and not reply.contains("Ben")
    }
  })
}

test "a repeated idempotency key can't confirm a guess at a ballot" {
  with_server(() => {
    office = open_office()
    office.enroll(["ann"])
    keyed = office.by(office.clerk.with_header("idempotency-key", "k"))
    expect keyed.log("a1", "ann", "Ada").status() == 201
    for guess in ["Ada", "Ben"] {
      expect is_refused(keyed.log("a1", "ann", guess), "already_done")
    }
  })
}

test "a repeated idempotency key can't confirm a guess at a reading" {
  with_server(() => {
    office = office_with_two_lots()
    keyed = office.by(office.clerk.with_header("idempotency-key", "k"))
    expect keyed.read(2, ["Ada", "Ada", "Ada"]).status() == 200
    for guess in ["Ada", "Ben"] {
      expect is_refused(keyed.read(2, ["Ada", "Ada", guess]), "already_done")
    }
  })
}
