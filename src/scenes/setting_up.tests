// Staff accounts, and an election's setup and roll.
import json
import server/scenarios { anonymous }
import /src/samples { usual_setup }
import ./office {
  Office, crash_and_restart, hire, is_refused, log_in, open_office, roll, with_server,
}

with scenarios

test "an admin adds and disables staff, who can change their passwords" {
  with_server(() => {
    admin = log_in("admin")
    (board, clerk) = (hire(admin, "bea", "board"), hire(admin, "cal", "clerk"))
    setup = json.encode(usual_setup())
    expect clerk.put("/elections/e", setup).status() == 403
    expect board.put("/elections/e", setup).status() == 201
    expect board.get("/staff").status() == 403

    change = `{"old_password":"cal password","new_password":"known only to cal"}`
    expect clerk.post("/password", change).status() == 200
    expect anonymous().post("/login", "name=cal&password=cal+password", :form).status() == 401

    staff = admin.get("/staff")
    expect staff.text_at("1.role") == "board"
    expect is_refused(admin.delete("/staff/{staff.text_at("0.id")}"), "own_account")
    expect admin.delete("/staff/{staff.text_at("1.id")}").status() == 204
    expect board.put("/elections/f", setup).status() == 401
  })
}

test "an election is set up once, and outlasts a crash" {
  with_server(() => {
    (admin, setup) = (log_in("admin"), json.encode(usual_setup()))
    expect anonymous().put("/elections/e", setup).status() == 401
    expect admin.put("/elections/e", setup).status() == 201

    crash_and_restart()
    expect is_refused(admin.put("/elections/e", setup), "election_exists")
  })
}

test "a setup that makes no sense is refused" {
  with_server(() => {
    (admin, setup) = (log_in("admin"), json.encode(usual_setup()))
    for (good, bad) in [
      (`"smallest_group":3`, `"smallest_group":2`),
      (`"seats":2`, `"seats":4`),
      (`"Ben"`, `"ada"`),
      (`"South"`, `"North"`),
      (`"council"`, `"chief"`),
      (`"witness"`, `"signature"`),
    ] {
      expect admin.put("/elections/e", setup.replace(good, bad)).status() == 400
    }
  })
}

test "the board keeps the roll, and each change to it is in the voter's history" {
  with_server(() => {
    office = open_office()
    Office { board, clerk, .. } = office
    expect clerk.get("/elections").text_at("0.id") == "e"
    expect clerk.get("/elections/e").json_at("setup") == json.encode(usual_setup())

    office.enroll(["ann"])
    office.enroll(["ann"], "South", is_eligible: false)
    expect clerk.get("/elections/e/voters/ann").text_at("on_roll.group") == "South"
    history = clerk.get("/elections/e/voters/ann/history")
    expect history.text_at("0.by") == "bea" and history.text_at("1.action.group") == "South"

    expect clerk.post("/elections/e/voters", roll(["bo"], "North")).status() == 403
    expect board.post("/elections/e/voters", roll(["bo"], "West")).status() == 400
    expect board.post("/elections/e/voters", roll(["bo", "bo"], "North")).status() == 400
    expect board.post("/elections/f/voters", roll(["bo"], "North")).status() == 404
    expect clerk.get("/elections/e/voters/bo").status() == 404
  })
}
