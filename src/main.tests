// These tests run the real server on a simulated network, disk and clock.
import json
import server/scenarios { Reply, TestClient, anonymous, as_user, kill, start }
import ./samples { usual_setup }

with scenarios

fn with_server(scene: fn()) {
  scenarios.run(main, settings: ["ADMIN_NAME=admin", "ADMIN_PASSWORD=admin password"], scene)
}

fn log_in(name: Str) -> TestClient {
  as_user(name)
    .with_login(anonymous().post("/login", "name={name}&password={name}+password", :form))
}

fn is_refused(reply: Reply, code: Str) -> Bool {
  reply.status() == 409 and reply.text_at("error") == code
}

test "an election is set up once, and outlasts a crash" {
  with_server(() => {
    (admin, setup) = (log_in("admin"), json.encode(usual_setup()))
    expect anonymous().put("/elections/e", setup).status() == 401
    expect admin.put("/elections/e", setup).status() == 201

    kill()
    start([])
    expect is_refused(admin.put("/elections/e", setup), "election_exists")
  })
}

test "a setup that makes no sense is refused" {
  with_server(() => {
    (admin, setup) = (log_in("admin"), json.encode(usual_setup()))
    for (good, bad) in [
      (`"smallest_group":3`, `"smallest_group":2`),
      (`"seats":2`, `"seats":4`),
      (`"Ben"`, `"ada"`),
      (`"South"`, `"North"`),
      (`"council"`, `"chief"`),
      (`"witness"`, `"signature"`),
    ] {
      expect admin.put("/elections/e", setup.replace(good, bad)).status() == 400
    }
  })
}

fn hire(admin: TestClient, name: Str, role: Str) -> TestClient {
  account = json.object().put("name", name).put("password", "{name} password").put("role", role)
  expect admin.post("/staff", account.finish()).status() == 201
  log_in(name)
}

test "an admin adds and disables staff, who can change their passwords" {
  with_server(() => {
    admin = log_in("admin")
    (board, clerk) = (hire(admin, "bea", "board"), hire(admin, "cal", "clerk"))
    setup = json.encode(usual_setup())
    expect clerk.put("/elections/e", setup).status() == 403
    expect board.put("/elections/e", setup).status() == 201
    expect board.get("/staff").status() == 403

    change = `{"old_password":"cal password","new_password":"known only to cal"}`
    expect clerk.post("/password", change).status() == 200
    expect anonymous().post("/login", "name=cal&password=cal+password", :form).status() == 401

    staff = admin.get("/staff")
    expect staff.text_at("1.role") == "board"
    expect is_refused(admin.delete("/staff/{staff.text_at("0.id")}"), "own_account")
    expect admin.delete("/staff/{staff.text_at("1.id")}").status() == 204
    expect board.put("/elections/f", setup).status() == 401
  })
}
