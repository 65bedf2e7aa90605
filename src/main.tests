// These tests run the real server on a simulated network, disk and clock.
import json
import server/scenarios { Reply, TestClient, anonymous, as_user, kill, start }
import ./samples { usual_setup }

with scenarios

fn with_server(scene: fn()) {
  scenarios.run(main, settings: ["ADMIN_NAME=admin", "ADMIN_PASSWORD=admin password"], scene)
}

fn log_in(name: Str) -> TestClient {
  as_user(name)
    .with_login(anonymous().post("/login", "name={name}&password={name}+password", :form))
}

fn is_refused(reply: Reply, code: Str) -> Bool {
  reply.status() == 409 and reply.text_at("error") == code
}

test "an election is set up once, and outlasts a crash" {
  with_server(() => {
    (admin, setup) = (log_in("admin"), json.encode(usual_setup()))
    expect anonymous().put("/elections/e", setup).status() == 401
    expect admin.put("/elections/e", setup).status() == 201

    kill()
    start([])
    expect is_refused(admin.put("/elections/e", setup), "election_exists")
  })
}

test "a setup that makes no sense is refused" {
  with_server(() => {
    (admin, setup) = (log_in("admin"), json.encode(usual_setup()))
    for (good, bad) in [
      (`"smallest_group":3`, `"smallest_group":2`),
      (`"seats":2`, `"seats":4`),
      (`"Ben"`, `"ada"`),
      (`"South"`, `"North"`),
      (`"council"`, `"chief"`),
      (`"witness"`, `"signature"`),
    ] {
      expect admin.put("/elections/e", setup.replace(good, bad)).status() == 400
    }
  })
}
