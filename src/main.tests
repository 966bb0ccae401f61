// These tests run the real server beside an empty database, on a simulated network and clock.
import json
import keys { FakeKeys }
import server/db { Schema }
import server/scenarios { Reply, TestClient, anonymous, as_user }
import server/test_db

with scenarios

// The test database accepts any client, so its password is empty.
with Keys, KeyChecks = FakeKeys.with_keys([("DATABASE_URL", "".bytes)])

fn with_server(scene: fn()) { test_db.run(main, database.Migrations.steps, scene) }

fn login_of(name: Str) -> Text {
  json.object().put("name", name).put("password", "{name} has a long password").finish()
}

fn join(name: Str) -> TestClient {
  as_user(name).with_login(anonymous().post("/join", login_of(name)))
}

fn log_in(name: Str) -> TestClient {
  as_user(name).with_login(anonymous().post("/login", login_of(name)))
}

fn leave(client: TestClient, name: Str) -> Reply { client.call("DELETE", "/me", login_of(name)) }

// ## Accounts

test "a name can only join once" {
  with_server(() => {
    expect anonymous().post("/join", login_of("ann")).text_at("name") == "ann"
    expect anonymous().post("/join", login_of("ann")).status() == 409
  })
}

test "logging in takes the password, and logging out ends just that session" {
  with_server(() => {
    (first, second) = (join("ann"), log_in("ann"))
    expect anonymous().post("/login", `{"name":"ann","password":"a wrong guess"}`).status() == 401
    expect first.post("/logout", "").status() == 204
    expect first.post("/logout", "").status() == 401
    expect second.post("/logout", "").status() == 204
  })
}

test "leaving takes the password" {
  with_server(() => {
    ann = join("ann")
    expect leave(ann, "bo").status() == 403
    expect leave(ann, "ann").status() == 204
    expect anonymous().post("/login", login_of("ann")).status() == 401
  })
}
