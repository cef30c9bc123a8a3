// These tests run the real server beside an empty database, on a simulated network and clock.
import json
import keys { FakeKeys }
import server/db { Schema }
import server/scenarios { Reply, anonymous }
import server/test_db

with scenarios

// The test database accepts any client, so its password is empty.
with Keys, KeyChecks = FakeKeys.with_keys([("DATABASE_URL", "".bytes)])

fn with_server(scene: fn()) {
  settings: [Str] = ["MANAGER_NAME=meg", "MANAGER_PASSWORD=meg's password"]
  test_db.run(main, database.Migrations.steps, settings: settings, scene)
}

fn log_in(name: Str, password: Str) -> Reply {
  anonymous().post("/login", json.object().put("name", name).put("password", password).finish())
}

test "the first manager comes from the settings" {
  with_server(() => {
    expect log_in("meg", "meg's password").text_at("role") == "manager"
    expect log_in("meg", "a wrong guess").status() == 401
    expect log_in("nobody", "meg's password").status() == 401
  })
}
