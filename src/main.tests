// Helpers for the tests that run the real server beside an empty database, on a simulated network
// and clock. The clock starts on Monday 2027-03-01, just after 09:00 UTC.
import sql
import server/scenarios { TestClient, as_user }
import server/test_db
import ./requests { add_account, add_material, log_in, put_opening, weigh }

const plant_settings: [Str] = [
  "MANAGER_NAME=meg",
  "MANAGER_PASSWORD=meg's password",
  "TOLERANCE_KG=50",
]

pub fn with_server(scene: fn()) {
  test_db.run(main, database.Migrations.steps, settings: plant_settings, scene)
}

// Starts the server on a database that had only its first `steps` migrations when `inserts` ran.
pub fn with_old_database(steps: Size, inserts: [Sql], scene: fn()) {
  earlier = database.Migrations.steps[..steps]
  test_db.run(main, earlier, settings: plant_settings, inserts: inserts, scene)
}

pub fn signed_in(name: Str) -> TestClient {
  as_user(name).with_login(log_in(name, "{name}'s password"))
}

pub fn hire(manager: TestClient, name: Str, role: Str) -> TestClient {
  expect add_account(manager, name, role).status() == 201
  signed_in(name)
}

pub data People {
  manager: TestClient,
  operator: TestClient,
  grader: TestClient,
  auditor: TestClient,
}

// The plant has one person in each role. Its books for pet begin on 2027-02-15 with 500 kg in
// stock.
pub fn open_plant() -> People {
  manager = signed_in("meg")
  expect add_material(manager, "pet", stock_kg: 500).status() == 201
  People {
    manager,
    operator: hire(manager, "olga", "operator"),
    grader: hire(manager, "gus", "grader"),
    auditor: hire(manager, "abe", "auditor"),
  }
}

pub fn with_plant(scene: fn(People)) { with_server(() => scene(open_plant())) }

// Here pet begins on 2026-12-14 with no stock, and ticket 1 is a load of 8,000 kg in that week.
pub fn with_one_load(scene: fn(People)) {
  with_plant(people => {
    scenarios.start(["TOLERANCE_PER_MILLE=10"])
    expect put_opening(people.manager, "pet", "2026-12-14", 0).status() == 200
    expect weigh(people.operator, "inbound", 8_000, day: "2026-12-15").int_at("id") == 1
    scene(people)
  })
}

// One figure of pet's balance for that week.
pub fn People.figure(self, name: Str) -> Int {
  @auditor.get("/weeks/2026-12-14/balances?material=pet").int_at("0.{name}")
}
