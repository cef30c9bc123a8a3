// Helpers for the tests that run the real server beside an empty database, on a simulated network
// and clock. The clock starts on Monday 2027-03-01, just after 09:00 UTC.
import sql
import server/scenarios { TestClient, as_user }
import server/test_db
import ./requests { add_account, add_material, close_week, deduct, log_in, put_opening, weigh }

const plant_settings: [Str] = [
  "MANAGER_NAME=meg",
  "MANAGER_PASSWORD=meg's password",
  "TOLERANCE_KG=50",
]

pub fn with_server(scene: fn()) {
  test_db.run(main, database.Migrations.steps, settings: plant_settings, scene)
}

// Starts the server on a database that had only the stages before `next` when `inserts` ran.
pub fn with_database_before(next: database.Stage, inserts: [Sql], scene: fn()) {
  earlier = database.Stage.all[..Int(next)].flat_map(stage => stage.steps())
  test_db.run(main, earlier, settings: plant_settings, inserts: inserts, scene)
}

pub fn signed_in(name: Str) -> TestClient {
  as_user(name).with_login(log_in(name, "{name}'s password"))
}

pub fn hire(manager: TestClient, name: Str, role: Str) -> TestClient {
  expect add_account(manager, name, role).status() == 201
  signed_in(name)
}

pub data People {
  manager: TestClient,
  operator: TestClient,
  grader: TestClient,
  auditor: TestClient,
}

// Signs in the manager, who hires one person for each other role.
pub fn hire_staff() -> People {
  manager = signed_in("meg")
  People {
    manager,
    operator: hire(manager, "olga", "operator"),
    grader: hire(manager, "gus", "grader"),
    auditor: hire(manager, "abe", "auditor"),
  }
}

// The plant has one person in each role. Its books for pet begin on 2027-02-15 with 500 kg in
// stock.
pub fn with_plant(scene: fn(People)) {
  with_server(() => {
    people = hire_staff()
    expect add_material(people.manager, "pet", stock_kg: 500).status() == 201
    scene(people)
  })
}

// Here pet begins on 2026-12-14 with no stock, and ticket 1 is a load of 8,000 kg in that week.
pub fn with_one_load(scene: fn(People)) {
  with_plant(people => {
    scenarios.start(["TOLERANCE_PER_MILLE=10"])
    expect put_opening(people.manager, "pet", "2026-12-14", 0).status() == 200
    expect weigh(people.operator, "inbound", 8_000, day: "2026-12-15").int_at("id") == 1
    scene(people)
  })
}

// One figure of pet's balance for that week.
pub fn People.figure(self, name: Str) -> Int {
  @auditor.get("/weeks/2026-12-14/balances?material=pet").int_at("0.{name}")
}

// Closes the week 2026-12-14 for a busy material and a quiet one, each at its own tolerance. That
// leaves 21,100 kg of occ and 950 kg of alu. The scene is given the id of occ's load.
pub fn with_cardboard_and_cans(scene: fn(People, Int)) {
  with_plant(people => {
    (meg, olga, week) = (people.manager, people.operator, "2026-12-14")
    scenarios.start(["TOLERANCE_PER_MILLE=10"])
    _ = add_material(meg, "occ", week, 20_000)
    load = weigh(olga, "inbound", 410_000, 10_000, week, "occ").int_at("id")
    _ = deduct(people.grader, load, 10_001)
    _ = weigh(olga, "bale", 360_000, 0, week, "occ")
    _ = weigh(olga, "residue", 25_000, 0, week, "occ")
    expect meg.get("/weeks/{week}/balances").int_at("0.tolerance_kg") == 3_899
    expect close_week(meg, 21_099, week, "occ").text_at("code") == "out_of_tolerance"
    closed = close_week(meg, 21_100, week, "occ")
    expect closed.int_at("imbalance_kg") == 3_899 and closed.int_at("tolerance_kg") == 3_899
    expect closed.int_at("loss_kg") == 0 and closed.int_at("gain_kg") == 0

    _ = add_material(meg, "alu", week, 0)
    _ = weigh(olga, "inbound", 4_000, 0, week, "alu")
    _ = weigh(olga, "bale", 3_000, 0, week, "alu")
    expect close_week(meg, 949, week, "alu").text_at("code") == "out_of_tolerance"
    expect close_week(meg, 950, week, "alu").int_at("tolerance_kg") == 50
    scene(people, load)
  })
}
