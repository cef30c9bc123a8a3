// The ids and times that another program may give its rows, and what the server does with those
// that were stored before the database checked them.
import sql
import tasks
import server/scenarios { wait }
import server/test_db
import ./main { People, hire_staff, with_database_before, with_one_load }
import ./other_program { send, ticket_correction }
import ./replies { download, openings }
import ./requests {
  add_material, adjust, close_week, correct, deduct, move, put_opening, revise, weigh,
}

with scenarios

const monday = "2026-12-14"

// ## Ids

fn load_with_id(id: Int) -> Sql {
  """
    insert into ticket (id, material, week, kind, day, gross_kg, tare_kg, replaced_kg, recorded_by)
    select {id}, material, week, kind, day, 5000, 0, 0, recorded_by from ticket where id = 1
    """
}

test "an operator gets her own ticket after an import that has its own id" {
  id = each(1001, 2)
  with_one_load(people => {
    ending = send(load_with_id(id))
    recorded = weigh(people.operator, "inbound", 6_000, day: "2026-12-15")
    expect recorded.status() == 201 and recorded.int_at("net_kg") == 6_000
    corrected = correct(people.operator, recorded.int_at("id"), 5_900)
    expect corrected.status() == 201 and corrected.int_at("net_kg") == 5_900
    expect ending == "refused" and people.figure("inbound_kg") == 13_900
  })
}

// Gives each table that has ids a row, by request.
fn fill_tables(people: People) {
  expect deduct(people.grader, 1, 300).status() == 201
  expect adjust(people.grader, "loss", 500, monday).status() == 201
}

// Adds the latest row of a table again, under the id that an expression gives.
fn copy_with_id(name: Sql, id: Sql) -> Sql {
  """
    insert into {name} select copied.*
    from {name} latest, jsonb_populate_record(latest, jsonb_build_object('id', {id})) copied
    where latest.id = (select max(id) from {name})
    """
}

const drawn_id: Sql = "nextval(pg_get_serial_sequence(latest.tableoid::regclass::text, 'id'))"
const numbered_tables: [Sql] = ["ticket", "deduction", "adjustment", "opening"]

// Uses each route that adds a row, with a weight that no other row has.
fn expect_own_replies(people: People) {
  (meg, olga, gus) = (people.manager, people.operator, people.grader)
  load = weigh(olga, "inbound", 61, day: "2026-12-15")
  expect load.int_at("net_kg") == 61
  expect correct(olga, load.int_at("id"), 62).int_at("net_kg") == 62
  expect correct(olga, 1, 7_063).int_at("net_kg") == 7_063

  cut = deduct(gus, 1, 64)
  expect cut.int_at("kg") == 64 and revise(gus, cut.int_at("id"), 65).int_at("kg") == 65
  expect adjust(gus, "gain", 66, monday).int_at("kg") == 66

  expect add_material(meg, "hdpe", monday).status() == 201
  stray = weigh(olga, "inbound", 67, day: "2026-12-15", material: "hdpe").int_at("id")
  expect move(olga, stray, "pet").int_at("net_kg") == 67

  expect put_opening(meg, "pet", monday, 68).status() == 200
  expect openings(meg, "pet").last() == "{monday} 68 null meg"
}

test "each reply is its caller's own line, whatever id another program tries" {
  set_time_limit(5m)
  name = each(numbered_tables)
  ids: [Sql] = [
    "1001",
    "-9223372036854775807",
    "0",
    "latest.id + 1",
    "latest.id + 2",
    "9223372036854775807",
    "{drawn_id} + 1",
  ]

  id = each(ids)
  with_one_load(people => {
    fill_tables(people)

    // The import is still open as the first request arrives, since that might draw the same id.
    endings = tasks.map_index(2, i => {
      if i == 0 { return send(copy_with_id(name, id), commit: :after(1100ms)) }
      wait(100ms)
      expect_own_replies(people)
      "answered"
    })

    expect endings == ["refused", "answered"]
  })
}

test "another program's row is saved if it has the id that the database gave it" {
  with_one_load(people => {
    fill_tables(people)
    for name in numbered_tables { expect send(copy_with_id(name, drawn_id)) == "saved" }

    expect_own_replies(people)
  })
}

// ## Times

// Each of these is sound, if its time is. The last needs adjustment 1, in the second week.
fn timed_rows(time: Str) -> List<Sql> {
  [
    """
      insert into ticket (material, week, kind, day, gross_kg, tare_kg, replaced_kg, recorded_by, recorded_at)
      select material, week, kind, day, 10, 0, 0, recorded_by, {time}::timestamptz from ticket where id = 1
      """,
    """
      insert into deduction (material, week, ticket_id, kg, replaced_kg, reason, recorded_by, recorded_at)
      select material, week, id, 10, 0, 'wet', recorded_by, {time}::timestamptz from ticket where id = 1
      """,
    """
      insert into opening (material, first_week, opening_stock_kg, recorded_at)
      select *, {time}::timestamptz from material
      """,
    """
      insert into closing
      select material, week, sum(gross_kg), (select coalesce(sum(kg), 0) from deduction), 0, 0, 0, 8000, 50,
        min(recorded_by), {time}::timestamptz
      from ticket group by material, week
      """,
    """
      insert into adjustment (material, week, kind, kg, reason, status, recorded_by, recorded_at)
      select material, week + 7, 'loss', 5, 'fire', 'pending', recorded_by, {time}::timestamptz
      from ticket where id = 1
      """,
    """
      update adjustment set status = 'approved', decided_at = {time}::timestamptz,
        decided_by = (select id from st_member where name = 'meg')
      where id = 1
      """,
  ]
}

// Every route that reads answers, in the load's week and the next.
fn expect_readable(people: People) {
  for (method, pattern) in scenarios.served_routes() {
    for week in [monday, "2026-12-21"] {
      path = pattern.replace(":monday", week).replace(":id", "1").replace(":name", "pet")
      if method == "GET" { expect people.auditor.get(path).status() == 200 }
    }
  }
}

test "a time in milliseconds, or at infinity, doesn't stop a week's downloads" {
  with_one_load(people => {
    _ = adjust(people.grader, "loss", 5, "2026-12-21")
    for time in ["58925-04-15 00:00Z", "infinity", "-infinity"] {
      for statement in timed_rows(time) {
        ending = send(statement)
        expect_readable(people)
        expect ending == "refused"
      }
    }

    expect send(timed_rows("2026-12-15 12:00Z")[0]) == "saved"
    expect_readable(people)
    expect people.figure("inbound_kg") == 8_010
  })
}

test "the database takes just the times that the server can show" {
  set_time_limit(2m)
  (time, is_readable) = each(
    ("-infinity", false),
    ("4714-11-24 00:00Z BC", true),  // Postgres has none earlier.
    ("1970-01-01 00:00Z", true),
    ("10000-01-01 00:00Z", true),
    ("20237-04-25 10:45:03.423488Z", true),  // A Moment has none later.
    ("20237-04-25 10:45:03.423489Z", false),
    ("20237-04-25 10:00-01", false),
    ("294276-12-31 23:59:59.999999Z", false),
    ("infinity", false),
  )

  with_one_load(people => {
    _ = adjust(people.grader, "loss", 5, "2026-12-21")
    for statement in timed_rows(time) {
      ending = send(statement)
      expect_readable(people)
      expect (ending == "saved") == is_readable
    }

    // A column that's added later needs a statement in `timed_rows`.
    time_columns = test_db.rows("""
      select column_name from information_schema.columns
      where table_schema = 'public' and data_type like 'timestamp%'
      and table_name !~ '^st_' and table_name <> 'acted_once'
      """)
    expect time_columns.size == timed_rows(time).size
  })
}

// ## Rows from before the database checked ids, times and the order of corrections

// Starts the server on a database that has ticket 1, as in `with_one_load`, and then `rows`.
fn with_stored(rows: [Sql], scene: fn(People)) {
  load: [Sql] = [
    "insert into st_member (id, name, login_name, stamp) values ('1', 'max', 'max', '')",
    """
      with added as (insert into material values ('pet', '2026-12-14', 0) returning *)
      insert into opening (material, first_week, opening_stock_kg) select * from added
      """,
    """
      insert into ticket (material, week, kind, day, gross_kg, tare_kg, replaced_kg, recorded_by)
      values ('pet', '2026-12-14', 'inbound', '2026-12-15', 8000, 0, 0, '1')
      """,
  ]

  with_database_before(:racing_corrections, load + rows, () => scene(hire_staff()))
}

test "a load that was counted wrongly keeps its figures, and its week takes more" {
  // Each is a transaction of its own, and the lower id commits last.
  rows: [Sql] = [
    "select setval('ticket_id_seq', 3)",
    """
      insert into ticket (id, material, week, kind, day, gross_kg, tare_kg, corrects, replaced_kg, recorded_by)
      values (3, 'pet', '2026-12-14', 'inbound', '2026-12-15', 7500, 0, 1, 8000, '1')
      """,
    """
      insert into ticket (id, material, week, kind, day, gross_kg, tare_kg, corrects, replaced_kg, recorded_by)
      values (2, 'pet', '2026-12-14', 'inbound', '2026-12-15', 7000, 0, 1, 8000, '1')
      """,
  ]

  with_stored(rows, people => {
    sheet = download(people.auditor, "tickets.csv", monday)
    expect sheet.only("counted_kg").lines() == ["8000", "-1000", "-500"]
    expect people.figure("inbound_kg") == 6_500

    added = weigh(people.operator, "inbound", 1_000, day: "2026-12-15")
    expect added.status() == 201 and added.int_at("net_kg") == 1_000
    expect people.figure("inbound_kg") == 7_500

    // README.md says how to put such a load right.
    expect correct(people.operator, 1, 7_400).status() == 500
    expect send(ticket_correction(1, 6_500, 7_500)) == "saved"
    expect correct(people.operator, 1, 7_400).status() == 201
    expect people.figure("inbound_kg") == 8_400
  })
}

test "each reply is its caller's own line, whatever ids were imported before an upgrade" {
  id = each(1, 2, 1001)
  rows: [Sql] = [
    """
      insert into ticket (id, material, week, kind, day, gross_kg, tare_kg, corrects, replaced_kg, recorded_by)
      values ({id + 1}, 'pet', '2026-12-14', 'inbound', '2026-12-15', 7000, 0, 1, 8000, '1')
      """,
    """
      insert into deduction (id, material, week, ticket_id, kg, replaced_kg, reason, recorded_by)
      values ({id}, 'pet', '2026-12-14', 1, 300, 0, 'wet', '1')
      """,
    """
      insert into adjustment (id, material, week, kind, kg, reason, recorded_by, status)
      values ({id}, 'pet', '2026-12-14', 'loss', 500, 'fire', '1', 'pending')
      """,
    "insert into opening values ({id + 1}, 'pet', '2026-12-14', 0)",
  ]

  with_stored(rows, people => {
    expect people.figure("inbound_kg") == 7_000 and people.figure("deducted_kg") == 300
    expect_own_replies(people)
  })
}

test "an imported id that has no room after it doesn't stop the books, or become a reply" {
  with_stored([load_with_id(Int.max_value())], people => {
    expect_own_replies(people)
    expect weigh(people.operator, "inbound", 9, day: "2026-12-15").int_at("id") < 10
  })
}

test "a stored time doesn't stop an upgrade, and another program can still clear its week" {
  rows: [Sql] = [
    """
      insert into adjustment (material, week, kind, kg, reason, status, recorded_by, recorded_at)
      values ('pet', '2026-12-14', 'loss', 5, 'fire', 'pending', '1', 'infinity')
      """,
  ]

  with_stored(timed_rows("infinity")[..3] + rows, people => {
    expect people.figure("inbound_kg") == 8_010 and people.figure("deducted_kg") == 10
    expect send(timed_rows("2026-12-22 12:00Z")[5]) == "saved"
    expect close_week(people.manager, 7_995, monday).int_at("imbalance_kg") == 0
  })
}
