// Another program writes to the database beside the server, with none of its rules turned off.
import settings
import sql
import tasks
import server/db
import server/scenarios { Reply, wait }
import ./balances { close_week }
import ./deductions { deduct, revise }
import ./main { with_one_load }
import ./tickets { correct }

with scenarios

const monday = "2026-12-14"

// ## Corrections

// Sends a statement, and commits after a pause. Returns "saved" or "refused".
fn send(statement: Sql, pause: Duration = 0s, is_serializable: Bool = false) -> Text {
  url = settings.parse_postgres("postgres://app@127.0.0.1:5432/app?sslmode=disable")
    else panic("that's test_db.url")
  level = if is_serializable { db.all_serializable() } else { db.all_read_committed() }
  with db.Pool = db.new_pool(), db.Db = db.open(url, level) {
    db.transaction_no_retry(tx => {
      written = tx.execute_and_count(db.unchecked(statement))
      expect written > 0
      wait(pause)
    }) catch _ {
      return "refused"
    }
  }

  "saved"
}

// Sends the request a second before the statement is committed. Returns how each ended.
fn overlap(statement: Sql, request: concurrent fn() -> Reply) -> Text {
  endings = tasks.map_index(2, i => {
    if i == 0 { return send(statement, 1100ms) }
    wait(100ms)
    "{request().status()}"
  })

  endings.join(" ")
}

fn ticket_correction(id: Int, replaced_kg: Int, kg: Int) -> Sql {
  """
    insert into ticket (
      material, week, kind, day, gross_kg, tare_kg, corrects, replaced_kg, reason, recorded_by)
    select material, week, kind, day, {kg}, 0, id, {replaced_kg}, 'scale', recorded_by
    from ticket where id = {id}
    """
}

fn deduction_correction(id: Int, replaced_kg: Int, kg: Int) -> Sql {
  """
    insert into deduction (material, week, ticket_id, kg, corrects, replaced_kg, reason, recorded_by)
    select material, week, ticket_id, {kg}, id, {replaced_kg}, 'scale', recorded_by
    from deduction where id = {id}
    """
}

test "of two corrections of a load at once, only one counts" {
  with_one_load(people => {
    olga = people.operator
    endings = overlap(ticket_correction(1, 8_000, 7_000), () => correct(olga, 1, 7_500))
    expect people.figure("inbound_kg") == 7_500
    expect endings == "refused 201"
    expect correct(olga, 1, 7_400).status() == 201
    expect close_week(people.manager, 7_400, monday).int_at("imbalance_kg") == 0
  })
}

test "a deduction that's withdrawn twice at once is withdrawn once" {
  with_one_load(people => {
    gus = people.grader
    cut = deduct(gus, 1, 300).int_at("id")
    endings = overlap(deduction_correction(cut, 300, 0), () => revise(gus, cut, 0))
    expect people.figure("deducted_kg") == 0
    expect endings == "refused 201"
    expect revise(gus, cut, 100).status() == 201
    expect people.figure("deducted_kg") == 100 and people.figure("tolerance_kg") == 79
  })
}
