// Lets a test write to the database as another program would, with none of its rules turned off and
// no week's lock.
import settings
import sql
import tasks
import server/db
import server/scenarios { Reply, wait }

// psql uses the first, and the server uses the second.
pub type Isolation = read_committed | serializable

// With `at_once`, the statement and its commit share a round trip, and a conflict is tried again.
// With `after`, the statement has to write a row, its transaction then stays open for that long,
// and a conflict is a refusal.
pub type Commit = at_once | after(Duration)

// Sends a statement in a transaction of its own. Returns "saved" or "refused".
pub fn send(
  statement: Sql,
  isolation: Isolation = :read_committed,
  commit: Commit = :after(0s),
) -> Text {
  url = settings.parse_postgres("postgres://app@127.0.0.1:5432/app?sslmode=disable")
    else panic("that's test_db.url")
  level = if isolation is :serializable { db.all_serializable() } else { db.all_read_committed() }
  with db.Pool = db.new_pool(), db.Db = db.open(url, level) {
    match commit {
      :at_once => db.transaction(tx => tx.execute(db.unchecked(statement)))
      :after(pause) => db.transaction_no_retry(tx => {
        written = tx.execute_and_count(db.unchecked(statement))
        expect written > 0
        wait(pause)
      })
    } catch _ {
      return "refused"
    }
  }

  "saved"
}

// Sends the request a second before the statement is committed. Returns how each ended.
pub fn overlap(statement: Sql, request: concurrent fn() -> Reply) -> Text {
  endings = tasks.map_index(2, i => {
    if i == 0 { return send(statement, commit: :after(1100ms)) }
    wait(100ms)
    "{request().status()}"
  })

  endings.join(" ")
}

// ## Statements

pub fn ticket_correction(id: Int, replaced_kg: Int, kg: Int) -> Sql {
  """
    insert into ticket (
      material, week, kind, day, gross_kg, tare_kg, corrects, replaced_kg, reason, recorded_by)
    select material, week, kind, day, {kg}, 0, id, {replaced_kg}, 'scale', recorded_by
    from ticket where id = {id}
    """
}

pub fn deduction_correction(id: Int, replaced_kg: Int, kg: Int) -> Sql {
  """
    insert into deduction (material, week, ticket_id, kg, corrects, replaced_kg, reason, recorded_by)
    select material, week, ticket_id, {kg}, id, {replaced_kg}, 'scale', recorded_by
    from deduction where id = {id}
    """
}
