// The tables, and the rules that the database keeps about them.
import server/db
import server/idempotency_sql
import server/members_sql
import server/session_sql

pub type Migrations {}

// At startup the server runs any of these that it hasn't run before. To change a table, add a step
// at the end, and never edit one that has run.
pub Migrations is db.Schema {
  steps = [
    db.app_id("ce1a16e274824633"),
    idempotency_sql.create_table,
    members_sql.create_table,
    session_sql.create_table,
    db.step(
      "create_material",
      """
        create table material (
          name text primary key,
          first_week date not null check (extract(isodow from first_week) = 1),
          opening_stock_kg bigint not null check (opening_stock_kg >= 0))
        """,
    ),
  ]
}
