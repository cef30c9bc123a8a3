// The materials that the plant sorts. Each has its own books.
import error
import json { Json }
import sql { Row }
import time { Date }
import server/db { Tx }
import server/http { Created, SignedIn }
import server/members_sql
import server/row_ids { Id }
import server/verbs { Verbs }
import ./access { Manager, Materials }
import ./calendar { Monday }
import ./week { Reason, StockKg }

pub fn add_routes(edit router: http.Router<Text>) {
  router.query("GET /materials", list_materials)
  router.change("POST /materials", add_material)
  router.change("PUT /materials/:name", set_opening)

  // This has no pages, and a very long list takes more than the default 250 ms.
  router.with(http.Options { cpu: 5s }, group => {
    group.query("GET /materials/:name/openings", list_openings)
  })
}

// A name has one spelling, and needs no escaping in a path.
pub type Name = Text where is_name(it), "must be 1 to 40 lower-case letters, digits or dashes"

fn is_name(text: Str) -> Bool {
  1 <= text.size <= 40 and text.bytes.all(byte => byte is 'a'..='z' | '0'..='9' | '-')
}

// Its books begin in `first_week`, with `opening_stock_kg` on the floor.
pub data Material is Json, Row {
  name: Id<Materials>,
  first_week: Monday,
  opening_stock_kg: StockKg,
}

pub fn find(edit tx: Tx, name: Str) -> Material {
  tx.one<Material>("select * from {access.materials()} where name = {name}")
    else fail error.not_found("there's no such material")
}

pub fn list(edit tx: Tx) -> List<Material> {
  tx.all<Material>("select * from {access.materials()} order by name")
}

fn list_materials(_: SignedIn<Text>, edit tx: Tx) -> List<Material> { list(edit tx) }

data NewMaterial is Json { name: Name, first_week: Monday, opening_stock_kg: StockKg }

fn add_material(manager: Manager, edit tx: Tx, new: NewMaterial) -> Created<Material> {
  claim if succeeds { record_opening(manager, _, result.value, none) returned _ }
  claim record_opening.calls.size <= 1

  inserted = tx.execute_one<Material>("""
    insert into {access.materials_to_change(manager)} (name, first_week, opening_stock_kg)
    values ({new.name}, {new.first_week}, {new.opening_stock_kg})
    on conflict (name) do nothing returning *
    """)
  added = inserted else fail error.conflict("there's a material of that name", code: "name_taken")
  record_opening(manager, edit tx, added, none)
  Created(added)
}

// ## Openings

data NewOpening is Json { first_week: Monday, opening_stock_kg: StockKg, reason: Reason? = none }

// Without this, a slip in either value would keep the first week from ever closing.
fn set_opening(manager: Manager, edit tx: Tx, name: Name, new: NewOpening) -> Material {
  claim if succeeds { record_opening(manager, _, result, new.reason) returned _ }
  claim record_opening.calls.size <= 1

  changed = error.found(tx.execute_one<Material>("""
    update {access.materials_to_change(manager)}
    set first_week = {new.first_week}, opening_stock_kg = {new.opening_stock_kg}
    where name = {name} returning *
    """))
  record_opening(manager, edit tx, changed, new.reason)
  changed
}

// `written` is a row that this transaction has just written, and so holds the lock on. That puts a
// material's openings in the order that they took effect.
fn record_opening(manager: Manager, edit tx: Tx, written: Material, reason: Reason?) {
  tx.execute("""
    insert into {access.openings_to_add(manager)}
      (material, first_week, opening_stock_kg, reason, recorded_by)
    values ({written.name}, {written.first_week}, {written.opening_stock_kg}, {reason}, {manager.id})
    """)
}

// A material from before openings were kept begins with one that has no recorder or time. Its
// figures may be from before their limits too.
data Opening is Row {
  first_week: Date,
  opening_stock_kg: Int,
  reason: Text?,
  recorded_by: Text?,
  recorded_at: Moment?,
}

Opening is Json { writes_null = true }

fn list_openings(_: SignedIn<Text>, edit tx: Tx, name: Name) -> List<Opening> {
  material = find(edit tx, name)
  tx.all<Opening>("""
    select first_week, opening_stock_kg, reason, recorder.name as recorded_by, recorded_at
    from {access.openings()}
    left join {members_sql.member_names()} recorder on recorder.id = opening.recorded_by
    where material = {material.name} order by opening.id
    """)
}
