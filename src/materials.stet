// The materials that the plant sorts. Each has its own books.
import error
import json { Json }
import sql { Row }
import server/db { Tx }
import server/http { Created, SignedIn }
import server/row_ids { Id }
import server/verbs { Verbs }
import ./access { Manager, Materials }
import ./calendar { Monday }
import ./week { StockKg }

pub fn add_routes(edit router: http.Router<Text>) {
  router.query("GET /materials", list_materials)
  router.change("POST /materials", add_material)
  router.change("PUT /materials/:name", set_opening)
}

// A name has one spelling, and needs no escaping in a path.
pub type Name = Text where is_name(it), "must be 1 to 40 lower-case letters, digits or dashes"

fn is_name(text: Str) -> Bool {
  1 <= text.size <= 40 and text.bytes.all(byte => byte is 'a'..='z' | '0'..='9' | '-')
}

// Its books begin in `first_week`, with `opening_stock_kg` on the floor.
pub data Material is Json, Row {
  name: Id<Materials>,
  first_week: Monday,
  opening_stock_kg: StockKg,
}

pub fn find(edit tx: Tx, name: Str) -> Material {
  tx.one<Material>("select * from {access.materials()} where name = {name}")
    else fail error.not_found("there's no such material")
}

pub fn list(edit tx: Tx) -> List<Material> {
  tx.all<Material>("select * from {access.materials()} order by name")
}

fn list_materials(_: SignedIn<Text>, edit tx: Tx) -> List<Material> { list(edit tx) }

data NewMaterial is Json { name: Name, first_week: Monday, opening_stock_kg: StockKg }

fn add_material(manager: Manager, edit tx: Tx, new: NewMaterial) -> Created<Material> {
  added = tx.execute_one<Material>("""
    insert into {access.materials_to_change(manager)} (name, first_week, opening_stock_kg)
    values ({new.name}, {new.first_week}, {new.opening_stock_kg})
    on conflict (name) do nothing returning *
    """)
  Created(added else fail error.conflict("there's a material of that name", code: "name_taken"))
}

data Opening is Json { first_week: Monday, opening_stock_kg: StockKg }

// Without this, a slip in either value would keep the first week from ever closing.
fn set_opening(manager: Manager, edit tx: Tx, name: Name, opening: Opening) -> Material {
  error.found(tx.execute_one<Material>("""
    update {access.materials_to_change(manager)}
    set first_week = {opening.first_week}, opening_stock_kg = {opening.opening_stock_kg}
    where name = {name} returning *
    """))
}
