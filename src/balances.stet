// A material's balance for a week, and closing it.
import csv { Csv }
import json { Json }
import sql { Row }
import server/db { Tx }
import server/http
import server/members_sql
import server/row_ids { Id }
import server/verbs { Verbs }
import ./access { Manager, Materials }
import ./books
import ./calendar { Monday }
import ./materials { Material }
import ./plant
import ./week { Closing, StockKg, Totals }

pub fn add_routes(edit router: http.Router<Text>) {
  router.change("POST /weeks/:monday/balances/:name/close", close)
}

pub type Status = open | closed

// An open week has no closing stock or imbalance yet, and no opening stock until the week before
// it has closed.
pub data Balance {
  material: Id<Materials>,
  week: Monday,
  status: Status,
  inbound_kg: Int,
  deducted_kg: Int,
  bales_kg: Int,
  residue_kg: Int,
  opening_stock_kg: Int? = none,
  closing_stock_kg: Int? = none,
  imbalance_kg: Int? = none,
  tolerance_kg: Int,
  closed_by: Text? = none,
  closed_at: Moment? = none,
  loss_kg: Int,
  gain_kg: Int,
}

pub Balance is Json { writes_null = true }
pub Balance is Csv

fn open_balance(material: Material, monday: Monday, totals: Totals) -> Balance {
  Balance {
    material: material.name,
    week: monday,
    status: :open,
    inbound_kg: totals.inbound_kg,
    deducted_kg: totals.deducted_kg,
    bales_kg: totals.bales_kg,
    residue_kg: totals.residue_kg,
    tolerance_kg: plant.tolerance().kg_for(totals),
    loss_kg: totals.loss_kg,
    gain_kg: totals.gain_kg,
  }
}

data StoredClosing is Row { closing: Closing, closer_name: Text, closed_at: Moment }

fn balance(edit tx: Tx, material: Material, monday: Monday) -> Balance {
  found = tx.one<StoredClosing>("""
    select closing.*, closer.name as closer_name from {access.closings()}
    join {members_sql.member_names()} closer on closer.id = closing.closed_by
    where closing.material = {material.name} and closing.week = {monday}
    """)

  if found is some(StoredClosing { closing, closer_name, closed_at }) {
    return Balance {
      ..open_balance(material, monday, closing.totals),
      status: :closed,
      opening_stock_kg: closing.stock.opening_stock_kg,
      closing_stock_kg: closing.stock.closing_stock_kg,
      imbalance_kg: Int(week.imbalance_kg(closing.totals, closing.stock)),
      tolerance_kg: closing.tolerance_kg,
      closed_by: closer_name,
      closed_at,
    }
  }

  var so_far = open_balance(material, monday, books.totals(edit tx, material, monday))
  open = books.first_open_week(edit tx, material)
  if open.monday == monday { so_far.opening_stock_kg = open.opening_stock_kg }
  so_far
}

// The balance of one material, or else of each, if its books had begun by then.
pub fn of_week(edit tx: Tx, monday: Monday, only: Material?) -> List<Balance> {
  asked: List<Material> = if only is some(material) { [material] } else { materials.list(edit tx) }
  var balances = List<Balance>()
  for material in asked {
    if material.first_week <= monday { balances.push(balance(edit tx, material, monday)) }
  }

  balances
}

data StockCount is Json { closing_stock_kg: StockKg }

fn close(
  manager: Manager,
  edit tx: Tx,
  monday: Monday,
  name: materials.Name,
  count: StockCount,
) -> Balance {
  // It closes the week that was asked for, with the stock that this manager counted.
  claim before books.update(_, found, named, _) {
    materials.find(_, name) returned found and named == monday
  }

  claim before week.Week.close(_, _, counted_kg, closed_by) {
    counted_kg == count.closing_stock_kg and closed_by == manager.id
  }

  material = materials.find(edit tx, name)
  books.update(edit tx, material, monday, (stored, terms) => {
    stored.close(terms, count.closing_stock_kg, manager.id)
  })

  balance(edit tx, material, monday)
}
