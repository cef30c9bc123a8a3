// A week's tickets, deductions, adjustments and balances, as lists in JSON and as CSV downloads.
import csv
import sql
import server/db { Page, Tx }
import server/http { Response }
import server/sheets
import server/verbs { Verbs }
import ./balances { Balance }
import ./lines { Stored, StoredAdjustment, StoredDeduction, StoredTicket }
import ./queries { PageQuery, WeekQuery }

pub fn add_routes(edit router: http.Router<Text>) {
  // A generic function can't be a handler, so each of these calls one from a closure.
  router.read("GET /weeks/:monday/tickets", (query: PageQuery) => as_page<StoredTicket>(query))
  router.read(
    "GET /weeks/:monday/deductions",
    (query: PageQuery) => as_page<StoredDeduction>(query),
  )
  router.read(
    "GET /weeks/:monday/adjustments",
    (query: PageQuery) => as_page<StoredAdjustment>(query),
  )
  router.read("GET /weeks/:monday/tickets.csv", (query: WeekQuery) => as_sheet<StoredTicket>(query))
  router.read(
    "GET /weeks/:monday/deductions.csv",
    (query: WeekQuery) => as_sheet<StoredDeduction>(query),
  )
  router.read(
    "GET /weeks/:monday/adjustments.csv",
    (query: WeekQuery) => as_sheet<StoredAdjustment>(query),
  )
  router.query("GET /weeks/:monday/balances.csv", download_balances)

  // This has the same limits as the routes that change a week.
  router.with(http.Options { cpu: 5s, memory: 640 << 20 }, group => {
    group.query("GET /weeks/:monday/balances", list_balances)
  })
}

// ## Tickets, deductions and adjustments

fn asked_for<S: Stored>(query: WeekQuery) -> sql.Rows<S> {
  lines.in_week<S>(query.monday, db.snapshot(tx => query.only(edit tx)))
}

fn as_page<S: Stored>(query: PageQuery) -> Page<S.Line> {
  page = db.page<S>(asked_for<S>(query.week), "id", query.page)
  Page { items: page.items.map(stored => stored.line()), next: page.next }
}

fn as_sheet<S: Stored>(query: WeekQuery) -> Response {
  var sheet = new_sheet<S.Line>()
  db.each_batch("select * from {asked_for<S>(query)} found order by id", (batch: List<S>) => {
    for stored in batch { add_row(edit sheet, stored.line()) }
  })

  sheets.download("{S.plural}-{query.monday}.csv", sheet)
}

// ## Balances

fn list_balances(query: WeekQuery, edit tx: Tx) -> List<Balance> {
  only = query.only(edit tx)
  balances.of_week(edit tx, query.monday, only)
}

fn download_balances(query: WeekQuery, edit tx: Tx) -> Response {
  var sheet = new_sheet<Balance>()
  for balance in list_balances(query, edit tx) { add_row(edit sheet, balance) }
  sheets.download("balances-{query.monday}.csv", sheet)
}

// ## Sheets

// A sheet for people keeps a label or a reason from running as a spreadsheet's formula.
fn new_sheet<T: csv.Csv>() -> csv.Writer {
  var sheet = csv.Writer.for_people(',')
  sheet.write_header<T>()
  sheet
}

fn add_row<T: csv.Csv>(edit sheet: csv.Writer, row: T) {
  sheet.write_record(row) catch _ { panic("each field of these rows fits in a cell") }
}
