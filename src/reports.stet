// A week's tickets, deductions, adjustments and balances, as pages of JSON and as CSV downloads.
import csv
import server/db { Page, Tx }
import server/http { Request, Response, SignedIn }
import server/owned
import server/sheets
import server/verbs { Verbs }
import ./balances { Balance }
import ./calendar { Monday }
import ./lines {
  AdjustmentLine, DeductionLine, StoredAdjustment, StoredDeduction, StoredTicket, TicketLine,
}
import ./materials { Filter }
import ./queries

pub fn add_routes(edit router: http.Router<Text>) {
  router.read("GET /weeks/:monday/tickets", list_tickets)
  router.read("GET /weeks/:monday/deductions", list_deductions)
  router.read("GET /weeks/:monday/adjustments", list_adjustments)
  router.read("GET /weeks/:monday/tickets.csv", download_tickets)
  router.read("GET /weeks/:monday/deductions.csv", download_deductions)
  router.read("GET /weeks/:monday/adjustments.csv", download_adjustments)
  router.query("GET /weeks/:monday/balances.csv", download_balances)
}

type Paging = owned.Wanted<500>

fn list_tickets(
  _: SignedIn<Text>,
  request: Request,
  monday: Monday,
  filter: Filter,
  paging: Paging,
) -> Page<TicketLine> {
  queries.check_paged(request)
  rows = lines.tickets_in(monday, db.snapshot(tx => filter.only(edit tx)))
  page = db.page<StoredTicket>(rows, "id", paging.page())
  Page { items: page.items.map(stored => stored.line()), next: page.next }
}

fn list_deductions(
  _: SignedIn<Text>,
  request: Request,
  monday: Monday,
  filter: Filter,
  paging: Paging,
) -> Page<DeductionLine> {
  queries.check_paged(request)
  rows = lines.deductions_in(monday, db.snapshot(tx => filter.only(edit tx)))
  page = db.page<StoredDeduction>(rows, "id", paging.page())
  Page { items: page.items.map(stored => stored.line()), next: page.next }
}

fn list_adjustments(
  _: SignedIn<Text>,
  request: Request,
  monday: Monday,
  filter: Filter,
  paging: Paging,
) -> Page<AdjustmentLine> {
  queries.check_paged(request)
  rows = lines.adjustments_in(monday, db.snapshot(tx => filter.only(edit tx)))
  page = db.page<StoredAdjustment>(rows, "id", paging.page())
  Page { items: page.items.map(stored => stored.line()), next: page.next }
}

// A sheet for people keeps a label or a reason from running as a spreadsheet's formula.
fn new_sheet<T: csv.Csv>() -> csv.Writer {
  var sheet = csv.Writer.for_people(',')
  sheet.write_header<T>()
  sheet
}

fn add_row<T: csv.Csv>(edit sheet: csv.Writer, row: T) {
  sheet.write_record(row) catch _ { panic("each field of these rows fits in a cell") }
}

fn download_tickets(
  _: SignedIn<Text>,
  request: Request,
  monday: Monday,
  filter: Filter,
) -> Response {
  queries.check_unpaged(request)
  var sheet = new_sheet<TicketLine>()
  rows = lines.tickets_in(monday, db.snapshot(tx => filter.only(edit tx)))
  db.each_batch("select * from {rows} found order by id", (batch: List<StoredTicket>) => {
    for stored in batch { add_row(edit sheet, stored.line()) }
  })

  sheets.download("tickets-{monday}.csv", sheet)
}

fn download_deductions(
  _: SignedIn<Text>,
  request: Request,
  monday: Monday,
  filter: Filter,
) -> Response {
  queries.check_unpaged(request)
  var sheet = new_sheet<DeductionLine>()
  rows = lines.deductions_in(monday, db.snapshot(tx => filter.only(edit tx)))
  db.each_batch("select * from {rows} found order by id", (batch: List<StoredDeduction>) => {
    for stored in batch { add_row(edit sheet, stored.line()) }
  })

  sheets.download("deductions-{monday}.csv", sheet)
}

fn download_adjustments(
  _: SignedIn<Text>,
  request: Request,
  monday: Monday,
  filter: Filter,
) -> Response {
  queries.check_unpaged(request)
  var sheet = new_sheet<AdjustmentLine>()
  rows = lines.adjustments_in(monday, db.snapshot(tx => filter.only(edit tx)))
  db.each_batch("select * from {rows} found order by id", (batch: List<StoredAdjustment>) => {
    for stored in batch { add_row(edit sheet, stored.line()) }
  })

  sheets.download("adjustments-{monday}.csv", sheet)
}

fn download_balances(
  _: SignedIn<Text>,
  edit tx: Tx,
  request: Request,
  monday: Monday,
  filter: Filter,
) -> Response {
  queries.check_unpaged(request)
  var sheet = new_sheet<Balance>()
  for balance in balances.of_week(edit tx, monday, filter) { add_row(edit sheet, balance) }
  sheets.download("balances-{monday}.csv", sheet)
}
