// Keeps each material's weeks in the database. Every change to a week goes through `update`.
import error
import sql { Row }
import server/db { Tx }
import server/db_group
import ./calendar { Monday }
import ./materials { Material }
import ./plant
import ./week { Adjustment, Deduction, OpenWeek, Terms, Ticket, Totals, Week }
import ./access

// These claims are proved for each change that any route passes to `update`.
fn keep_rules(
  edit stored: Week,
  terms: Terms,
  change: pure fn(edit Week, Terms) fails error.Error,
) {
  claim if succeeds and (old stored).is_valid() { stored.is_valid() }

  // A closed week never changes.
  claim if succeeds and (old stored).closing is not none { stored == old stored }

  // A week closes only within the tolerance that the plant's settings give it, and records that.
  claim if succeeds and (old stored).closing is none and stored.closing is some(closing) {
    -closing.tolerance_kg <= week.unaccounted_kg(stored, closing.stock) <= closing.tolerance_kg
      and closing.tolerance_kg == week.tolerated_kg(stored, terms.tolerance)
  }

  // Whatever the settings, a closing hides no more than the fixed weight or a tenth of what came
  // in.
  claim if succeeds and (old stored).closing is none and stored.closing is some(closing) {
    hidden_kg = week.unaccounted_kg(stored, closing.stock).abs()
    hidden_kg <= terms.tolerance.least_kg or 10 * hidden_kg <= week.accepted_kg(stored)
  }

  // Only the earliest open week closes, and from the stock that it opened with.
  claim if succeeds and (old stored).closing is none and stored.closing is some(closing) {
    terms.monday == terms.first_open.monday
      and closing.stock.opening_stock_kg == terms.first_open.opening_stock_kg
  }

  // A week closes only once its Sunday is over.
  claim if succeeds and (old stored).closing is none and stored.closing is not none {
    calendar.days_from(terms.monday, terms.today) >= 7
  }

  // A week closes only once each of its adjustments has been decided.
  claim if succeeds and (old stored).closing is none and stored.closing is not none {
    week.is_all_decided(stored)
  }

  // No line is edited or removed, even in an open week.
  claim every id: Int {
    if succeeds and (old stored).tickets.get(id) is some(ticket) {
      stored.tickets.get(id) == some(ticket)
    }
  }

  claim every id: Int {
    if succeeds and (old stored).deductions.get(id) is some(deduction) {
      stored.deductions.get(id) == some(deduction)
    }
  }

  // No proposal is edited or removed, and a decision is final.
  claim every id: Int {
    if succeeds and (old stored).adjustments.get(id) is some(was) {
      stored.adjustments.get(id) is some(now)
        and now.proposal == was.proposal
        and (was.status is :pending or now == was)
    }
  }

  // No request both proposes an adjustment and decides it.
  claim every id: Int {
    if succeeds
        and not (old stored).adjustments.has(id)
        and stored.adjustments.get(id) is some(new) {
      new.status is :pending
    }
  }

  // No line or adjustment is entered twice.
  claim if succeeds {
    stored.tickets.size + stored.deductions.size + stored.adjustments.size
      <= (old stored).tickets.size
        + (old stored).deductions.size
        + (old stored).adjustments.size
        + 1
  }

  // A new table won't compile until it's listed here. Decide what its rules are then.
  Week { tickets: _, deductions: _, adjustments: _, closing: _ } = stored
  change(edit stored, terms)
}

// Locks one material's week, and changes it.
pub fn update(
  edit tx: Tx,
  material: Material,
  monday: Monday,
  change: pure fn(edit Week, Terms) fails error.Error,
) {
  claim db_group.update.calls.size <= 1

  // A change is judged by its own week's terms, as the plant and the database give them.
  claim before keep_rules(_, given, _) {
    given.monday == monday
      and plant.today returned given.today
      and first_open_week(_, material) returned given.first_open
      and plant.tolerance returned given.tolerance
  }

  if monday < material.first_week {
    fail error.conflict("that's before the material's first week", code: "before_first_week")
  }

  terms = Terms {
    monday,
    today: plant.today(),
    first_open: first_open_week(edit tx, material),
    tolerance: plant.tolerance(),
  }

  key = db_group.key([material.name.value, "{monday}"])
  _ = db_group.update(edit tx, key, Week.empty(), Week.tables, Week.is_valid, stored => {
    keep_rules(edit stored, terms, change)
  })
}

data TicketRow is Row { id: Int, ticket: Ticket }
data DeductionRow is Row { id: Int, deduction: Deduction }
data AdjustmentRow is Row { id: Int, adjustment: Adjustment }

// Adds up a week's lines and adjustments so far, without locking it.
pub fn totals(edit tx: Tx, material: Material, monday: Monday) -> Totals {
  tickets = tx.all<TicketRow>(
    "select * from {access.tickets()} where material = {material.name} and week = {monday}"
  )
  deductions = tx.all<DeductionRow>(
    "select * from {access.deductions()} where material = {material.name} and week = {monday}"
  )
  adjustments = tx.all<AdjustmentRow>(
    "select * from {access.adjustments()} where material = {material.name} and week = {monday}"
  )
  week.totals_of(
    Map.of(tickets, row => (row.id, row.ticket)),
    Map.of(deductions, row => (row.id, row.deduction)),
    Map.of(adjustments, row => (row.id, row.adjustment)),
  )
}

// A material's weeks close in order, so all before this one are closed, and none after it is.
pub fn first_open_week(edit tx: Tx, material: Material) -> OpenWeek {
  after_last_closed = tx.one<OpenWeek>("""
    select week + 7 as monday, closing_stock_kg as opening_stock_kg from {access.closings()}
    where material = {material.name} order by week desc limit 1
    """)
  after_last_closed
    else OpenWeek { monday: material.first_week, opening_stock_kg: material.opening_stock_kg }
}

// Where a line about a ticket goes: in the ticket's own week, or if that's closed, the next open
// one.
pub fn week_for_amending(edit tx: Tx, material: Material, ticket_week: Monday) -> Monday {
  claim if succeeds { is_amending_week(result, material, ticket_week) }

  open = first_open_week(edit tx, material).monday
  if ticket_week < open { open } else { ticket_week }
}

// Whether `monday` is the earliest week that's open and isn't before the ticket's.
pub spec fn is_amending_week(monday: Monday, material: Material, ticket_week: Monday) -> Bool {
  any first_open_week(_, asked) returned open {
    asked == material
      and monday.day_number() == max(ticket_week.day_number(), open.monday.day_number())
  }
}
