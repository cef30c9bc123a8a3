// One material's books for one week, as a plain value, and the ways in which they may change.
import error
import json { Json }
import maps
import sql { Row }
import server/db_group
import ./calendar { Day, Monday }

// Both limits are far beyond any truck or sorting floor.
pub type Kg = Int where 0 <= it <= 1_000_000
pub type StockKg = Int where 0 <= it <= 1_000_000_000

pub type Reason = Text where not it.is_blank() and it.size <= 500, "must be 1 to 500 bytes of text"

// A whole week is loaded for each change to it, so it has a quota of tickets and deductions. A week
// with a wrong weight can't close, so a full one still has room to correct each of its lines.
const max_lines = 20_000
const max_lines_with_corrections = 2 * max_lines
const max_adjustments = 1_000

// A truck's load on its way in, or a bale or a load of residue on its way out.
pub type Kind = inbound | bale | residue
pub Kind is Json
pub Kind is Row

// A correction is a line too. It has the original's id in `corrects`, and in `replaced_kg` the
// weight that had been counted until then. An original replaces 0 kg.
//
// A move is a correction to 0 kg that has the new material in `moved_to`, and an original in that
// material's books that has the old one in `moved_from`, and the old original's id in `continues`.
pub data Ticket {
  kind: Kind,
  day: Day,
  label: Text?,
  grade: Text?,
  gross_kg: Kg,
  tare_kg: Kg,
  recorded_by: Text,
  corrects: Int? = none,
  replaced_kg: Kg = 0,
  reason: Text? = none,
  moved_to: Text? = none,
  moved_from: Text? = none,
  continues: Int? = none,
}

pub Ticket is Row

// Contamination in an inbound ticket's load. It's corrected in the same way as a ticket.
pub data Deduction {
  ticket_id: Int,
  kg: Kg,
  reason: Text,
  recorded_by: Text,
  corrects: Int? = none,
  replaced_kg: Kg = 0,
}

pub Deduction is Row

pub type Direction = loss | gain
pub Direction is Json
pub Direction is Row

pub type AdjustedKg = Int where 1 <= it <= 1_000_000

// A loss or a gain that no scale weighed, as a grader reported it.
pub data Proposal { kind: Direction, kg: AdjustedKg, reason: Text, recorded_by: Text }
pub Proposal is Row

pub type Standing = pending | approved | rejected
pub Standing is Json
pub Standing is Row

// A decision fills in all but the proposal, once.
pub data Adjustment {
  proposal: Proposal,
  status: Standing = :pending,
  decided_by: Text? = none,
  decided_at: Moment? = none,
  rejection_reason: Text? = none,
}

pub Adjustment is Row

pub type Verdict = approve | reject(Reason)

// A total of lines can be negative, if the week corrects an earlier one downward.
pub data Totals {
  inbound_kg: Int,
  deducted_kg: Int,
  bales_kg: Int,
  residue_kg: Int,
  loss_kg: Int,
  gain_kg: Int,
}

pub Totals is Row

pub data Stock { opening_stock_kg: StockKg, closing_stock_kg: StockKg }
pub Stock is Row

pub data Closing { totals: Totals, stock: Stock, tolerance_kg: Kg, closed_by: Text }
pub Closing is Row

// Other modules can only change one by the methods below, so a claim on those calls covers every
// change.
pub type Week {
  pub readonly tickets: Map<Int, Ticket> = Map(),
  pub readonly deductions: Map<Int, Deduction> = Map(),
  pub readonly adjustments: Map<Int, Adjustment> = Map(),
  pub readonly closing: Closing? = none,
}

pub Week is Equal

pub fn Week.empty() -> Week { Week {} }

pub fn Week.tables(edit self, edit group: db_group.Tables) {
  group.row("closing (material, week)", edit @closing)
  group.rows("ticket (material, week, id)", edit @tickets)
  group.rows("deduction (material, week, id)", edit @deductions)
  group.rows("adjustment (material, week, id)", edit @adjustments)
}

// A material's earliest week that hasn't closed, and the stock that it opens with.
pub data OpenWeek { monday: Monday, opening_stock_kg: StockKg }
pub OpenWeek is Row

pub type PerMille = Int where 0 <= it <= 100

// The plant's settings, from which each week's tolerance is worked out.
pub data Tolerance { least_kg: Kg, per_mille: PerMille }

// What the week that begins on `monday` may close under. `books.update` looks these up, so that no
// route gets to choose them.
pub data Terms { monday: Monday, today: Day, first_open: OpenWeek, tolerance: Tolerance }

// ## The balance

pub fn Ticket.net_kg(self) -> Int { @gross_kg - @tare_kg }

// What this line adds to its week's total.
pub fn Ticket.counted_kg(self) -> Int { @net_kg() - @replaced_kg }

pub fn Deduction.counted_kg(self) -> Int { @kg - @replaced_kg }

fn Week.weighed_kg(self, kind: Kind) -> i128 {
  maps.sum(@tickets, ticket => if ticket.kind == kind { ticket.counted_kg() } else { 0 })
}

fn Week.deducted_kg(self) -> i128 { maps.sum(@deductions, deduction => deduction.counted_kg()) }

fn Week.adjusted_kg(self, kind: Direction) -> i128 {
  maps.sum(@adjustments, adjustment => {
    counts = adjustment.status is :approved and adjustment.proposal.kind == kind
    if counts { adjustment.proposal.kg } else { 0 }
  })
}

pub fn Week.totals(self) -> Totals {
  claim result.inbound_kg == scale_kg(self, :inbound)
  claim result.deducted_kg == graded_off_kg(self)
  claim result.bales_kg == scale_kg(self, :bale)
  claim result.residue_kg == scale_kg(self, :residue)
  claim result.loss_kg == signed_off_kg(self, :loss)
  claim result.gain_kg == signed_off_kg(self, :gain)

  Totals {
    inbound_kg: Int(@weighed_kg(:inbound)),
    deducted_kg: Int(@deducted_kg()),
    bales_kg: Int(@weighed_kg(:bale)),
    residue_kg: Int(@weighed_kg(:residue)),
    loss_kg: Int(@adjusted_kg(:loss)),
    gain_kg: Int(@adjusted_kg(:gain)),
  }
}

pub fn totals_of(
  take tickets: Map<Int, Ticket>,
  take deductions: Map<Int, Deduction>,
  take adjustments: Map<Int, Adjustment>,
) -> Totals {
  Week { tickets, deductions, adjustments }.totals()
}

// It's positive if material is missing, and negative if there's more than came in.
pub fn imbalance_kg(totals: Totals, stock: Stock) -> i128 {
  accepted = i128(totals.inbound_kg) - totals.deducted_kg
  shipped = i128(totals.bales_kg) + totals.residue_kg
  written_off = i128(totals.loss_kg) - totals.gain_kg
  accepted - shipped - written_off - (stock.closing_stock_kg - stock.opening_stock_kg)
}

// The largest imbalance that a week with these totals may close with.
pub fn Tolerance.kg_for(self, totals: Totals) -> Kg {
  accepted = i128(totals.inbound_kg) - totals.deducted_kg
  Kg(min(max(accepted * @per_mille / 1_000, i128(@least_kg)), 1_000_000))
}

fn Closing.is_within_tolerance(self) -> Bool {
  -@tolerance_kg <= imbalance_kg(@totals, @stock) <= @tolerance_kg
}

fn Week.has_pending(self) -> Bool {
  @adjustments.any((_, adjustment) => adjustment.status is :pending)
}

// What has to be true of every stored week.
pub fn Week.is_valid(self) -> Bool {
  if @tickets.any((_, ticket) => ticket.tare_kg > ticket.gross_kg) { return false }
  closing = @closing else return true
  closing.is_within_tolerance()
    and not @has_pending()
    and closing.totals.inbound_kg == @weighed_kg(:inbound)
    and closing.totals.deducted_kg == @deducted_kg()
    and closing.totals.bales_kg == @weighed_kg(:bale)
    and closing.totals.residue_kg == @weighed_kg(:residue)
    and closing.totals.loss_kg == @adjusted_kg(:loss)
    and closing.totals.gain_kg == @adjusted_kg(:gain)
}

// The kilograms that came in or were on the floor, and that nothing accounts for. This is for
// claims, so it's worked out from the scale's own readings and the approvals, with none of the
// functions above.
pub spec fn unaccounted_kg(week: Week, stock: Stock) -> Int {
  had = stock.opening_stock_kg + scale_kg(week, :inbound) + signed_off_kg(week, :gain)
  gone = graded_off_kg(week) + scale_kg(week, :bale) + scale_kg(week, :residue)
  had - gone - signed_off_kg(week, :loss) - stock.closing_stock_kg
}

// This is for claims too: the tolerance that the settings give a week.
pub spec fn tolerated_kg(week: Week, tolerance: Tolerance) -> Int {
  share = (accepted_kg(week) * tolerance.per_mille).floor_div(1_000)
  if share < tolerance.least_kg { tolerance.least_kg } else { min(share, 1_000_000) }
}

pub spec fn accepted_kg(week: Week) -> Int { scale_kg(week, :inbound) - graded_off_kg(week) }

pub spec fn is_all_decided(week: Week) -> Bool {
  every _, adjustment in week.adjustments { adjustment.status is :approved | :rejected }
}

spec fn signed_off_kg(week: Week, kind: Direction) -> Int {
  maps.sum(week.adjustments, entry => {
    if entry.status is :approved and entry.proposal.kind == kind { entry.proposal.kg } else { 0 }
  })
}

spec fn graded_off_kg(week: Week) -> Int {
  maps.sum(week.deductions, deduction => deduction.kg - deduction.replaced_kg)
}

spec fn scale_kg(week: Week, kind: Kind) -> Int {
  maps.sum(week.tickets, ticket => {
    if ticket.kind == kind { ticket.gross_kg - ticket.tare_kg - ticket.replaced_kg } else { 0 }
  })
}

// ## Changes

fn Week.check_open(self) {
  if @closing is not none {
    fail error.conflict("that week is closed", code: "week_closed")
  }
}

// Whether the week's quota leaves room for an original, or for a correction of that line.
pub fn Week.has_room(self, corrects: Int?) -> Bool {
  limit = if corrects is none { max_lines } else { max_lines_with_corrections }
  @tickets.size + @deductions.size < limit
}

fn Week.check_room(self, corrects: Int?) {
  if not @has_room(corrects) {
    fail error.conflict("that week has all the lines that it can hold", code: "week_full")
  }
}

spec fn takes_line(week: Week, corrects: Int?) -> Bool {
  size = week.tickets.size + week.deductions.size
  week.closing is none and (size < 20_000 or (corrects is not none and size < 40_000))
}

pub fn Week.add_ticket(edit self, ticket: Ticket) {
  claim succeeds == (ticket.tare_kg <= ticket.gross_kg and takes_line(old self, ticket.corrects))

  // The ticket counts once, toward its own kind alone.
  claim every kind: Kind {
    added = if succeeds and kind == ticket.kind {
      ticket.gross_kg - ticket.tare_kg - ticket.replaced_kg
    } else {
      0
    }

    scale_kg(self, kind) == scale_kg(old self, kind) + added
  }

  if ticket.tare_kg > ticket.gross_kg {
    fail error.new(422, "the tare is more than the gross", code: "tare_exceeds_gross")
  }

  @check_open()
  @check_room(ticket.corrects)
  maps.add(edit @tickets, ticket)
}

pub fn Week.add_deduction(edit self, deduction: Deduction) {
  claim succeeds == takes_line(old self, deduction.corrects)
  claim every stock: Stock {
    taken = if succeeds { deduction.kg - deduction.replaced_kg } else { 0 }
    unaccounted_kg(self, stock) == unaccounted_kg(old self, stock) - taken
  }

  @check_open()
  @check_room(deduction.corrects)
  maps.add(edit @deductions, deduction)
}

pub fn Week.propose(edit self, proposal: Proposal) {
  claim succeeds == ((old @closing) is none and (old @adjustments).size < 1_000)
  claim if succeeds {
    any _, added in @adjustments { added.proposal == proposal }
  }

  // A proposal counts for nothing by itself.
  claim every kind: Direction { signed_off_kg(self, kind) == signed_off_kg(old self, kind) }

  @check_open()
  if @adjustments.size >= max_adjustments {
    fail error.conflict("that week has all the adjustments that it can hold", code: "week_full")
  }

  maps.add(edit @adjustments, Adjustment { proposal })
}

// `id` has to be one of this week's adjustments.
pub fn Week.decide(edit self, id: Int, verdict: Verdict, decided_by: Str, decided_at: Moment) {
  // A pending adjustment can be decided however full its open week is.
  claim succeeds
    == ((old @closing) is none and (old @adjustments).get(id)?.status == some(Standing.pending))
  claim if succeeds {
    @adjustments.get(id) is some(decided) and decided.decided_by == decided_by and match verdict {
      :approve => decided.status is :approved and decided.rejection_reason is none
      :reject(reason) => decided.status is :rejected and decided.rejection_reason == reason
    }
  }

  claim every other: Int {
    if other != id { @adjustments.get(other) == (old @adjustments).get(other) }
  }

  // An approval counts once, toward its own kind alone, and a rejection not at all.
  claim every kind: Direction {
    if (old @adjustments).get(id) is some(named) {
      counts = succeeds and verdict is :approve and named.proposal.kind == kind
      added = if counts { named.proposal.kg } else { 0 }
      signed_off_kg(self, kind) == signed_off_kg(old self, kind) + added
    }
  }

  found = @adjustments.get(id) else panic("an adjustment never leaves its week")
  if found.status is not :pending {
    fail error.conflict("that adjustment has been decided", code: "already_decided")
  }

  @check_open()
  @adjustments[id] = Adjustment {
    proposal: found.proposal,
    status: if verdict is :approve { :approved } else { :rejected },
    decided_by,
    decided_at,
    rejection_reason: if verdict is :reject(reason) { reason } else { none },
  }
}

pub fn Week.close(edit self, terms: Terms, closing_stock_kg: StockKg, closed_by: Str) {
  spec counted = Stock { opening_stock_kg: terms.first_open.opening_stock_kg, closing_stock_kg }
  spec allowed_kg = tolerated_kg(old self, terms.tolerance)
  claim succeeds
    == ((old @closing) is none
      and calendar.days_from(terms.monday, terms.today) >= 7
      and terms.monday == terms.first_open.monday
      and is_all_decided(old self)
      and -allowed_kg <= unaccounted_kg(old self, counted) <= allowed_kg)
  claim if succeeds {
    @closing is some(closed)
      and closed.stock == counted
      and closed.tolerance_kg == allowed_kg
      and closed.closed_by == closed_by
  }

  @check_open()

  // If a week could close early, the trucks that came later in it would have nowhere to go.
  if terms.monday >= calendar.week_of(terms.today) {
    fail error.conflict("that week isn't over", code: "week_not_over")
  }

  if terms.monday != terms.first_open.monday {
    fail error.conflict("an earlier week has to close first", code: "earlier_week_open")
  }

  if @has_pending() {
    fail error.conflict("an adjustment has to be decided first", code: "adjustment_pending")
  }

  stock = Stock { opening_stock_kg: terms.first_open.opening_stock_kg, closing_stock_kg }
  totals = @totals()
  closing = Closing { totals, stock, tolerance_kg: terms.tolerance.kg_for(totals), closed_by }
  if not closing.is_within_tolerance() {
    imbalance = Int(imbalance_kg(totals, stock))
    fail error.conflict(
      "the imbalance is {imbalance} kg, and the tolerance is {closing.tolerance_kg} kg",
      code: "out_of_tolerance",
    )
  }

  @closing = closing
}
