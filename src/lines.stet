// Reads stored tickets, deductions and adjustments, as callers see them.
import csv { Csv }
import error
import json { Json }
import sql { Row }
import server/db { Tx }
import server/members_sql
import server/row
import server/row_ids { Id }
import ./access { Adjustments, Deductions, Tickets }
import ./calendar { Day, Monday }
import ./materials { Material }
import ./week { Adjustment, Deduction, Direction, Kind, Standing, Ticket }

// A ticket, a deduction or an adjustment, as the database has it. Its `Line` is what a caller sees,
// and `plural` names its download.
pub trait Stored: Row + sql.Named + Owned {
  type Line: Json + Csv + Owned
  const plural: Str
  const id_sequence: Str
  rows() -> sql.Rows<Self>
  line(self) -> Self.Line
}

// A week's rows, of one material or else of all.
pub fn in_week<S: Stored>(monday: Monday, only: Material?) -> sql.Rows<S> {
  rows = S.rows().where("week = {monday}")
  if only is some(material) { rows.where("material = {material.name}") } else { rows }
}

// The row that this transaction has just added. That needn't have the highest id, since another
// program may once have imported a higher one. So this asks `currval` for the last id that this
// connection drew, which no other writer can affect.
pub fn just_added<S: Stored>(edit tx: Tx) -> S {
  row.required(
    tx.one<S>("select * from {S.rows()} found where id = (select currval({S.id_sequence}::text))")
  )
}

// ## Tickets

pub data StoredTicket {
  id: Id<Tickets>,
  material: Text,
  week: Monday,
  ticket: Ticket,
  recorder_name: Text,
  recorded_at: Moment,
}

pub StoredTicket is Row

// This has nothing that a later line could change, so a closed week always reads the same.
pub data TicketLine {
  id: Id<Tickets>,
  material: Text,
  week: Monday,
  day: Day,
  kind: Kind,
  label: Text?,
  grade: Text?,
  gross_kg: Int,
  tare_kg: Int,
  net_kg: Int,
  counted_kg: Int,
  corrects: Int?,
  reason: Text?,
  recorded_by: Text,
  recorded_at: Moment,
  moved_to: Text?,
  moved_from: Text?,
  continues: Int?,
}

pub TicketLine is Json { writes_null = true }
pub TicketLine is Csv

pub StoredTicket is Stored {
  Line = TicketLine
  plural = "tickets"
  id_sequence = "ticket_id_seq"

  fn rows() -> sql.Rows<StoredTicket> {
    """
      select ticket.*, recorder.name as recorder_name from {access.tickets()}
      join {members_sql.member_names()} recorder on recorder.id = ticket.recorded_by
      """
  }

  fn line(self) -> TicketLine {
    TicketLine {
      id: @id,
      material: @material,
      week: @week,
      day: @ticket.day,
      kind: @ticket.kind,
      label: @ticket.label,
      grade: @ticket.grade,
      gross_kg: @ticket.gross_kg,
      tare_kg: @ticket.tare_kg,
      net_kg: @ticket.net_kg(),
      counted_kg: @ticket.counted_kg(),
      corrects: @ticket.corrects,
      reason: @ticket.reason,
      recorded_by: @recorder_name,
      recorded_at: @recorded_at,
      moved_to: @ticket.moved_to,
      moved_from: @ticket.moved_from,
      continues: @ticket.continues,
    }
  }
}

pub fn find_ticket(edit tx: Tx, id: Int) -> StoredTicket {
  tx.find<StoredTicket>(StoredTicket.rows(), id) else fail error.not_found("there's no such ticket")
}

// A ticket as it was first recorded, and its corrections, oldest first.
pub data TicketVersions { original: StoredTicket, corrections: List<StoredTicket> }

// `id` may be the original's or a correction's.
pub fn ticket_versions(edit tx: Tx, id: Int) -> TicketVersions {
  var original = find_ticket(edit tx, id)
  if original.ticket.corrects is some(first_id) { original = find_ticket(edit tx, first_id) }
  corrections = tx.all<StoredTicket>(
    "select * from {StoredTicket.rows()} found where corrects = {original.id} order by id"
  )
  TicketVersions { original, corrections }
}

pub fn TicketVersions.latest(self) -> Ticket { (@corrections.last() else @original).ticket }

// The ticket that continues this original under another material, if it has been moved.
pub fn successor(edit tx: Tx, original: StoredTicket) -> StoredTicket? {
  tx.one<StoredTicket>("select * from {StoredTicket.rows()} found where continues = {original.id}")
}

// Another line about a ticket that has been moved would count its weight in two materials.
pub fn check_not_moved(edit tx: Tx, original: StoredTicket) {
  if successor(edit tx, original) is some(moved) {
    fail error.conflict(
      "that ticket has been moved, so use ticket {moved.id.value} instead",
      code: "ticket_moved",
    )
  }
}

// ## Deductions

pub data StoredDeduction {
  id: Id<Deductions>,
  material: Text,
  week: Monday,
  deduction: Deduction,
  recorder_name: Text,
  recorded_at: Moment,
}

pub StoredDeduction is Row

pub data DeductionLine {
  id: Id<Deductions>,
  material: Text,
  week: Monday,
  ticket_id: Int,
  kg: Int,
  counted_kg: Int,
  corrects: Int?,
  reason: Text,
  recorded_by: Text,
  recorded_at: Moment,
}

pub DeductionLine is Json { writes_null = true }
pub DeductionLine is Csv

pub StoredDeduction is Stored {
  Line = DeductionLine
  plural = "deductions"
  id_sequence = "deduction_id_seq"

  fn rows() -> sql.Rows<StoredDeduction> {
    """
      select deduction.*, recorder.name as recorder_name from {access.deductions()}
      join {members_sql.member_names()} recorder on recorder.id = deduction.recorded_by
      """
  }

  fn line(self) -> DeductionLine {
    DeductionLine {
      id: @id,
      material: @material,
      week: @week,
      ticket_id: @deduction.ticket_id,
      kg: @deduction.kg,
      counted_kg: @deduction.counted_kg(),
      corrects: @deduction.corrects,
      reason: @deduction.reason,
      recorded_by: @recorder_name,
      recorded_at: @recorded_at,
    }
  }
}

pub fn find_deduction(edit tx: Tx, id: Int) -> StoredDeduction {
  tx.find<StoredDeduction>(StoredDeduction.rows(), id)
    else fail error.not_found("there's no such deduction")
}

// The deduction as it now stands. `id` may be the original's or a correction's.
pub fn latest_deduction(edit tx: Tx, id: Int) -> StoredDeduction {
  named = find_deduction(edit tx, id)
  corrected = tx.one<StoredDeduction>("""
    select * from {StoredDeduction.rows()} found where corrects = {named.original_id()}
    order by id desc limit 1
    """)
  corrected else named
}

pub fn StoredDeduction.original_id(self) -> Int { @deduction.corrects else @id.value }

pub fn deductions_from(edit tx: Tx, ticket_id: Int) -> List<StoredDeduction> {
  tx.all<StoredDeduction>(
    "select * from {StoredDeduction.rows()} found where ticket_id = {ticket_id} order by id"
  )
}

// ## Adjustments

pub data StoredAdjustment {
  id: Id<Adjustments>,
  material: Text,
  week: Monday,
  adjustment: Adjustment,
  recorder_name: Text,
  recorded_at: Moment,
  decider_name: Text?,
}

pub StoredAdjustment is Row

pub data AdjustmentLine {
  id: Id<Adjustments>,
  material: Text,
  week: Monday,
  kind: Direction,
  kg: Int,
  reason: Text,
  status: Standing,
  recorded_by: Text,
  recorded_at: Moment,
  decided_by: Text?,
  decided_at: Moment?,
  rejection_reason: Text?,
}

pub AdjustmentLine is Json { writes_null = true }
pub AdjustmentLine is Csv

pub StoredAdjustment is Stored {
  Line = AdjustmentLine
  plural = "adjustments"
  id_sequence = "adjustment_id_seq"

  fn rows() -> sql.Rows<StoredAdjustment> {
    """
      select adjustment.*, recorder.name as recorder_name, decider.name as decider_name
      from {access.adjustments()}
      join {members_sql.member_names()} recorder on recorder.id = adjustment.recorded_by
      left join {members_sql.member_names()} decider on decider.id = adjustment.decided_by
      """
  }

  fn line(self) -> AdjustmentLine {
    AdjustmentLine {
      id: @id,
      material: @material,
      week: @week,
      kind: @adjustment.proposal.kind,
      kg: @adjustment.proposal.kg,
      reason: @adjustment.proposal.reason,
      status: @adjustment.status,
      recorded_by: @recorder_name,
      recorded_at: @recorded_at,
      decided_by: @decider_name,
      decided_at: @adjustment.decided_at,
      rejection_reason: @adjustment.rejection_reason,
    }
  }
}

pub fn find_adjustment(edit tx: Tx, id: Int) -> StoredAdjustment {
  tx.find<StoredAdjustment>(StoredAdjustment.rows(), id)
    else fail error.not_found("there's no such adjustment")
}
