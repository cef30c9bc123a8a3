// Operators move a ticket that was put under the wrong material.
import error
import json { Json }
import server/db { Tx }
import server/http { Created }
import server/verbs { Verbs }
import ./access { Operator }
import ./books
import ./calendar { Monday }
import ./lines { TicketLine }
import ./materials { Material }
import ./tickets
import ./week { Kg, Reason, Ticket }

pub fn add_routes(edit router: http.Router<Text>) {
  router.change("POST /tickets/:id/move", move_ticket)
}

data Move is Json { material: materials.Name, reason: Reason }

fn move_ticket(operator: Operator, edit tx: Tx, id: Int, move: Move) -> Created<TicketLine> {
  versions = lines.ticket_versions(edit tx, id)
  (original, latest) = (versions.original, versions.latest())
  from = materials.find(edit tx, original.material)
  to = materials.find(edit tx, move.material)
  lines.check_not_moved(edit tx, original)
  if to.name == from.name {
    fail error.new(422, "the ticket is under that material already", code: "same_material")
  }

  if latest.day < to.first_week {
    fail error.conflict(
      "the ticket is dated before that material's first week, so have a manager make that earlier, or correct the ticket to 0 kg and record it again with a later day",
      code: "before_first_week",
    )
  }

  // Deductions stay in the old material's books, and only a grader may change them.
  if lines.deductions_from(edit tx, original.id.value).sum(cut => cut.deduction.counted_kg()) > 0 {
    fail error.conflict(
      "the load has deductions, so have a grader correct them to 0 kg first, and deduct again after the move",
      code: "has_deductions",
    )
  }

  restated = Ticket {
    kind: latest.kind,
    day: latest.day,
    label: latest.label,
    grade: latest.grade,
    gross_kg: latest.gross_kg,
    tare_kg: latest.tare_kg,
    recorded_by: operator.id,
    reason: move.reason,
  }

  arrival = Ticket { ..restated, moved_from: from.name.value, continues: original.id.value }
  departure = Ticket {
    ..restated,
    gross_kg: 0,
    tare_kg: 0,
    corrects: original.id.value,
    replaced_kg: Kg(latest.net_kg()),
    moved_to: to.name.value,
  }

  // Each line locks its week. Going in order of name keeps opposite moves from deadlocking.
  leaves_first = from.name.value < to.name.value
  if leaves_first { _ = enter(edit tx, from, original.week, departure) }
  arrived = enter(edit tx, to, calendar.week_of(latest.day), arrival)
  if not leaves_first { _ = enter(edit tx, from, original.week, departure) }
  arrived
}

fn enter(edit tx: Tx, material: Material, own_week: Monday, line: Ticket) -> Created<TicketLine> {
  monday = books.week_for_amending(edit tx, material, own_week)
  tickets.enter(edit tx, material, monday, line) catch error.Error(refusal) {
    if refusal.client_code() != "week_full" { fail refusal }
    side: Literal = if line.moved_to is none { "new" } else { "old" }
    fail error.conflict(
      "the {side} material's week has all the lines that it can hold, so move the ticket once that week has closed",
      code: "week_full",
    )
  }
}
