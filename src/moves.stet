// Operators move a ticket that was put under the wrong material.
import error
import json { Json }
import server/db { Tx }
import server/http { Created }
import server/verbs { Verbs }
import ./access { Operator }
import ./books
import ./calendar { Monday }
import ./lines { TicketLine }
import ./materials { Material }
import ./tickets
import ./week { Kg, Reason, Ticket }

pub fn add_routes(edit router: http.Router<Text>) {
  router.change("POST /tickets/:id/move", move_ticket)
}

data Move is Json { material: materials.Name, reason: Reason }

fn move_ticket(operator: Operator, edit tx: Tx, id: Int, move: Move) -> Created<TicketLine> {
  // A move that's answered as done has entered one line of each sort, and no more.
  claim books.update.calls.size <= 2
  claim if succeeds {
    any enter(_, _, _, line) returned _ { line.corrects is not none }
      and any enter(_, _, _, line) returned reply { line.corrects is none and reply == result }
  }

  // One takes the ticket's latest net weight out of its own material. The other puts its latest
  // readings under the material that was asked for, in the week of its day.
  claim before enter(_, material, own_week, line) {
    any lines.ticket_versions(_, named) returned found {
      (first, last) = (found.original, (found.corrections.last() else found.original).ticket)
      named == id
        and lines.successor(_, first) returned none
        and (line.kind, line.day) == (last.kind, last.day)
        and line.label == last.label
        and line.grade == last.grade
        and if line.corrects is some(corrected) {
          corrected == first.id.value
            and materials.find(_, first.material) returned material
            and own_week == first.week
            and (line.gross_kg, line.tare_kg) == (0, 0)
            and line.replaced_kg == last.gross_kg - last.tare_kg
        } else {
          line.continues == first.id.value
            and materials.find(_, move.material) returned material
            and 0 <= calendar.days_from(own_week, line.day) <= 6
            and line.day >= material.first_week
            and (line.gross_kg, line.tare_kg, line.replaced_kg) == (last.gross_kg, last.tare_kg, 0)
        }
    }
  }

  claim before enter(_, _, _, line) {
    line.recorded_by == operator.id and line.reason == move.reason
  }

  // No kilogram is made or lost on the way, and none changes its kind.
  claim before enter(_, whose, _, second) {
    every enter(_, other, _, first) returned _ {
      other.name != whose.name
        and first.kind == second.kind
        and first.gross_kg + second.gross_kg
          == first.tare_kg + second.tare_kg + first.replaced_kg + second.replaced_kg
    }
  }

  versions = lines.ticket_versions(edit tx, id)
  (original, latest) = (versions.original, versions.latest())
  from = materials.find(edit tx, original.material)
  to = materials.find(edit tx, move.material)
  lines.check_not_moved(edit tx, original)
  if to.name == from.name {
    fail error.new(422, "the ticket is under that material already", code: "same_material")
  }

  if latest.day < to.first_week {
    fail error.conflict(
      "the ticket is dated before that material's first week, so have a manager make that earlier, or correct the ticket to 0 kg and record it again with a later day",
      code: "before_first_week",
    )
  }

  // Deductions stay in the old material's books, and only a grader may change them.
  if lines.deductions_from(edit tx, original.id.value).sum(cut => cut.deduction.counted_kg()) > 0 {
    fail error.conflict(
      "the load has deductions, so have a grader correct them to 0 kg first, and deduct again after the move",
      code: "has_deductions",
    )
  }

  restated = Ticket {
    kind: latest.kind,
    day: latest.day,
    label: latest.label,
    grade: latest.grade,
    gross_kg: latest.gross_kg,
    tare_kg: latest.tare_kg,
    recorded_by: operator.id,
    reason: move.reason,
  }

  arrival = Ticket { ..restated, moved_from: from.name.value, continues: original.id.value }
  departure = Ticket {
    ..restated,
    gross_kg: 0,
    tare_kg: 0,
    corrects: original.id.value,
    replaced_kg: Kg(latest.net_kg()),
    moved_to: to.name.value,
  }

  // Each line locks its week. Going in order of name keeps opposite moves from deadlocking.
  leaves_first = from.name.value < to.name.value
  if leaves_first { _ = enter(edit tx, from, original.week, departure) }
  arrived = enter(edit tx, to, calendar.week_of(latest.day), arrival)
  if not leaves_first { _ = enter(edit tx, from, original.week, departure) }
  arrived
}

fn enter(edit tx: Tx, material: Material, own_week: Monday, line: Ticket) -> Created<TicketLine> {
  claim if succeeds { week.Week.add_ticket(_, line) returned _ }
  claim before tickets.enter(_, whose, monday, added) {
    whose == material and added == line and books.is_amending_week(monday, material, own_week)
  }

  monday = books.week_for_amending(edit tx, material, own_week)
  tickets.enter(edit tx, material, monday, line) catch error.Error(refusal) {
    if refusal.client_code() != "week_full" { fail refusal }
    side: Literal = if line.moved_to is none { "new" } else { "old" }
    fail error.conflict(
      "the {side} material's week has all the lines that it can hold, so move the ticket once that week has closed",
      code: "week_full",
    )
  }
}
