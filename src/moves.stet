// Operators move a ticket that was put under the wrong material. A move is two lines: a departure,
// which corrects the ticket to 0 kg, and an arrival, which is a new ticket under the other
// material.
import error
import json { Json }
import server/db { Tx }
import server/http { Created }
import server/row
import server/verbs { Verbs }
import ./access { Operator }
import ./books
import ./calendar { Monday }
import ./lines { TicketLine, TicketVersions }
import ./materials { Material }
import ./tickets
import ./week { Kg, Reason, Ticket }

pub fn add_routes(edit router: http.Router<Text>) {
  router.change("POST /tickets/:id/move", move_ticket)
}

data Move is Json { material: materials.Name, reason: Reason }

// One of a move's lines. It goes in `own_week` unless `material` has closed that. `side` is what a
// refusal calls the material.
data Half { side: Literal, material: Material, own_week: Monday, line: Ticket }

fn move_ticket(operator: Operator, edit tx: Tx, id: Int, move: Move) -> Created<TicketLine> {
  // A move that's answered as done has added one line of each sort, and no more.
  claim books.update.calls.size <= 2
  claim if succeeds {
    any add_half(_, half) returned _ { half.line.corrects is not none }
      and any add_half(_, half) returned _ { half.line.corrects is none }
  }

  // The reply is the ticket that now continues the one that was named.
  claim if succeeds {
    any lines.ticket_versions(_, named) returned found {
      named == id and any lines.successor(_, original) returned some(arrived) {
        original == found.original and result.value == arrived.line()
      }
    }
  }

  // One takes the ticket's latest net weight out of its own material. The other puts its latest
  // readings under the material that was asked for, in the week of its day.
  claim before add_half(_, half) {
    any lines.ticket_versions(_, named) returned found {
      (first, last) = (found.original, (found.corrections.last() else found.original).ticket)
      (material, own_week, line) = (half.material, half.own_week, half.line)
      named == id
        and lines.successor(_, first) returned none
        and (line.kind, line.day) == (last.kind, last.day)
        and line.label == last.label
        and line.grade == last.grade
        and if line.corrects is some(corrected) {
          corrected == first.id.value
            and materials.find(_, first.material) returned material
            and own_week == first.week
            and (line.gross_kg, line.tare_kg) == (0, 0)
            and line.replaced_kg == last.gross_kg - last.tare_kg
        } else {
          line.continues == first.id.value
            and materials.find(_, move.material) returned material
            and 0 <= calendar.days_from(own_week, line.day) <= 6
            and line.day >= material.first_week
            and (line.gross_kg, line.tare_kg, line.replaced_kg) == (last.gross_kg, last.tare_kg, 0)
        }
    }
  }

  claim before add_half(_, half) {
    half.line.recorded_by == operator.id and half.line.reason == move.reason
  }

  // No kilogram is made or lost on the way, and none changes its kind.
  claim before add_half(_, later) {
    every add_half(_, earlier) returned _ {
      (first, second) = (earlier.line, later.line)
      earlier.material.name != later.material.name
        and first.kind == second.kind
        and first.gross_kg + second.gross_kg
          == first.tare_kg + second.tare_kg + first.replaced_kg + second.replaced_kg
    }
  }

  versions = lines.ticket_versions(edit tx, id)
  from = materials.find(edit tx, versions.original.material)
  to = materials.find(edit tx, move.material)
  check_movable(edit tx, versions, from, to)

  (first, second) = in_lock_order(halves(versions, from, to, operator.id, move.reason))
  add_half(edit tx, first)
  add_half(edit tx, second)
  Created(row.required(lines.successor(edit tx, versions.original)).line())
}

inline fn check_movable(edit tx: Tx, versions: TicketVersions, from: Material, to: Material) {
  (original, latest) = (versions.original, versions.latest())
  lines.check_not_moved(edit tx, original)
  if to.name == from.name {
    fail error.new(422, "the ticket is under that material already", code: "same_material")
  }

  if latest.day < to.first_week {
    fail error.conflict(
      "the ticket is dated before that material's first week, so have a manager make that earlier, or correct the ticket to 0 kg and record it again with a later day",
      code: "before_first_week",
    )
  }

  // Deductions stay in the old material's books, and only a grader may change them.
  if lines.deductions_from(edit tx, original.id.value).sum(cut => cut.deduction.counted_kg()) > 0 {
    fail error.conflict(
      "the load has deductions, so have a grader correct them to 0 kg first, and deduct again after the move",
      code: "has_deductions",
    )
  }

  tickets.check_grade(latest)
}

// Returns the departure and the arrival.
fn halves(
  versions: TicketVersions,
  from: Material,
  to: Material,
  operator_id: Str,
  reason: Str,
) -> (Half, Half) {
  (original, latest) = (versions.original, versions.latest())
  restated = Ticket {
    kind: latest.kind,
    day: latest.day,
    label: latest.label,
    grade: latest.grade,
    gross_kg: latest.gross_kg,
    tare_kg: latest.tare_kg,
    recorded_by: operator_id,
    reason,
  }

  departure = Ticket {
    ..restated,
    gross_kg: 0,
    tare_kg: 0,
    corrects: original.id.value,
    replaced_kg: Kg(latest.net_kg()),
    moved_to: to.name.value,
  }

  arrival = Ticket { ..restated, moved_from: from.name.value, continues: original.id.value }
  (
    Half { side: "old", material: from, own_week: original.week, line: departure },
    Half { side: "new", material: to, own_week: calendar.week_of(latest.day), line: arrival },
  )
}

// Each half locks its week. Going in order of name keeps opposite moves from deadlocking.
fn in_lock_order(take pair: (Half, Half)) -> (Half, Half) {
  (one, other) = take pair
  if one.material.name.value < other.material.name.value { (one, other) } else { (other, one) }
}

fn add_half(edit tx: Tx, half: Half) {
  claim if succeeds { week.Week.add_ticket(_, half.line) returned _ }
  claim before week.Week.add_ticket(_, added) { added == half.line }
  claim before books.update(_, whose, monday, _) {
    whose == half.material and books.is_amending_week(monday, half.material, half.own_week)
  }

  monday = books.week_for_amending(edit tx, half.material, half.own_week)
  books.update(edit tx, half.material, monday, (stored, _) => {
    // The week's own refusal wouldn't say which material is full, or what to do.
    if not stored.has_room(half.line.corrects) {
      fail error.conflict(
        "the {half.side} material's week has all the lines that it can hold, so move the ticket once that week has closed",
        code: "week_full",
      )
    }

    stored.add_ticket(half.line)
  })
}
