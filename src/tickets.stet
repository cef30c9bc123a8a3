// Scale operators record weigh tickets, and correct them.
import error
import json { Json }
import server/db { Tx }
import server/http { Created, SignedIn }
import server/verbs { Verbs }
import ./access { Operator }
import ./books
import ./calendar { Day, Monday }
import ./lines { DeductionLine, StoredTicket, TicketLine }
import ./materials { Material }
import ./plant
import ./week { Kg, Kind, Reason, Ticket }

pub fn add_routes(edit router: http.Router<Text>) {
  router.change("POST /tickets", record_ticket)
  router.change("POST /tickets/:id/corrections", correct_ticket)
  router.query("GET /tickets/:id", show_ticket)
}

type Label = Text where not it.is_blank() and it.size <= 100, "must be 1 to 100 bytes of text"

data NewTicket is Json {
  material: materials.Name,
  kind: Kind,
  gross_kg: Kg,
  tare_kg: Kg,
  day: Day? = none,
  label: Label? = none,
  grade: Label? = none,
}

fn record_ticket(operator: Operator, edit tx: Tx, new: NewTicket) -> Created<TicketLine> {
  claim books.update.calls.size <= 1

  // A ticket goes in its material's books, in the week of its day, which isn't in the future.
  claim before save_ticket(_, material, monday, ticket) {
    materials.find(_, new.material) returned material
      and 0 <= calendar.days_from(monday, ticket.day) <= 6
      and any plant.today returned today {
        ticket.day == (new.day else today) and ticket.day <= today
      }
  }

  // It has the scale's readings, and counts in full.
  claim before save_ticket(_, _, _, ticket) {
    (ticket.kind, ticket.gross_kg, ticket.tare_kg) == (new.kind, new.gross_kg, new.tare_kg)
      and ticket.corrects is none
      and ticket.replaced_kg == 0
      and ticket.recorded_by == operator.id
  }

  today = plant.today()
  day = new.day else today
  if day > today {
    fail error.new(422, "that day hasn't come yet", code: "future_day")
  }

  ticket = Ticket {
    kind: new.kind,
    day,
    label: new.label,
    grade: new.grade,
    gross_kg: new.gross_kg,
    tare_kg: new.tare_kg,
    recorded_by: operator.id,
  }

  save_ticket(edit tx, materials.find(edit tx, new.material), calendar.week_of(day), ticket)
}

// These are the weights as they should have been, and not the differences.
data Correction is Json {
  gross_kg: Kg,
  tare_kg: Kg,
  reason: Reason,
  label: Label? = none,
  grade: Label? = none,
}

fn correct_ticket(
  operator: Operator,
  edit tx: Tx,
  id: Int,
  new: Correction,
) -> Created<TicketLine> {
  claim books.update.calls.size <= 1

  // A correction names the original, and goes in its books, in an open week that's no earlier.
  claim before save_ticket(_, material, monday, ticket) {
    any lines.ticket_versions(_, named) returned found {
      named == id
        and ticket.corrects == found.original.id.value
        and materials.find(_, found.original.material) returned material
        and books.is_amending_week(monday, material, found.original.week)
    }
  }

  // It has the new readings, and replaces the net weight of the ticket's last line.
  claim before save_ticket(_, _, _, ticket) {
    (ticket.gross_kg, ticket.tare_kg) == (new.gross_kg, new.tare_kg)
      and ticket.recorded_by == operator.id
      and any lines.ticket_versions returned found {
        last = (found.corrections.last() else found.original).ticket
        ticket.replaced_kg == last.gross_kg - last.tare_kg
          and (ticket.kind, ticket.day) == (last.kind, last.day)
      }
  }

  // A ticket that has been moved isn't corrected.
  claim before save_ticket {
    any lines.ticket_versions returned found { lines.successor(_, found.original) returned none }
  }

  versions = lines.ticket_versions(edit tx, id)
  lines.check_not_moved(edit tx, versions.original)
  latest = versions.latest()
  correction = Ticket {
    kind: latest.kind,
    day: latest.day,
    label: new.label else latest.label,
    grade: new.grade else latest.grade,
    gross_kg: new.gross_kg,
    tare_kg: new.tare_kg,
    recorded_by: operator.id,
    corrects: versions.original.id.value,
    replaced_kg: Kg(latest.net_kg()),
    reason: new.reason,
  }

  material = materials.find(edit tx, versions.original.material)
  monday = books.week_for_amending(edit tx, material, versions.original.week)
  save_ticket(edit tx, material, monday, correction)
}

fn save_ticket(
  edit tx: Tx,
  material: Material,
  monday: Monday,
  ticket: Ticket,
) -> Created<TicketLine> {
  claim before books.update(_, whose, which, _) { whose == material and which == monday }
  claim before week.Week.add_ticket(_, added) { added == ticket }

  check_grade(ticket)
  books.update(edit tx, material, monday, (stored, _) => stored.add_ticket(ticket))
  Created(lines.just_added<StoredTicket>(edit tx).line())
}

pub fn check_grade(ticket: Ticket) {
  if (ticket.kind is :bale) != (ticket.grade is not none) {
    fail error.new(422, "a bale needs a grade, and nothing else has one", code: "bad_grade")
  }
}

data History is Json {
  ticket: TicketLine,
  corrections: List<TicketLine>,
  deductions: List<DeductionLine>,
  continued_by: TicketLine?,
}

fn show_ticket(_: SignedIn<Text>, edit tx: Tx, id: Int) -> History {
  versions = lines.ticket_versions(edit tx, id)
  History {
    ticket: versions.original.line(),
    corrections: versions.corrections.map(stored => stored.line()),
    deductions: lines.deductions_from(edit tx, versions.original.id.value)
      .map(stored => stored.line()),
    continued_by: lines.successor(edit tx, versions.original).map(stored => stored.line()),
  }
}
