// Scale operators record weigh tickets, and correct them.
import error
import json { Json }
import maps
import server/db { Tx }
import server/http { Created, SignedIn }
import server/verbs { Verbs }
import ./access { Operator }
import ./books
import ./calendar { Day, Monday }
import ./lines { DeductionLine, TicketLine }
import ./materials { Material }
import ./plant
import ./week { Kg, Kind, Reason, Ticket }

pub fn add_routes(edit router: http.Router<Text>) {
  router.change("POST /tickets", record_ticket)
  router.change("POST /tickets/:id/corrections", correct_ticket)
  router.query("GET /tickets/:id", show_ticket)
}

type Label = Text where not it.is_blank() and it.size <= 100, "must be 1 to 100 bytes of text"

data NewTicket is Json {
  material: materials.Name,
  kind: Kind,
  gross_kg: Kg,
  tare_kg: Kg,
  day: Day? = none,
  label: Label? = none,
  grade: Label? = none,
}

fn record_ticket(operator: Operator, edit tx: Tx, new: NewTicket) -> Created<TicketLine> {
  today = plant.today()
  day = new.day else today
  if day > today {
    fail error.new(422, "that day hasn't come yet", code: "future_day")
  }

  ticket = Ticket {
    kind: new.kind,
    day,
    label: new.label,
    grade: new.grade,
    gross_kg: new.gross_kg,
    tare_kg: new.tare_kg,
    recorded_by: operator.id,
  }

  enter(edit tx, materials.find(edit tx, new.material), calendar.week_of(day), ticket)
}

// These are the weights as they should have been, and not the differences.
data Correction is Json {
  gross_kg: Kg,
  tare_kg: Kg,
  reason: Reason,
  label: Label? = none,
  grade: Label? = none,
}

fn correct_ticket(
  operator: Operator,
  edit tx: Tx,
  id: Int,
  new: Correction,
) -> Created<TicketLine> {
  versions = lines.ticket_versions(edit tx, id)
  latest = versions.latest()
  correction = Ticket {
    kind: latest.kind,
    day: latest.day,
    label: new.label else latest.label,
    grade: new.grade else latest.grade,
    gross_kg: new.gross_kg,
    tare_kg: new.tare_kg,
    recorded_by: operator.id,
    corrects: versions.original.id.value,
    replaced_kg: Kg(latest.net_kg()),
    reason: new.reason,
  }

  material = materials.find(edit tx, versions.original.material)
  monday = books.week_for_amending(edit tx, material, versions.original.week)
  enter(edit tx, material, monday, correction)
}

fn enter(edit tx: Tx, material: Material, monday: Monday, ticket: Ticket) -> Created<TicketLine> {
  if (ticket.kind is :bale) != (ticket.grade is not none) {
    fail error.new(422, "a bale needs a grade, and nothing else has one", code: "bad_grade")
  }

  saved = books.update(edit tx, material, monday, (stored, _) => stored.add_ticket(ticket))
  Created(lines.find_ticket(edit tx, maps.last_key(saved.tickets)).line())
}

data History is Json {
  ticket: TicketLine,
  corrections: List<TicketLine>,
  deductions: List<DeductionLine>,
}

fn show_ticket(_: SignedIn<Text>, edit tx: Tx, id: Int) -> History {
  versions = lines.ticket_versions(edit tx, id)
  History {
    ticket: versions.original.line(),
    corrections: versions.corrections.map(stored => stored.line()),
    deductions: lines.deductions_from(edit tx, versions.original.id.value)
      .map(stored => stored.line()),
  }
}
