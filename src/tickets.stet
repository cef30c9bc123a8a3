// Scale operators record weigh tickets.
import error
import json { Json }
import maps
import server/db { Tx }
import server/http { Created, SignedIn }
import server/verbs { Verbs }
import ./access { Operator }
import ./books
import ./calendar { Day, Monday }
import ./lines { DeductionLine, TicketLine }
import ./materials { Material }
import ./plant
import ./week { Kg, Kind, Ticket }

pub fn add_routes(edit router: http.Router<Text>) {
  router.change("POST /tickets", record_ticket)
  router.query("GET /tickets/:id", show_ticket)
}

type Label = Text where not it.is_blank() and it.size <= 100, "must be 1 to 100 bytes of text"

data NewTicket is Json {
  material: materials.Name,
  kind: Kind,
  gross_kg: Kg,
  tare_kg: Kg,
  day: Day? = none,
  label: Label? = none,
  grade: Label? = none,
}

fn record_ticket(operator: Operator, edit tx: Tx, new: NewTicket) -> Created<TicketLine> {
  today = plant.today()
  day = new.day else today
  if day > today {
    fail error.new(422, "that day hasn't come yet", code: "future_day")
  }

  ticket = Ticket {
    kind: new.kind,
    day,
    label: new.label,
    grade: new.grade,
    gross_kg: new.gross_kg,
    tare_kg: new.tare_kg,
    recorded_by: operator.id,
  }

  enter(edit tx, materials.find(edit tx, new.material), calendar.week_of(day), ticket)
}

fn enter(edit tx: Tx, material: Material, monday: Monday, ticket: Ticket) -> Created<TicketLine> {
  if (ticket.kind is :bale) != (ticket.grade is not none) {
    fail error.new(422, "a bale needs a grade, and nothing else has one", code: "bad_grade")
  }

  saved = books.update(edit tx, material, monday, stored => stored.add_ticket(ticket))
  Created(lines.find_ticket(edit tx, maps.last_key(saved.tickets)).line())
}

data History is Json { ticket: TicketLine, deductions: List<DeductionLine> }

fn show_ticket(_: SignedIn<Text>, edit tx: Tx, id: Int) -> History {
  History {
    ticket: lines.find_ticket(edit tx, id).line(),
    deductions: lines.deductions_from(edit tx, id).map(stored => stored.line()),
  }
}
