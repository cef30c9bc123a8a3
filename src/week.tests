import time { Date }

const monday = Monday(Date { year: 2027, month: 2, day: 15 })

fn ticket(kind: Kind, gross_kg: Kg, tare_kg: Kg = 0) -> Ticket {
  Ticket { kind, day: monday, label: "T-1", grade: none, gross_kg, tare_kg, recorded_by: "olga" }
}

fn stock(opening_stock_kg: StockKg, closing_stock_kg: StockKg) -> Stock {
  Stock { opening_stock_kg, closing_stock_kg }
}

fn terms(opening_stock_kg: StockKg, least_kg: Kg, per_mille: PerMille = 0) -> Terms {
  today = Day(Date { year: 2027, month: 2, day: 22 })
  tolerance = Tolerance { least_kg, per_mille }
  Terms { monday, today, first_open: OpenWeek { monday, opening_stock_kg }, tolerance }
}

// 10,000 kg came in, and 8,500 kg were deducted or went out.
fn busy_week() -> Week {
  var week = Week {}
  week.add_ticket(ticket(:inbound, 14_000, 8_000))
  week.add_ticket(ticket(:inbound, 12_000, 8_000))
  week.add_ticket(ticket(:bale, 7_020, 20))
  week.add_ticket(ticket(:residue, 3_200, 2_000))
  week.add_deduction(Deduction { ticket_id: 1, kg: 300, reason: "wet", recorded_by: "gus" })
  week
}

expect busy_week().totals() == Totals {
  inbound_kg: 10_000,
  deducted_kg: 300,
  bales_kg: 7_000,
  residue_kg: 1_200,
  loss_kg: 0,
  gain_kg: 0,
}

expect imbalance_kg(busy_week().totals(), stock(500, 2_000)) == 0
expect imbalance_kg(busy_week().totals(), stock(500, 1_900)) == 100

test "a tare may equal the gross, but not exceed it" {
  var week = Week {}
  week.add_ticket(ticket(:inbound, 8_000, 8_000))
  expect week.add_ticket(ticket(:inbound, 8_000, 8_001)) fails error.Error { status: 422, .. }
  expect week.tickets.size == 1
}

test "a week closes at the tolerance in either direction, and not a kilogram past it" {
  var week = busy_week()
  (counted_kg, closes) = each((1_949, false), (1_950, true), (2_050, true), (2_051, false))
  week.close(terms(500, 50), StockKg(counted_kg), "meg") catch _ {}
  expect (week.closing is not none) == closes and week.is_valid()
}

test "a tolerance is a share of what was accepted, rounded down and kept between its limits" {
  (inbound_kg, deducted_kg, least_kg, per_mille, expected_kg) = each(
    (400_000, 10_001, 50, 10, 3_899),
    (400_000, 10_000, 50, 10, 3_900),
    (400_000, 0, 50, 0, 50),
    (5_099, 0, 50, 10, 50),
    (5_100, 0, 50, 10, 51),
    (-900_000, 0, 0, 100, 0),
    (0, -900, 0, 100, 90),  // An earlier week's deduction was withdrawn.
    (9_999_999, 0, 50, 100, 999_999),
    (40_000_000_000, 0, 50, 100, 1_000_000),
  )

  totals = Totals { ..busy_week().totals(), inbound_kg, deducted_kg }
  tolerance = Tolerance { least_kg: Kg(least_kg), per_mille: PerMille(per_mille) }
  expect tolerance.kg_for(totals) == expected_kg
}

test "a week with no lines closes if the stock hasn't moved" {
  var week = Week {}
  expect week.close(terms(500, 0), 499, "meg") fails error.Error { status: 409, .. }
  week.close(terms(500, 0), 500, "meg")
}

test "a correction counts its difference, even if that makes a total negative" {
  var week = Week {}
  week.add_ticket(Ticket { ..ticket(:bale, 400), corrects: 1, replaced_kg: 450 })
  expect week.totals().bales_kg == -50
  week.close(terms(0, 0), 50, "meg")
}

test "a closed week takes nothing more" {
  var week = busy_week()
  week.close(terms(500, 50), 2_000, "meg")
  closed = copy week
  deduction = Deduction { ticket_id: 1, kg: 0, reason: "wet", recorded_by: "gus" }
  expect week.add_ticket(ticket(:bale, 0)) fails error.Error { status: 409, .. }
  expect week.add_deduction(deduction) fails error.Error { status: 409, .. }
  expect week.propose(proposal(:loss, 1)) fails error.Error { status: 409, .. }
  expect week.close(terms(500, 50), 2_001, "meg") fails error.Error { status: 409, .. }
  expect week == closed
}

test "a slip in the last ticket that a week takes can be corrected, so that the week closes" {
  var week = Week {}
  for _ in 1..20_000 { week.add_ticket(ticket(:inbound, 10)) }
  week.add_ticket(ticket(:bale, 4_000))
  expect week.add_ticket(ticket(:inbound, 10)) fails error.Error { status: 409, .. }

  week.add_ticket(Ticket { ..ticket(:bale, 400), corrects: 20_000, replaced_kg: 4_000 })
  week.close(terms(0, 50), 199_990 - 400, "meg")
}

// A ticket of this kind, or with none a deduction. It may have been corrected once already.
data Slip { kind: Kind?, kg: Kg, was_corrected: Bool }

fn Week.enter(edit self, kind: Kind?, kg: Kg, corrects: Int? = none, replaced_kg: Kg = 0) {
  if kind is some(weighed) {
    return @add_ticket(Ticket { ..ticket(weighed, kg), corrects, replaced_kg })
  }

  @add_deduction(Deduction {
    ticket_id: 1,
    kg,
    reason: "wet",
    recorded_by: "gus",
    corrects,
    replaced_kg,
  })
}

test "whatever filled a week, all of it can be withdrawn, and the week then closes" {
  set_time_limit(2m)
  (kind, was_corrected) = (each(Kind.inbound, none), each(false, true))
  slips = [
    Slip { kind, kg: 900, was_corrected },
    Slip { kind: each(Kind.bale, Kind.residue, none), kg: 70, was_corrected: false },
  ]

  var week = Week {}, entered = List<Slip>()
  loop {
    slip = slips[entered.size % slips.size]
    week.enter(slip.kind, slip.kg) catch error.Error { status: 409, .. } { break }
    entered.push(slip)
    if slip.was_corrected { week.enter(slip.kind, slip.kg, entered.size, slip.kg) }
  }

  expect week.tickets.size + week.deductions.size >= 20_000
  for at, slip in entered { week.enter(slip.kind, 0, at + 1, slip.kg) }
  week.close(terms(500, 0), 500, "meg")
}

fn proposal(kind: Direction, kg: AdjustedKg) -> Proposal {
  Proposal { kind, kg, reason: "fire", recorded_by: "gus" }
}

test "a week has room for 1,000 adjustments and 20,000 lines, whichever come first" {
  var week = Week {}
  week.propose(proposal(:loss, 1))
  for _ in 0..20_000 { week.add_ticket(ticket(:inbound, 10)) }
  for _ in 1..1_000 { week.propose(proposal(:gain, 1)) }
  expect week.propose(proposal(:loss, 1)) fails error.Error { status: 409, .. }

  // Each can still be decided, which makes no more room.
  for id in week.adjustments.keys() { week.decide(id, :reject("no fire"), "meg", Clock.now()) }
  expect week.propose(proposal(:loss, 1)) fails error.Error { status: 409, .. }
  week.close(terms(0, 0), 200_000, "meg")
}
