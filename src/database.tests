import sql
import server/scenarios
import ./main { People, with_plant }
import ./other_program { send }
import ./replies { openings }
import ./requests {
  add_material, adjust, approval, close_week, correct, deduct, move, rejection, revise, weigh,
}
import ./week { Kg, StockKg }

fn is_saved(statement: Sql) -> Bool { send(statement, :serializable, :at_once) == "saved" }

// Unless `day` is given, an original is dated on its week's Monday, and a correction as its
// original is.
fn ticket(
  week: Str,
  tare_kg: Int = 0,
  corrects: Int? = none,
  replaced_kg: Int = 0,
  day: Str? = none,
  kind: Str = "inbound",
  grade: Str? = none,
  gross_kg: Int = 800,
) -> Sql {
  """
    insert into ticket (
      material, week, kind, day, grade, gross_kg, tare_kg, corrects, replaced_kg, recorded_by)
    select material, {week}::date, {kind},
      coalesce({day}::date, (select day from ticket where id = {corrects}), {week}::date),
      {grade}, {gross_kg}, {tare_kg}, {corrects}, {replaced_kg}, recorded_by
    from ticket where id = 1
    """
}

fn deduction(
  week: Str,
  corrects: Int? = none,
  replaced_kg: Int = 0,
  ticket_id: Int = 1,
  material: Str = "pet",
) -> Sql {
  """
    insert into deduction (material, week, ticket_id, kg, corrects, replaced_kg, reason, recorded_by)
    select {material}, {week}::date, {ticket_id}, 5, {corrects}, {replaced_kg}, reason, recorded_by
    from deduction where id = 1
    """
}

// `totals` are the inbound, deducted, bale and residue weights.
fn closing(
  week: Str,
  opening_stock_kg: Int,
  totals: [Int; 4] = [0; 4],
  stock_change_kg: Int = 0,
  tolerance_kg: Int = 0,
  loss_kg: Int = 0,
  gain_kg: Int = 0,
) -> Sql {
  """
    insert into closing
    select material, {week}::date, {totals[0]}, {totals[1]}, {totals[2]}, {totals[3]},
      {opening_stock_kg}, {opening_stock_kg + stock_change_kg}, {tolerance_kg}, closed_by,
      now(), {loss_kg}, {gain_kg}
    from closing where week = '2027-02-15'
    """
}

// Ticket 1 weighs 900 kg, deduction 1 takes 30 kg off it, and their week has closed.
fn with_closed_week(scene: fn(People)) {
  with_plant(people => {
    _ = deduct(people.grader, weigh(people.operator, "inbound", 900).int_at("id"), 30)
    expect close_week(people.manager, 1_370).status() == 200
    scene(people)
  })
}

test "the database refuses any change to a closed week" with scenarios {
  with_closed_week(_ => {
    expect not is_saved(ticket("2027-02-15")) and is_saved(ticket("2027-02-22"))
    expect not is_saved(deduction("2027-02-15")) and is_saved(deduction("2027-02-22"))
    expect not is_saved("update ticket set gross_kg = 901")
    expect not is_saved("update deduction set kg = 1")
    expect not is_saved("update closing set tolerance_kg = 99")
    expect not is_saved("delete from ticket where id <> 1")
    expect not is_saved("delete from deduction")
    expect not is_saved("delete from closing")
    expect not is_saved("truncate closing")
    expect not is_saved("truncate deduction")
    expect not is_saved("truncate ticket cascade")
    expect not is_saved("truncate material cascade")
  })
}

test "the database refuses opening figures that leave no trace" with scenarios {
  with_plant(_ => {
    expect not is_saved("update material set opening_stock_kg = 499")
    expect not is_saved("update material set first_week = '2027-02-22'")
    expect not is_saved("insert into material values ('tin', '2027-02-15', 0)")
    expect not is_saved("delete from material")
  })
}

// Lists an opening for pet, and gives its books `used_kg`.
fn reopening(listed_kg: Int, used_kg: Int) -> Sql {
  """
    with changed as (update material set opening_stock_kg = {used_kg} returning *)
    insert into opening (material, first_week, opening_stock_kg)
    select name, first_week, {listed_kg} from changed
    """
}

test "the database keeps every opening, and the books on the last one" with scenarios {
  with_plant(people => {
    expect not is_saved(reopening(400, 500)) and not is_saved(reopening(500, 400))
    expect is_saved(reopening(400, 400))
    expect not is_saved("update material set opening_stock_kg = 500")  // That's an earlier one's.
    expect not is_saved("""
      insert into opening (material, first_week, opening_stock_kg) values ('pet', '2027-02-22', 400)
      """)
    expect not is_saved("update opening set reason = 'recounted'")
    expect not is_saved("delete from opening where opening_stock_kg = 500")
    expect not is_saved("truncate opening")
    expect openings(people.auditor, "pet")
      == ["2027-02-15 500 null meg", "2027-02-15 400 null null"]
  })
}

test "the database refuses a line that's impossible or counted twice" with scenarios {
  with_closed_week(_ => {
    week = "2027-02-22"
    expect not is_saved(ticket(week, tare_kg: 801))
    expect not is_saved(ticket(week, replaced_kg: 900))
    expect is_saved(ticket(week, corrects: 1, replaced_kg: 900))
    expect not is_saved(ticket(week, corrects: 1, replaced_kg: 900))
    expect is_saved(deduction(week, corrects: 1, replaced_kg: 30))
    expect not is_saved(deduction(week, corrects: 1, replaced_kg: 30))
  })
}

test "the database refuses a closing that skips a week or loses stock" with scenarios {
  with_closed_week(_ => {
    expect not is_saved(closing("2027-03-01", 1_370))
    expect not is_saved(closing("2027-02-22", 1_369))
    expect is_saved(closing("2027-02-22", 1_370))
  })
}

test "the database refuses a closing that misstates its lines or doesn't balance" with scenarios {
  with_closed_week(people => {
    (olga, week) = (people.operator, "2027-02-22")
    _ = deduct(people.grader, weigh(olga, "inbound", 1_000, 100, week).int_at("id"), 30)
    _ = weigh(olga, "bale", 400, day: week)
    _ = correct(olga, weigh(olga, "residue", 90, day: week).int_at("id"), 70)

    totals = [900, 30, 400, 70]
    for at in 0..4 {
      var misstated = copy totals
      misstated[at] += 1
      expect not is_saved(closing(week, 1_370, misstated, 400, tolerance_kg: 50))
    }

    for stock_change_kg in [349, 451] {
      expect not is_saved(closing(week, 1_370, totals, stock_change_kg, tolerance_kg: 50))
    }

    expect is_saved(closing(week, 1_370, totals, 450, tolerance_kg: 50))
  })
}

test "the database refuses a ticket in the wrong week" with scenarios {
  with_closed_week(people => {
    expect not is_saved(ticket("2027-02-08"))  // That's before the material's first week.
    for (day, fits) in [
      ("2027-02-21", false),
      ("2027-02-22", true),
      ("2027-02-28", true),
      ("2027-03-01", false),
    ] {
      expect is_saved(ticket("2027-02-22", day: day)) == fits
    }

    id = weigh(people.operator, "inbound", 900, day: "2027-03-01").int_at("id")
    expect not is_saved(ticket("2027-02-22", corrects: id, replaced_kg: 900))
    expect not is_saved(ticket("2027-03-01", corrects: id, replaced_kg: 900, day: "2027-03-02"))
    expect is_saved(ticket("2027-03-01", corrects: id, replaced_kg: 900))
  })
}

test "the database refuses a grade on anything but a bale, and a bale without one" with scenarios {
  with_closed_week(_ => {
    for kind in ["inbound", "bale", "residue"] {
      expect is_saved(ticket("2027-02-22", kind: kind, grade: "A")) == (kind == "bale")
      expect is_saved(ticket("2027-02-22", kind: kind)) == (kind != "bale")
    }
  })
}

test "the database keeps a deduction on an inbound load, in that load's books" with scenarios {
  with_closed_week(people => {
    (olga, week) = (people.operator, "2027-02-22")
    _ = add_material(people.manager, "steel")
    bale = weigh(olga, "bale", 900, day: week).int_at("id")
    residue = weigh(olga, "residue", 900, day: week).int_at("id")
    correction = correct(olga, 1, 800).int_at("id")
    for id in [bale, residue, correction] { expect not is_saved(deduction(week, ticket_id: id)) }

    expect not is_saved(deduction(week, ticket_id: bale, material: "steel"))
    expect not is_saved(deduction(week, material: "steel"))
    expect not is_saved(deduction(week, corrects: 1, replaced_kg: 30, material: "steel"))
    expect is_saved(deduction(week))
  })
}

test "the database refuses a deduction in a week before its load's or its original's"
    with scenarios {
  with_closed_week(people => {
    expect not is_saved(deduction("2027-02-08"))
    late = weigh(people.operator, "inbound", 900, day: "2027-03-01").int_at("id")
    expect not is_saved(deduction("2027-02-22", ticket_id: late))

    expect is_saved(deduction("2027-03-01"))
    id = people.auditor.get("/tickets/1").int_at("deductions.1.id")
    expect not is_saved(deduction("2027-02-22", corrects: id, replaced_kg: 5))
    expect is_saved(deduction("2027-03-01", corrects: id, replaced_kg: 5))
  })
}

test "the database refuses a closing with less than nothing on the floor" with scenarios {
  with_closed_week(people => {
    expect not is_saved(closing("2027-02-22", 1_370, stock_change_kg: -1_371, tolerance_kg: 2_000))
    expect weigh(people.operator, "inbound", 10, day: none).status() == 201
  })
}

// A row can't be taken back, so one that the server couldn't read would stop the books for good.
fn expect_usable_books(people: People) {
  for path in [
    "/materials", "/tickets/1", "/weeks/2027-02-22/balances", "/weeks/2027-02-22/tickets.csv",
    "/weeks/2027-02-22/deductions.csv",
  ] {
    expect people.auditor.get(path).status() == 200
  }

  expect weigh(people.operator, "inbound", 10, day: none).status() == 201
}

fn material(first_week: Str, opening_stock_kg: Int) -> Sql {
  """
    with added as (
      insert into material values ('tin', {first_week}::date, {opening_stock_kg}) returning *)
    insert into opening (material, first_week, opening_stock_kg) select * from added
    """
}

test "the database takes just the weights that the server can read" with scenarios {
  set_time_limit(2m)
  kg = each(-1, 0, 1_000_000, 1_000_001, 1_000_000_000, 1_000_000_001)
  (is_weighing, is_stock) = (Kg.of(kg) is not none, StockKg.of(kg) is not none)
  week = "2027-02-22"
  with_closed_week(people => {
    expect is_saved(material(week, kg)) == is_stock
    expect is_saved(ticket("2027-03-01", gross_kg: kg)) == is_weighing
    expect people.auditor.get("/weeks/2027-03-01/tickets").status() == 200

    // It's withdrawn at once, so that it doesn't exceed its load.
    expect is_saved("""
      with added as (
        insert into deduction (material, week, ticket_id, kg, replaced_kg, reason, recorded_by)
        select material, {week}::date, 1, {kg}, 0, reason, recorded_by from deduction returning *)
      insert into deduction (material, week, ticket_id, kg, corrects, replaced_kg, reason, recorded_by)
      select material, week, 1, 0, id, kg, reason, recorded_by from added
      """)
      == is_weighing
    expect is_saved(closing(week, 1_370, tolerance_kg: kg)) == is_weighing

    // This material opens with a stock that's within the tolerance of the count.
    opening_kg = kg.clamp(0, 1_000_000_000)
    _ = add_material(people.manager, "steel", week, opening_kg)
    expect is_saved("""
      insert into closing
      select 'steel', {week}::date, 0, 0, 0, 0, {opening_kg}, {kg}, 1, closed_by
      from closing where week = '2027-02-15'
      """)
      == is_stock
    expect_usable_books(people)
  })
}

test "the database takes just the dates that the server can read" with scenarios {
  (monday, is_readable) = each(
    ("-infinity", false),
    ("1972-12-25", false),
    ("1973-01-01", true),
    ("9998-12-28", true),
    ("9999-01-04", false),
    ("infinity", false),
  )

  takes_lines = monday == "9998-12-28"  // The other is before the material's first week.
  with_closed_week(people => {
    expect is_saved(material(monday, 0)) == is_readable
    expect is_saved(ticket(monday, corrects: 1, replaced_kg: 900)) == takes_lines
    expect is_saved(deduction(monday)) == takes_lines
    expect not is_saved(ticket("9998-12-28", day: "9999-01-01"))
    expect_usable_books(people)
  })
}

// ## Adjustments

fn adjustment(week: Str, kg: Int = 5, kind: Str = "loss") -> Sql {
  """
    insert into adjustment (material, week, kind, kg, reason, recorded_by, status)
    select 'pet', {week}::date, {kind}, {kg}, 'fire', id, 'pending' from st_member where name = 'gus'
    """
}

// Decides every adjustment, and makes one more change to it.
fn decision(status: Str, by: Str? = "meg", reason: Str? = none, also: Sql = "kg = kg") -> Sql {
  """
    update adjustment set status = {status}, rejection_reason = {reason}, decided_at = now(),
      decided_by = (select id from st_member where name = {by}), {also}
    """
}

test "the database takes only a readable, pending adjustment in an open week" with scenarios {
  with_closed_week(people => {
    week = "2027-02-22"
    for refused in ["2027-02-08", "2027-02-15", "2027-02-23", "9999-01-04", "infinity"] {
      expect not is_saved(adjustment(refused))
    }

    for kg in [0, 1_000_001] { expect not is_saved(adjustment(week, kg)) }
    expect not is_saved(adjustment(week, kind: "Loss"))
    expect is_saved(adjustment(week, 1_000_000)) and is_saved(adjustment(week, 1, "gain"))
    expect not is_saved("""
      insert into adjustment (
        material, week, kind, kg, reason, recorded_by, status, decided_by, decided_at)
      select material, adjustment.week, kind, kg, reason, recorded_by, 'approved', closed_by, now()
      from adjustment join closing using (material)
      """)
    expect people.auditor.get("/weeks/{week}/adjustments").int_at("items.size") == 2
    expect_usable_books(people)
  })
}

test "the database lets a second person decide an adjustment once, and change nothing else"
    with scenarios {
  with_closed_week(people => {
    _ = add_material(people.manager, "steel")
    _ = adjust(people.grader, "loss", 5, "2027-02-22")
    changes: [Sql] = [
      "id = 9",
      "material = 'steel'",
      "week = '2027-03-01'",
      "kind = 'gain'",
      "kg = 6",
      "reason = 'flood'",
      "recorded_at = '2027-01-01'",
      "recorded_by = (select id from st_member where name = 'olga')",
    ]

    for change in changes {
      expect not is_saved("update adjustment set {change}")
      expect not is_saved(decision("approved", also: change))
    }

    expect not is_saved(decision("approved", by: "gus"))
    expect not is_saved(decision("approved", by: none))
    expect not is_saved(decision("approved", reason: "no fire"))
    expect not is_saved(decision("rejected"))
    expect not is_saved("delete from adjustment")

    expect is_saved(decision("approved"))
    expect not is_saved(decision("rejected", reason: "no fire"))
    expect not is_saved("update adjustment set decided_at = '2027-01-01'")
    expect not is_saved(
      "update adjustment set status = 'pending', decided_by = null, decided_at = null"
    )
    expect not is_saved("delete from adjustment") and not is_saved("truncate adjustment")
  })
}

test "the database refuses a closing that misstates its adjustments or leaves one pending"
    with scenarios {
  with_closed_week(people => {
    (meg, gus, week) = (people.manager, people.grader, "2027-02-22")
    _ = approval(meg, adjust(gus, "loss", 300, week).int_at("id"))
    _ = approval(meg, adjust(gus, "gain", 100, week).int_at("id"))
    _ = approval(meg, adjust(gus, "gain", 70, "2027-03-01").int_at("id"))
    last = adjust(gus, "loss", 40, week).int_at("id")
    expect not is_saved(closing(week, 1_370, [0; 4], -200, 50, 300, 100))

    _ = rejection(meg, last)
    for (loss_kg, gain_kg) in [(200, 0), (340, 100), (300, 101)] {
      expect not is_saved(closing(week, 1_370, [0; 4], -200, 50, loss_kg, gain_kg))
    }

    for stock_change_kg in [0, -149, -251] {
      expect not is_saved(closing(week, 1_370, [0; 4], stock_change_kg, 50, 300, 100))
    }

    expect is_saved(closing(week, 1_370, [0; 4], -250, 50, 300, 100))
  })
}

// ## Moves

// Unless it's changed, this is the line that brings ticket 1 into steel's books.
data Half {
  material: Text = "steel",
  week: Text = "2027-02-22",
  kind: Text = "inbound",
  day: Text = "2027-02-16",
  gross_kg: Int = 900,
  corrects: Int? = none,
  replaced_kg: Int = 0,
  moved_to: Text? = none,
  moved_from: Text? = "pet",
  continues: Int? = 1,
}

fn departure() -> Half {
  Half {
    material: "pet",
    gross_kg: 0,
    corrects: 1,
    replaced_kg: 900,
    moved_to: "steel",
    moved_from: none,
    continues: none,
  }
}

fn Half.insert(self) -> Sql {
  """
    insert into ticket (
      material, week, kind, day, gross_kg, tare_kg, corrects, replaced_kg, moved_to, moved_from,
      continues, recorded_by)
    select {@material}, {@week}::date, {@kind}, {@day}::date, {@gross_kg}, 0, {@corrects},
      {@replaced_kg}, {@moved_to}, {@moved_from}, {@continues}, recorded_by
    from ticket where id = 1
    """
}

fn are_saved(first: Half, second: Half) -> Bool {
  is_saved("with first as ({first.insert()}) {second.insert()}")
}

// Ticket 1 is as in `with_closed_week`. Steel's first week has closed too, and tin's hasn't.
fn with_movable_load(scene: fn(People)) {
  with_closed_week(people => {
    for name in ["steel", "tin"] { _ = add_material(people.manager, name) }
    _ = close_week(people.manager, 0, material: "steel")
    scene(people)
  })
}

test "the database takes a move only whole, with the weight that left, and once" with scenarios {
  with_movable_load(people => {
    expect not are_saved(departure(), Half {})  // The load still has its deduction.
    _ = revise(people.grader, 1, 0)
    expect not is_saved(departure().insert()) and not is_saved(Half {}.insert())
    for arrival in [
      Half { gross_kg: 901 },
      Half { gross_kg: 899 },
      Half { kind: "residue" },
      Half { day: "2027-02-17" },
      Half { material: "tin", week: "2027-02-15" },
      Half { moved_from: "tin" },
      Half { moved_from: none },
      Half { continues: none },
    ] {
      expect not are_saved(departure(), arrival)
    }

    expect not are_saved(Half { ..departure(), gross_kg: 1 }, Half {})
    expect not are_saved(Half { ..departure(), moved_to: none }, Half {})
    expect not are_saved(Half { ..departure(), moved_to: "pet" }, Half { material: "pet" })
    expect are_saved(departure(), Half {})

    expect not is_saved(Half {}.insert())
    expect not is_saved(Half { ..departure(), replaced_kg: 0, moved_to: "tin" }.insert())
    expect not is_saved(ticket("2027-02-22", corrects: 1))
    expect not is_saved(deduction("2027-02-22"))
    expect_usable_books(people)
  })
}

test "the database takes a moved ticket in a later week only if its own has closed" with scenarios {
  with_movable_load(people => {
    _ = revise(people.grader, 1, 0)
    _ = add_material(people.manager, "alu", "2027-02-22")
    for material in ["tin", "alu"] {
      expect not are_saved(Half { ..departure(), moved_to: material }, Half { material })
    }

    expect not are_saved(departure(), Half { week: "2027-02-15" })
    expect not is_saved(Half { moved_from: none, continues: none }.insert())
    expect move(people.operator, 1, "steel").text_at("week") == "2027-02-22"
  })
}
