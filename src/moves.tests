import server/scenarios { Reply, TestClient, anonymous, start, wait }
import ./main { People, hire, hire_staff, with_one_load, with_plant, with_server }
import ./replies { download, fields }
import ./requests { add_material, close_week, correct, deduct, move, put_opening, revise, weigh }

with scenarios

// Returns some fields of pet's balance and of hdpe's, as in "0 50, 8000 80".
fn both(people: People, names: Str, monday: Str = "2027-02-15") -> Text {
  ["pet", "hdpe"]
    .map(
      name => fields(people.auditor.get("/weeks/{monday}/balances?material={name}"), names, "0.")
    )
    .join(", ")
}

// Returns every list and balance of a week.
fn reports(people: People, monday: Str = "2027-02-15") -> List<Text> {
  ["tickets", "deductions", "balances"].map(
    name => people.auditor.get("/weeks/{monday}/{name}").body
  )
}

// Ticket 1 is a pet load of 900 kg, and hdpe begins in the same week with nothing in stock.
fn with_load(scene: fn(People)) {
  with_plant(people => {
    _ = add_material(people.manager, "hdpe")
    expect weigh(people.operator, "inbound", 1_000, 100).int_at("id") == 1
    scene(people)
  })
}

// Returns a refusal's status, code and message.
fn refusal(reply: Reply) -> Text { "{reply.status()} {fields(reply, "code error")}" }

// ## Each kind of ticket

const december = "2026-12-14"

// pet and hdpe begin in that week with no stock and no tickets, and a tolerance is 10 per mille.
fn with_empty_books(scene: fn(People)) {
  with_server(() => {
    start(["TOLERANCE_PER_MILLE=10"])
    people = hire_staff()
    for name in ["pet", "hdpe"] { _ = add_material(people.manager, name, december) }
    scene(people)
  })
}

// Records a truck's 8,000 kg under pet, and moves them to hdpe.
fn move_a_load(olga: TestClient) -> Reply {
  truck = `{"material":"pet","kind":"inbound","day":"2026-12-15","label":"T-1001",`
    + `"gross_kg":18000,"tare_kg":10000}`
  move(olga, olga.post("/tickets", truck).int_at("id"), "hdpe")
}

// Records a pet bale of 500 kg, corrects it to 600 kg of grade B, and moves it to hdpe by the
// correction's id.
fn move_a_regraded_bale(olga: TestClient) -> Reply {
  first = weigh(olga, "bale", 520, 20, "2026-12-16").int_at("id")
  regraded = `{"gross_kg":620,"tare_kg":20,"grade":"B","reason":"regraded"}`
  move(olga, olga.post("/tickets/{first}/corrections", regraded).int_at("id"), "hdpe")
}

// Records 400 kg of hdpe's residue, and returns its id.
fn record_residue(olga: TestClient) -> Int {
  weigh(olga, "residue", 400, 0, "2026-12-17", "hdpe").int_at("id")
}

test "a moved load keeps its readings, and counts toward its new material's tolerance" {
  with_empty_books(people => {
    load = move_a_load(people.operator)
    expect load.status() == 201
    expect fields(load, "material kind day label gross_kg tare_kg net_kg")
      == "hdpe inbound 2026-12-15 T-1001 18000 10000 8000"
    expect both(people, "inbound_kg tolerance_kg", december) == "0 50, 8000 80"
  })
}

test "a moved load takes corrections and deductions under its new id" {
  with_empty_books(people => {
    load = move_a_load(people.operator).int_at("id")
    expect correct(people.operator, load, 17_500, 10_000).status() == 201
    expect deduct(people.grader, load, 300).status() == 201
    expect both(people, "inbound_kg deducted_kg tolerance_kg", december) == "0 0 50, 7500 300 72"
  })
}

test "a bale moves with its grade and weight as they were last corrected" {
  with_empty_books(people => {
    expect fields(move_a_regraded_bale(people.operator), "grade net_kg") == "B 600"
    expect both(people, "bales_kg", december) == "0, 600"
  })
}

test "residue whose move is sent twice moves once, and can then move back" {
  with_empty_books(people => {
    olga = people.operator
    (residue, retrying) = (record_residue(olga), olga.with_header("idempotency-key", "residue-1"))
    moved = move(retrying, residue, "pet").int_at("id")
    expect move(retrying, residue, "pet").int_at("id") == moved
    expect both(people, "residue_kg", december) == "400, 0"
    expect move(olga, moved, "hdpe").status() == 201
    expect both(people, "residue_kg", december) == "0, 400"
  })
}

// ## What a week shows afterwards

// The load is corrected to 7,500 kg after its move, and has 300 kg deducted. The residue moves to
// pet and back.
fn with_each_kind_moved(scene: fn(People)) {
  with_empty_books(people => {
    olga = people.operator
    load = move_a_load(olga).int_at("id")
    _ = correct(olga, load, 17_500, 10_000)
    _ = deduct(people.grader, load, 300)
    _ = move_a_regraded_bale(olga)
    _ = move(olga, move(olga, record_residue(olga), "pet").int_at("id"), "hdpe")
    scene(people)
  })
}

test "each material's download has its own line of every move" {
  with_each_kind_moved(people => {
    pet = download(people.auditor, "tickets.csv?material=pet", december)
    hdpe = download(people.auditor, "tickets.csv?material=hdpe", december)
    expect pet.only("kind counted_kg").lines() == [
      "inbound,8000", "inbound,-8000", "bale,500", "bale,100", "bale,-600", "residue,400",
      "residue,-400",
    ]
    expect hdpe.only("kind counted_kg").lines()
      == ["inbound,8000", "inbound,-500", "bale,600", "residue,400", "residue,-400", "residue,400"]

    trail = "corrects reason recorded_by moved_to moved_from continues"
    expect pet.only(trail).lines()[1] == "1,wrong button,olga,hdpe,,"
    expect hdpe.only(trail).lines()[0] == ",wrong button,olga,,pet,1"
  })
}

test "both materials' weeks close with no imbalance after their moves" {
  with_each_kind_moved(people => {
    for (name, stock_kg) in [("pet", 0), ("hdpe", 6_200)] {
      closed = close_week(people.manager, stock_kg, december, name)
      expect closed.status() == 200 and closed.int_at("imbalance_kg") == 0
    }
  })
}

test "each material's list shows who moved a ticket, why, and where to or from" {
  with_load(people => {
    relabeled = `{"gross_kg":1000,"tare_kg":100,"label":"T-7","reason":"no plate"}`
    _ = people.operator.post("/tickets/1/corrections", relabeled)
    _ = move(hire(people.manager, "otto", "operator"), 1, "hdpe")

    names = "label net_kg counted_kg corrects reason recorded_by moved_to moved_from continues"
    path = "/weeks/2027-02-15/tickets?material="
    (pet, hdpe) = (people.auditor.get("{path}pet"), people.auditor.get("{path}hdpe"))
    expect fields(pet, names, "items.0.") == "null 900 900 null null olga null null null"
    expect fields(pet, names, "items.2.") == "T-7 0 -900 1 wrong button otto hdpe null null"
    expect fields(hdpe, names, "items.0.") == "T-7 900 900 null wrong button otto null pet 1"
  })
}

test "a move's two lines are numbered in the order of their materials' names" {
  with_one_load(people => {
    olga = people.operator
    _ = add_material(people.manager, "hdpe", december)
    expect move(olga, 1, "hdpe").int_at("id") == 2 and move(olga, 2, "pet").int_at("id") == 5
    expect download(people.auditor, "tickets.csv", december).only("id counted_kg material").lines()
      == ["1,8000,pet", "2,8000,hdpe", "3,-8000,pet", "4,-8000,hdpe", "5,8000,pet"]
  })
}

// ## Refusals

test "a ticket that has moved twice names just its next id, once the material is found" {
  with_one_load(people => {
    olga = people.operator
    _ = add_material(people.manager, "hdpe", december)
    _ = move(olga, move(olga, 1, "hdpe").int_at("id"), "pet")
    for (id, next) in [(1, 2), (2, 5)] {
      expect refusal(correct(olga, id, 7_000))
        == "409 ticket_moved that ticket has been moved, so use ticket {next} instead"
    }

    expect move(olga, 1, "tin").status() == 404
  })
}

test "a refused move changes neither material's books" {
  with_each_kind_moved(people => {
    olga = people.operator
    _ = add_material(people.manager, "alu", "2026-12-21")
    id = move_a_regraded_bale(olga).int_at("id")
    before = reports(people, december) + reports(people, "2026-12-21")

    for other in [people.manager, people.grader, people.auditor] {
      expect move(other, id, "pet").status() == 403
    }

    expect move(anonymous(), id, "pet").status() == 401
    expect move(olga, id, "hdpe").status() == 422 and move(olga, id, "tin").status() == 404
    too_early = move(olga, id, "alu")
    expect too_early.status() == 409 and too_early.text_at("code") == "before_first_week"
    for reason in ["", " ", "r".repeat(501)] {
      expect move(olga, id, "pet", reason).status() == 400
    }

    expect move(olga, 999_999, "pet").status() == 404
    expect reports(people, december) + reports(people, "2026-12-21") == before
  })
}

test "a moved ticket's old ids take nothing more, and lead to its new one" {
  with_load(people => {
    (olga, gus, abe) = (people.operator, people.grader, people.auditor)
    _ = add_material(people.manager, "alu")
    withdrawn = revise(gus, deduct(gus, 1, 30).int_at("id"), 0).int_at("id")
    expect correct(olga, 1, 800).int_at("id") == 2
    expect not abe.get("/tickets/1").body.contains("continued_by")
    moved = move(olga, 1, "hdpe")
    before = reports(people)

    new_id = moved.int_at("id")
    stale = "409 ticket_moved that ticket has been moved, so use ticket {new_id} instead"
    for id in [1, 2, abe.get("/tickets/1").int_at("corrections.1.id")] {
      expect abe.get("/tickets/{id}").json_at("continued_by") == moved.body
      for material in ["pet", "hdpe", "alu"] { expect refusal(move(olga, id, material)) == stale }
      for kg in [0, 30] {
        expect refusal(correct(olga, id, kg)) == stale and refusal(deduct(gus, id, kg)) == stale
        expect refusal(revise(gus, withdrawn, kg)) == stale
      }
    }

    expect reports(people) == before

    // Moving it back makes a third ticket, and doesn't revive the first.
    expect move(olga, new_id, "pet").int_at("continues") == new_id
    expect refusal(correct(olga, 1, 800)) == stale
    expect both(people, "inbound_kg") == "800, 0"
  })
}

test "a load moves only once a grader has withdrawn its deductions" {
  with_load(people => {
    (olga, gus) = (people.operator, people.grader)
    for cut in [30, 1].map(kg => deduct(gus, 1, kg).int_at("id")) {
      before = reports(people)
      expect refusal(move(olga, 1, "hdpe"))
        == "409 has_deductions the load has deductions, so have a grader correct them to 0 kg "
          + "first, and deduct again after the move"
      expect reports(people) == before
      _ = revise(gus, cut, 0)
    }

    moved = move(olga, 1, "hdpe").int_at("id")
    expect deduct(gus, moved, 901).status() == 409 and deduct(gus, moved, 900).status() == 201
    expect both(people, "inbound_kg deducted_kg") == "0 0, 900 900"
  })
}

// ## Closed weeks

test "each half of a move goes in its ticket's week, or if that's closed, the open one" {
  (pet_closed, hdpe_closed) = (each(false, true), each(false, true))
  with_load(people => {
    var closed = List<Text>()
    for (name, stock_kg, closes) in [("pet", 1_400, pet_closed), ("hdpe", 0, hdpe_closed)] {
      if not closes { continue }
      expect close_week(people.manager, stock_kg, material: name).status() == 200
      for report in ["tickets", "balances"] {
        closed.push("/weeks/2027-02-15/{report}.csv?material={name}")
      }
    }

    before = closed.map(path => people.auditor.get(path).body)
    moved = move(people.operator, 1, "hdpe")
    week = if hdpe_closed { "2027-02-22" } else { "2027-02-15" }
    expect fields(moved, "week day") == "{week} 2027-02-16"
    expect correct(people.operator, moved.int_at("id"), 800).text_at("week") == week
    expect deduct(people.grader, moved.int_at("id"), 5).text_at("week") == week
    expect closed.map(path => people.auditor.get(path).body) == before

    expect [both(people, "inbound_kg"), both(people, "inbound_kg", "2027-02-22")]
      == match (pet_closed, hdpe_closed) {
        (false, false) => ["0, 800", "0, 0"]
        (false, true) => ["0, 0", "0, 800"]
        (true, false) => ["900, 800", "-900, 0"]
        (true, true) => ["900, 0", "-900, 800"]
      }
  })
}

test "a load that's moved out of a closed week counts toward each open week's tolerance" {
  with_one_load(people => {
    (meg, olga) = (people.manager, people.operator)
    _ = add_material(meg, "hdpe", december)
    expect close_week(meg, 8_000, december).status() == 200
    expect close_week(meg, 0, december, "hdpe").status() == 200
    _ = move(olga, 1, "hdpe")
    _ = weigh(olga, "inbound", 10_000, day: "2026-12-22")
    expect both(people, "inbound_kg tolerance_kg", "2026-12-21") == "2000 50, 8000 80"
  })
}

test "a ticket's day decides where it can go, and not the week that it was moved into" {
  with_load(people => {
    (meg, olga) = (people.manager, people.operator)
    _ = add_material(meg, "alu", "2027-02-22")
    _ = close_week(meg, 0, material: "hdpe")
    late = move(olga, 1, "hdpe").int_at("id")
    expect refusal(move(olga, late, "alu"))
      == "409 before_first_week the ticket is dated before that material's first week, so have a "
        + "manager make that earlier, or correct the ticket to 0 kg and record it again with a "
        + "later day"

    _ = put_opening(meg, "alu", "2027-02-15", 0)
    expect move(olga, late, "alu").text_at("week") == "2027-02-15"
    expect put_opening(meg, "alu", "2027-02-22", 0).status() == 409
    expect both(people, "inbound_kg", "2027-02-22") == "0, 0"
  })
}

// ## Faults

test "a move is saved whole or not at all whatever fails, and once if it's sent again" {
  with_load(people => {
    olga = people.operator.with_header("idempotency-key", "move-1")
    _ = simulate(() => move(olga, 1, "hdpe"))
    wait(1m)
    expect both(people, "inbound_kg") is "900, 0" | "0, 900"
    expect move(olga, 1, "hdpe").status() == 201
    expect download(people.auditor, "tickets.csv?material=pet").only("counted_kg").lines()
      == ["900", "-900"]
    expect download(people.auditor, "tickets.csv?material=hdpe").only("counted_kg").lines()
      == ["900"]
  })
}
