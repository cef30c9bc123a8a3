import tasks
import server/scenarios { anonymous, kill, move_clock, start, wait }
import server/test_db
import ./main { with_one_load, with_plant }
import ./replies { fields }
import ./requests { close_week, correct, deduct, put_opening, weigh }

test "a ticket has its net weight, its week and its operator, and outlasts a kill" with scenarios {
  with_plant(people => {
    id = weigh(people.operator, "inbound", 14_000, 8_000).int_at("id")
    kill()
    start([])
    shown = people.auditor.get("/tickets/{id}")
    expect shown.int_at("ticket.net_kg") == 6_000 and shown.text_at("ticket.week") == "2027-02-15"
    expect shown.text_at("ticket.recorded_by") == "olga"
    expect people.auditor.get("/tickets/{id + 1}").status() == 404
  })
}

test "a refused ticket isn't saved" with scenarios {
  with_plant(people => {
    olga = people.operator
    expect weigh(olga, "inbound", 8_000, 8_001).text_at("code") == "tare_exceeds_gross"
    expect weigh(olga, "inbound", 8_000, -1).status() == 400
    expect weigh(olga, "inbound", 1_000_001).status() == 400
    expect weigh(olga, "inbound", 10, material: "gold").status() == 404
    expect weigh(olga, "inbound", 10, day: "2027-03-02").text_at("code") == "future_day"
    expect weigh(olga, "inbound", 10, day: "2027-02-14").text_at("code") == "before_first_week"
    for (rest, status) in [
      (`"kind":"inbound","gross_kg":10.5`, 400),
      (`"kind":"bale","gross_kg":10`, 422),
      (`"kind":"residue","gross_kg":10,"grade":"A"`, 422),
      (`"kind":"inbound","gross_kg":10,"label":"a\u0000b"`, 400),
    ] {
      expect olga.post("/tickets", `{"material":"pet","tare_kg":0,` + rest + "}").status() == status
    }

    for other in [people.manager, people.grader, people.auditor] {
      expect weigh(other, "inbound", 10).status() == 403
    }

    expect weigh(anonymous(), "inbound", 10).status() == 401
    expect test_db.rows("select id from ticket").is_empty()
  })
}

test "a ticket with no day is dated by the plant's clock" with scenarios {
  with_plant(people => {
    kill()
    start(["TIME_ZONE=Pacific/Honolulu"])  // It's just after 23:00 on Sunday there.
    expect weigh(people.operator, "inbound", 10, day: none).text_at("week") == "2027-02-22"
    move_clock(1h)
    expect weigh(people.operator, "inbound", 10, day: none).text_at("week") == "2027-03-01"
  })
}

test "a material's first week can't move past a ticket" with scenarios {
  with_plant(people => {
    _ = weigh(people.operator, "inbound", 10)
    opening = `{"first_week":"2027-02-22","opening_stock_kg":0}`
    expect people.manager.put("/materials/pet", opening).status() == 409
  })
}

test "a retry doesn't weigh a truck twice, even if a reply is lost" with scenarios {
  with_plant(people => {
    olga = people.operator.with_header("idempotency-key", "truck-1")
    _ = simulate(only: [:lost_reply], () => weigh(olga, "inbound", 10))
    expect weigh(olga, "inbound", 10).status() == 201
    expect test_db.rows("select id from ticket").size == 1
  })
}

test "a closed week's ticket is corrected in the open week, by the difference" with scenarios {
  with_plant(people => {
    (olga, abe) = (people.operator, people.auditor)
    original = weigh(olga, "inbound", 9_000, 8_000)
    id = original.int_at("id")
    closed = close_week(people.manager, 1_500).body

    first = correct(olga, id, 9_000, 8_100)
    expect first.text_at("week") == "2027-02-22" and first.int_at("corrects") == id
    expect first.int_at("net_kg") == 900 and first.int_at("counted_kg") == -100

    // A correction of a correction names the original too.
    second = correct(olga, first.int_at("id"), 9_030, 8_100)
    expect second.int_at("corrects") == id and second.int_at("counted_kg") == 30

    history = abe.get("/tickets/{id}")
    expect history.json_at("ticket") == original.body and history.int_at("corrections.size") == 2
    expect abe.get("/weeks/2027-02-15/balances").json_at("0") == closed
    expect abe.get("/weeks/2027-02-22/balances").int_at("0.inbound_kg") == -70
  })
}

test "a slip in an open week is corrected there, so that the week can close" with scenarios {
  with_plant(people => {
    olga = people.operator
    id = weigh(olga, "bale", 4_000).int_at("id")
    expect close_week(people.manager, 100).text_at("code") == "out_of_tolerance"
    expect correct(olga, id, 400).text_at("grade") == "A"
    regraded = `{"gross_kg":400,"tare_kg":0,"grade":"B","reason":"regraded"}`
    expect olga.post("/tickets/{id}/corrections", regraded).text_at("grade") == "B"
    expect close_week(people.manager, 100).int_at("bales_kg") == 400
  })
}

test "a correction follows a ticket's rules, and leaves room for its deductions" with scenarios {
  with_plant(people => {
    olga = people.operator
    id = weigh(olga, "inbound", 1_000).int_at("id")
    _ = deduct(people.grader, id, 300)
    expect correct(olga, id, 1_000, 1_001).text_at("code") == "tare_exceeds_gross"
    expect correct(olga, id, 299).status() == 409
    expect correct(olga, id + 9, 299).status() == 404
    for other in [people.manager, people.grader, people.auditor] {
      expect correct(other, id, 900).status() == 403
    }

    expect correct(olga, id, 300).status() == 201
    expect deduct(people.grader, id, 1).status() == 409
  })
}

test "corrections that race each other and a closing count the ticket once" with scenarios {
  with_plant(people => {
    id = weigh(people.operator, "inbound", 100).int_at("id")
    simulate(only: [], () => {
      wait(1s)
      statuses = tasks.map_index(3, i => {
        if i == 2 { return close_week(people.manager, 600).status() }
        correct(people.operator, id, 110 + 10 * i).status()
      })

      expect statuses == [201, 201, 200]
      counted = ["2027-02-15", "2027-02-22"].map(monday => {
        people.auditor.get("/weeks/{monday}/balances").int_at("0.inbound_kg")
      })

      expect counted.sum() == people.auditor.get("/tickets/{id}").int_at("corrections.1.net_kg")
    })
  })
}

test "a correction keeps the last label, unless it has its own" with scenarios {
  with_one_load(people => {
    labeled = `{"gross_kg":8000,"tare_kg":0,"label":"T-7","reason":"no plate"}`
    expect people.operator.post("/tickets/1/corrections", labeled).int_at("counted_kg") == 0
    expect fields(correct(people.operator, 1, 7_900), "label counted_kg") == "T-7 -100"
  })
}

test "a correction is refused for its grade before its tare" with scenarios {
  with_one_load(people => {
    graded = `{"gross_kg":100,"tare_kg":200,"grade":"A","reason":"misread"}`
    for (refusal, code) in [
      (people.operator.post("/tickets/1/corrections", graded), "bad_grade"),
      (correct(people.operator, 1, 100, 200), "tare_exceeds_gross"),
    ] {
      expect refusal.status() == 422 and refusal.text_at("code") == code
    }
  })
}

test "a ticket that was corrected to 0 kg still holds back its first week" with scenarios {
  with_one_load(people => {
    expect correct(people.operator, 1, 0).status() == 201
    refusal = put_opening(people.manager, "pet", "2026-12-21", 0)
    expect refusal.status() == 409
    expect refusal.text_at("error") == "there are tickets before that week"
  })
}

test "an idempotency key can't be used again for another load" with scenarios {
  with_one_load(people => {
    _ = correct(people.operator, 1, 0)
    olga = people.operator.with_header("idempotency-key", "truck-2")
    expect weigh(olga, "inbound", 7, day: "2026-12-15").status() == 201
    refusal = weigh(olga, "inbound", 8, day: "2026-12-15")
    expect refusal.status() == 409 and refusal.text_at("code") == "key_reused"
    expect people.figure("inbound_kg") == 7
  })
}
