import tasks
import time
import server/scenarios { checkpoint, kill, move_clock, start, wait }
import ./main { signed_in, with_cardboard_and_cans, with_plant }
import ./requests { add_material, close_week, weigh }

test "a week closes only within the tolerance, and then takes no ticket" with scenarios {
  with_plant(people => {
    (meg, olga) = (people.manager, people.operator)
    _ = weigh(olga, "inbound", 14_000, 8_000, day: "2027-02-15")
    _ = weigh(olga, "bale", 4_000)
    _ = weigh(olga, "residue", 3_000, 2_000, day: "2027-02-21")

    // Neither another week nor another material counts.
    _ = add_material(meg, "steel")
    _ = weigh(olga, "inbound", 900, material: "steel")
    _ = weigh(olga, "inbound", 700, day: "2027-02-22")

    open = people.auditor.get("/weeks/2027-02-15/balances")
    expect open.json_at("0")
      == `{"material":"pet","week":"2027-02-15","status":"open",`
        + `"inbound_kg":6000,"deducted_kg":0,"bales_kg":4000,"residue_kg":1000,`
        + `"opening_stock_kg":500,"closing_stock_kg":null,"imbalance_kg":null,"tolerance_kg":50,`
        + `"closed_by":null,"closed_at":null,"loss_kg":0,"gain_kg":0}`

    expect close_week(meg, 1_449).text_at("error")
      == "the imbalance is 51 kg, and the tolerance is 50 kg"
    expect close_week(meg, 1_551).text_at("code") == "out_of_tolerance"
    for other in [olga, people.grader, people.auditor] {
      expect close_week(other, 1_500).status() == 403
    }

    closed = close_week(meg, 1_550)
    expect closed.text_at("status") == "closed" and closed.text_at("closed_by") == "meg"
    expect closed.int_at("imbalance_kg") == -50 and closed.int_at("closing_stock_kg") == 1_550
    expect close_week(meg, 1_500).text_at("code") == "week_closed"
    expect weigh(olga, "inbound", 1).text_at("code") == "week_closed"
    expect weigh(olga, "inbound", 1, material: "steel").status() == 201
  })
}

test "weeks close in order once they're over, and the stock carries over" with scenarios {
  with_plant(people => {
    meg = people.manager
    expect meg.get("/weeks/2027-02-08/balances").body == "[]"
    expect meg.get("/weeks/2027-02-22/balances").json_at("0.opening_stock_kg") == "null"
    expect close_week(meg, 500, "2027-02-08").text_at("code") == "before_first_week"
    expect close_week(meg, 500, "2027-02-16").status() == 404
    expect close_week(meg, 500, "2027-02-22").text_at("code") == "earlier_week_open"
    expect close_week(meg, 540).status() == 200
    expect close_week(meg, 580, "2027-02-22").int_at("opening_stock_kg") == 540
    expect close_week(meg, 580, "2027-03-01").text_at("code") == "week_not_over"
  })
}

fn set_clock(to: Moment) { move_clock(to - Moment.from_ms(checkpoint().at)) }

test "a week takes tickets until midnight on the plant's Sunday, and only then closes"
    with scenarios {
  (zone, monday, ends) = each(
    ("UTC", "2027-03-01", "2027-03-08T00:00:00Z"),
    ("Pacific/Honolulu", "2027-03-01", "2027-03-08T10:00:00Z"),
    ("Pacific/Kiritimati", "2027-03-01", "2027-03-07T10:00:00Z"),
    ("Asia/Kolkata", "2027-12-27", "2028-01-02T18:30:00Z"),

    // The clocks change on these Sundays, which last 23 and 25 hours.
    ("Europe/Oslo", "2027-03-22", "2027-03-28T22:00:00Z"),
    ("America/New_York", "2027-11-01", "2027-11-08T05:00:00Z"),
  )

  midnight = time.parse(ends) else panic("that's a time")
  with_plant(people => {
    _ = add_material(people.manager, "steel", monday)
    start(["TIME_ZONE={zone}"])
    set_clock(midnight - 1h)
    (meg, olga) = (signed_in("meg"), signed_in("olga"))

    set_clock(midnight - 1s)
    expect close_week(meg, 0, monday, "steel").text_at("code") == "week_not_over"
    expect weigh(olga, "inbound", 700, day: none, material: "steel").text_at("week") == monday

    set_clock(midnight)
    next = weigh(olga, "inbound", 900, day: none, material: "steel")
    expect next.text_at("week") == next.text_at("day")
    expect close_week(meg, 700, monday, "steel").int_at("inbound_kg") == 700
  })
}

test "neither a new tolerance nor a new opening stock changes a closed week" with scenarios {
  with_plant(people => {
    meg = people.manager
    closed = close_week(meg, 540).body
    expect meg.put("/materials/pet", `{"first_week":"2027-02-15","opening_stock_kg":0}`).status()
      == 409

    kill()
    start(["TOLERANCE_KG=0"])
    expect meg.get("/weeks/2027-02-15/balances").json_at("0") == closed
    expect close_week(meg, 541, "2027-02-22").text_at("code") == "out_of_tolerance"
  })
}

test "a tolerance scales with its week, and a closed week keeps its own" with scenarios {
  with_cardboard_and_cans((people, _) => {
    abe = people.auditor
    start(["TOLERANCE_PER_MILLE=", "TOLERANCE_KG=10"])
    expect abe.get("/weeks/2026-12-14/balances?material=occ").int_at("0.tolerance_kg") == 3_899
    _ = weigh(people.operator, "inbound", 400_000, 0, "2026-12-21", "alu")
    expect abe.get("/weeks/2026-12-21/balances?material=alu").int_at("0.tolerance_kg") == 10
  })
}

test "the server doesn't start with a tolerance or a time zone that it can't read" with scenarios {
  with_plant(_ => {
    kill()
    since = checkpoint()
    start([
      each(
        "TOLERANCE_KG=",
        "TOLERANCE_KG=-1",
        "TOLERANCE_KG=2.5",
        "TOLERANCE_KG=5%",
        "TOLERANCE_KG=1000001",
        "TOLERANCE_PER_MILLE=101",
        "TOLERANCE_PER_MILLE=-1",
        "TOLERANCE_PER_MILLE=1.5",
        "TIME_ZONE=Europe/Olso",
      ),
    ])
    expect since.exit_codes() == [2]
  })
}

test "a ticket that races a closing is either counted or refused" with scenarios {
  with_plant(people => {
    simulate(only: [], () => {
      wait(1s)
      statuses = tasks.map_index(4, i => {
        if i < 2 { return weigh(people.operator, "inbound", 10).status() }
        close_week(people.manager, 500).status()
      })

      expect statuses[..2].all(status => status is 201 | 409)
      expect statuses[2..].has(200) and statuses[2..].has(409)
      shown = people.auditor.get("/weeks/2027-02-15/balances")
      expect shown.int_at("0.inbound_kg") == 10 * statuses.count(status => status == 201)
    })
  })
}
