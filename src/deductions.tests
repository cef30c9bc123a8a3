import tasks
import server/scenarios { wait }
import ./main { with_plant }
import ./requests { close_week, deduct, revise, weigh }

test "a grader's deductions come off the balance, up to the load's net weight" with scenarios {
  with_plant(people => {
    gus = people.grader
    load = weigh(people.operator, "inbound", 9_000, 8_000).int_at("id")
    expect deduct(gus, load, 600).text_at("recorded_by") == "gus"
    expect deduct(gus, load, 401).text_at("error")
      == "the load's deductions would come to more than its net weight"
    expect deduct(gus, load, 400).status() == 201
    expect people.auditor.get("/tickets/{load}").int_at("deductions.size") == 2

    expect close_week(people.manager, 1_500).text_at("code") == "out_of_tolerance"
    expect close_week(people.manager, 500).int_at("deducted_kg") == 1_000
  })
}

test "a deduction needs a grader, an inbound load and a reason" with scenarios {
  with_plant(people => {
    gus = people.grader
    load = weigh(people.operator, "inbound", 900).int_at("id")
    bale = weigh(people.operator, "bale", 400).int_at("id")
    expect deduct(gus, bale, 1).text_at("code") == "not_inbound"
    expect deduct(gus, bale + 1, 1).status() == 404
    expect deduct(gus, load, -1).status() == 400
    expect deduct(gus, load, 1, " ").status() == 400
    for other in [people.manager, people.operator, people.auditor] {
      expect deduct(other, load, 1).status() == 403
    }
  })
}

test "a deduction goes in its load's week, or the next open one" with scenarios {
  with_plant(people => {
    early = weigh(people.operator, "inbound", 900).int_at("id")
    late = weigh(people.operator, "inbound", 900, day: "2027-03-01").int_at("id")
    closed = close_week(people.manager, 1_400).body
    expect deduct(people.grader, early, 30).text_at("week") == "2027-02-22"
    expect deduct(people.grader, late, 30).text_at("week") == "2027-03-01"
    expect people.auditor.get("/weeks/2027-02-15/balances").json_at("0") == closed
  })
}

test "graders who act at once can't deduct more than a load" with scenarios {
  with_plant(people => {
    load = weigh(people.operator, "inbound", 100).int_at("id")
    simulate(only: [], () => {
      wait(1s)
      statuses = tasks.map_index(3, _ => deduct(people.grader, load, 40).status())
      expect statuses.sorted() == [201, 201, 409]
    })
  })
}

test "a deduction is corrected in the open week, by the difference" with scenarios {
  with_plant(people => {
    gus = people.grader
    load = weigh(people.operator, "inbound", 900).int_at("id")
    id = deduct(gus, load, 300).int_at("id")
    expect close_week(people.manager, 1_100).status() == 200

    first = revise(gus, id, 900)
    expect first.text_at("week") == "2027-02-22" and first.int_at("counted_kg") == 600
    expect revise(gus, id, 901).status() == 409
    expect revise(people.operator, id, 0).status() == 403

    withdrawn = revise(gus, first.int_at("id"), 0)
    expect withdrawn.int_at("corrects") == id and withdrawn.int_at("counted_kg") == -900
    expect gus.get("/weeks/2027-02-22/balances").int_at("0.deducted_kg") == -300
  })
}
