// Races two requests against each other, at every offset. src/heats.tests says how.
import tasks
import server/scenarios { Reply, TestClient }
import ./heats { Heat, first_week, outcomes, outcomes_within, second_week, stored }
import ./main { People }
import ./requests {
  add_material, adjust, approval, close_week, correct, deduct, move, put_opening, rejection, revise,
  weigh,
}

with scenarios

// ## A material's opening

test "a first week that moves as its first ticket arrives leaves no ticket behind" {
  seen = outcomes((people, heat) => {
    statuses = heat.run(
      () => put_opening(people.manager, heat.material, second_week, 500),
      () => weigh(people.operator, "inbound", 10, material: heat.material),
    )
    "{statuses}; opens {heat.opening()}; kept {heat.kept(people)}; tickets {heat.tickets()}"
  })

  expect seen == [
    "200 409; opens 2027-02-22 500; kept 500, 500; tickets ",
    "409 201; opens 2027-02-15 500; kept 500; tickets 2027-02-15 10",
  ]
}

test "a new opening stock and a first ticket are both saved" {
  seen = outcomes((people, heat) => {
    statuses = heat.run(
      () => put_opening(people.manager, heat.material, first_week, 520),
      () => weigh(people.operator, "inbound", 10, material: heat.material),
    )
    "{statuses}; opens {heat.opening()}; tickets {heat.tickets()}"
  })

  expect seen == ["200 201; opens 2027-02-15 520; tickets 2027-02-15 10"]
}

test "a first week either moves or closes, and never both" {
  moved_to = each("2027-02-08", second_week)
  seen = outcomes((people, heat) => {
    statuses = heat.run(
      () => put_opening(people.manager, heat.material, moved_to, 500),
      () => close_week(people.manager, 500, first_week, heat.material),
    )
    "{statuses}; opens {heat.opening()}; kept {heat.kept(people)}; closed {heat.closings()}"
  })

  expect seen == [
    "200 409; opens {moved_to} 500; kept 500, 500; closed ",
    "409 200; opens 2027-02-15 500; kept 500; closed 2027-02-15 500 0 500",
  ]
}

test "a first week closes from the opening stock that its material is left with" {
  seen = outcomes((people, heat) => {
    statuses = heat.run(
      () => put_opening(people.manager, heat.material, first_week, 520),
      () => close_week(people.manager, 510, first_week, heat.material),
    )
    "{statuses}; opens {heat.opening()}; kept {heat.kept(people)}; closed {heat.closings()}"
  })

  expect seen == [
    "200 200; opens 2027-02-15 520; kept 500, 520; closed 2027-02-15 520 0 510",
    "409 200; opens 2027-02-15 500; kept 500; closed 2027-02-15 500 0 510",
  ]
}

test "two changes to one opening are both kept, and the books use the later" {
  seen = outcomes((people, heat) => {
    statuses = heat.run(
      () => put_opening(people.manager, heat.material, first_week, 510),
      () => put_opening(people.manager, heat.material, second_week, 520),
    )
    "{statuses}; kept {heat.kept(people)}"
  })

  expect seen == ["200 200; kept 500, 510, 520", "200 200; kept 500, 520, 510"]
}

test "an opening that races its own retry is kept once" {
  seen = outcomes((people, heat) => {
    meg = people.manager.with_header("idempotency-key", heat.material)
    statuses = heat.run(
      () => put_opening(meg, heat.material, first_week, 510),
      () => put_opening(meg, heat.material, first_week, 510),
    )
    "{statuses}; kept {heat.kept(people)}"
  })

  expect seen == ["200 200; kept 500, 510"]
}

// ## Lines and closings

// Records a load of 100 kg in the first week, and returns its id.
fn Heat.load(self, people: People) -> Int {
  weigh(people.operator, "inbound", 100, material: @material).int_at("id")
}

test "a closing counts a ticket that it races, or refuses it" {
  seen = outcomes((people, heat) => {
    statuses = heat.run(
      () => weigh(people.operator, "inbound", 10, material: heat.material),
      () => close_week(people.manager, 500, first_week, heat.material),
    )
    "{statuses}; tickets {heat.tickets()}; closed {heat.closings()}"
  })

  expect seen == [
    "201 200; tickets 2027-02-15 10; closed 2027-02-15 500 10 500",
    "409 200; tickets ; closed 2027-02-15 500 0 500",
  ]
}

test "a closing counts a correction that it races, or leaves it to the next week" {
  seen = outcomes((people, heat) => {
    load = heat.load(people)
    statuses = heat.run(
      () => correct(people.operator, load, 110),
      () => close_week(people.manager, 600, first_week, heat.material),
    )
    "{statuses}; tickets {heat.tickets()}; closed {heat.closings()}"
  })

  expect seen == [
    "201 200; tickets 2027-02-15 100, 2027-02-15 10; closed 2027-02-15 500 110 600",
    "201 200; tickets 2027-02-15 100, 2027-02-22 10; closed 2027-02-15 500 100 600",
  ]
}

test "a closing counts a deduction that it races, or leaves it to the next week" {
  seen = outcomes((people, heat) => {
    load = heat.load(people)
    statuses = heat.run(
      () => deduct(people.grader, load, 30),
      () => close_week(people.manager, 600, first_week, heat.material),
    )
    "{statuses}; deductions {heat.deductions()}; closed {heat.closings()}"
  })

  expect seen == [
    "201 200; deductions 2027-02-15 30; closed 2027-02-15 500 70 600",
    "201 200; deductions 2027-02-22 30; closed 2027-02-15 500 100 600",
  ]
}

test "of two counts of one week's stock, only one is kept" {
  seen = outcomes((people, heat) => {
    statuses = heat.run(
      () => close_week(people.manager, 510, first_week, heat.material),
      () => close_week(people.manager, 520, first_week, heat.material),
    )
    "{statuses}; closed {heat.closings()}"
  })

  expect seen == ["200 409; closed 2027-02-15 500 0 510", "409 200; closed 2027-02-15 500 0 520"]
}

test "of two deductions that don't both fit a load, only one is kept" {
  seen = outcomes((people, heat) => {
    load = heat.load(people)
    statuses =
      heat.run(() => deduct(people.grader, load, 60), () => deduct(people.grader, load, 70))
    "{statuses}; deductions {heat.deductions()}"
  })

  expect seen == ["201 409; deductions 2027-02-15 60", "409 201; deductions 2027-02-15 70"]
}

test "a load can't shrink below a deduction that grows at the same time" {
  seen = outcomes((people, heat) => {
    load = heat.load(people)
    cut = deduct(people.grader, load, 10).int_at("id")
    statuses =
      heat.run(() => correct(people.operator, load, 50), () => revise(people.grader, cut, 60))
    "{statuses}; tickets {heat.tickets()}; deductions {heat.deductions()}"
  })

  expect seen == [
    "201 409; tickets 2027-02-15 100, 2027-02-15 -50; deductions 2027-02-15 10",
    "409 201; tickets 2027-02-15 100; deductions 2027-02-15 10, 2027-02-15 50",
  ]
}

test "the later of two corrections replaces the earlier" {
  seen = outcomes((people, heat) => {
    load = heat.load(people)
    statuses =
      heat.run(() => correct(people.operator, load, 110), () => correct(people.operator, load, 130))
    "{statuses}; tickets {heat.tickets()}"
  })

  expect seen == [
    "201 201; tickets 2027-02-15 100, 2027-02-15 10, 2027-02-15 20",
    "201 201; tickets 2027-02-15 100, 2027-02-15 30, 2027-02-15 -20",
  ]
}

// ## Adjustments

// Proposes a loss of 100 kg in the first week.
fn Heat.fire(self, by: TestClient) -> Reply { adjust(by, "loss", 100, material: @material) }

test "a proposal holds up a closing that it races, or is refused" {
  seen = outcomes((people, heat) => {
    statuses = heat.run(
      () => heat.fire(people.grader),
      () => close_week(people.manager, 500, first_week, heat.material),
    )
    "{statuses}; {heat.adjusted(people)}"
  })

  expect seen == ["201 409; [pending]; open with 0 lost", "409 200; []; closed with 0 lost"]
}

test "a closing counts an approval that it races, or is refused" {
  seen = outcomes((people, heat) => {
    id = heat.fire(people.grader).int_at("id")
    statuses = heat.run(
      () => approval(people.manager, id),
      () => close_week(people.manager, 400, first_week, heat.material),
    )
    "{statuses}; {heat.adjusted(people)}"
  })

  expect seen
    == ["200 200; [approved]; closed with 100 lost", "200 409; [approved]; open with 100 lost"]
}

test "of an approval and a rejection, only one is kept" {
  seen = outcomes((people, heat) => {
    id = heat.fire(people.grader).int_at("id")
    statuses = heat.run(() => approval(people.manager, id), () => rejection(people.manager, id))
    "{statuses}; {heat.adjusted(people)}"
  })

  expect seen
    == ["200 409; [approved]; open with 100 lost", "409 200; [rejected]; open with 0 lost"]
}

test "a proposal that races its own retry is kept once" {
  seen = outcomes((people, heat) => {
    gus = people.grader.with_header("idempotency-key", heat.material)
    "{heat.run(() => heat.fire(gus), () => heat.fire(gus))}; {heat.adjusted(people)}"
  })

  expect seen == ["201 201; [pending]; open with 0 lost"]
}

test "a first week that moves as a proposal arrives leaves no adjustment behind" {
  seen = outcomes((people, heat) => {
    statuses = heat.run(
      () => put_opening(people.manager, heat.material, second_week, 500),
      () => heat.fire(people.grader),
    )
    weeks = stored("select week from adjustment where material = {heat.material}")
    "{statuses}; opens {heat.opening()}; adjusts {weeks}"
  })

  expect seen == [
    "200 409; opens 2027-02-22 500; adjusts ",
    "409 201; opens 2027-02-15 500; adjusts 2027-02-15",
  ]
}

// ## Moves

// A move changes two weeks, so it needs longer leads. The second heat has the material to move to.
fn move_outcomes(race: fn(People, Heat, Heat) -> Text) -> List<Text> {
  outcomes_within(400ms, (people, heat) => {
    other = Heat { ..heat, material: "{heat.material}-b" }
    expect add_material(people.manager, other.material, first_week, 500).status() == 201
    race(people, heat, other)
  })
}

test "moves in opposite directions are both saved whole" {
  seen = move_outcomes((people, heat, other) => {
    olga = people.operator
    (load, bale) =
      (heat.load(people), weigh(olga, "bale", 7, material: other.material).int_at("id"))
    statuses =
      heat.run(() => move(olga, load, other.material), () => move(olga, bale, heat.material))
    "{statuses}; {heat.counted()}; {other.counted()}"
  })

  expect seen == ["201 201; 100, -100, 7; 7, 100, -7", "201 201; 100, 7, -100; 7, -7, 100"]
}

test "of two moves of one ticket, only one is kept" {
  seen = move_outcomes((people, heat, other) => {
    (olga, load, third) =
      (people.operator, heat.load(people), Heat { ..heat, material: "a{heat.material}" })
    _ = add_material(people.manager, third.material)
    statuses =
      heat.run(() => move(olga, load, other.material), () => move(olga, load, third.material))
    "{statuses}; {heat.counted()}; [{other.counted()}] [{third.counted()}]"
  })

  expect seen == ["201 409; 100, -100; [100] []", "409 201; 100, -100; [] [100]"]
}

test "a move takes along a correction that it races, or that's refused" {
  seen = move_outcomes((people, heat, other) => {
    (olga, load) = (people.operator, heat.load(people))
    statuses = heat.run(() => move(olga, load, other.material), () => correct(olga, load, 110))
    "{statuses}; {heat.counted()}; {other.counted()}"
  })

  expect seen == ["201 201; 100, 10, -110; 110", "201 409; 100, -100; 100"]
}

test "of a move and a deduction from its load, only one is kept" {
  seen = move_outcomes((people, heat, other) => {
    load = heat.load(people)
    statuses = heat.run(
      () => move(people.operator, load, other.material),
      () => deduct(people.grader, load, 30),
    )
    "{statuses}; {heat.counted()}; [{other.counted()}] [{heat.deductions()}]"
  })

  expect seen == ["201 409; 100, -100; [100] []", "409 201; 100; [] [2027-02-15 30]"]
}

test "either material's closing counts a move that it races, or leaves it to the next week" {
  closes_old = each(true, false)
  seen = move_outcomes((people, heat, other) => {
    (load, closing) = (heat.load(people), if closes_old { heat } else { other })
    statuses = heat.run(
      () => move(people.operator, load, other.material),
      () => close_week(people.manager, 550, first_week, closing.material),
    )
    "{statuses}; {heat.counted()}; {other.counted()}; closed {closing.closings()}"
  })

  expect seen
    == if closes_old {
      [
        "201 200; 100, -100 later; 100; closed 2027-02-15 500 100 550",
        "201 200; 100, -100; 100; closed 2027-02-15 500 0 550",
      ]
    } else {
      [
        "201 200; 100, -100; 100 later; closed 2027-02-15 500 0 550",
        "201 200; 100, -100; 100; closed 2027-02-15 500 100 550",
      ]
    }
}

test "a first week that changes as a ticket is moved in leaves no half of it behind" {
  seen = move_outcomes((people, heat, other) => {
    load = heat.load(people)
    statuses = heat.run(
      () => move(people.operator, load, other.material),
      () => put_opening(people.manager, other.material, second_week, 500),
    )
    "{statuses}; {heat.counted()}; [{other.counted()}]; opens {other.opening()}"
  })

  expect seen
    == ["201 409; 100, -100; [100]; opens 2027-02-15 500", "409 200; 100; []; opens 2027-02-22 500"]
}
