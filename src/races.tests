// Races two requests against each other. A simulation only gets through about ten orders of a scene
// this long, so these slow the database down, and start one request at each step of the other.
import sql
import tasks
import server/scenarios { Reply, TestClient, set_peer, wait }
import server/test_db
import ./main { People, with_plant }
import ./other_program { send }
import ./replies { openings }
import ./requests {
  add_material, adjust, approval, close_week, correct, deduct, move, put_opening, rejection, revise,
  weigh,
}

with scenarios

const first_week = "2027-02-15"
const second_week = "2027-02-22"

const round_trip = 10ms

// A material that's new for one race, and how long before the second request the first one starts.
data Heat { material: Text, lead: Duration, longest_lead: Duration }

// Returns the two statuses, with a space between them.
fn Heat.run(self, first: concurrent fn() -> Reply, second: concurrent fn() -> Reply) -> Text {
  @run_any(() => "{first().status()}", () => "{second().status()}")
}

fn Heat.run_any(self, first: concurrent fn() -> Text, second: concurrent fn() -> Text) -> Text {
  set_peer("sql", :slow(round_trip))
  results = tasks.map_index(2, i => {
    wait(max(if i == 0 { -@lead } else { @lead }, 0s))
    began = Clock.monotonic()
    ending = if i == 0 { first() } else { second() }

    // The leads have to reach past each end of a request, or some overlaps would go untried.
    if @lead.ms().abs() == @longest_lead.ms() {
      expect round_trip * 2 <= Clock.monotonic() - began < @longest_lead
    }

    ending
  })

  set_peer("sql", :ok)
  results.join(" ")
}

// Runs `race` for each lead, half a round trip apart, and returns the different things that it
// returned. Each heat's material begins in `first_week` with 500 kg.
fn outcomes(race: fn(People, Heat) -> Text) -> List<Text> { outcomes_within(300ms, race) }

fn outcomes_within(longest_lead: Duration, race: fn(People, Heat) -> Text) -> List<Text> {
  var seen = List<Text>()
  with_plant(people => {
    for lead_ms in -longest_lead.ms()..=longest_lead.ms() by round_trip.ms() / 2 {
      heat = Heat { material: "heat{lead_ms}", lead: Duration.from_ms(lead_ms), longest_lead }
      expect add_material(people.manager, heat.material, first_week, 500).status() == 201
      seen.push_unique(race(people, heat))
    }
  })

  seen.sorted()
}

// Returns the rows that a query finds, as in "1 a, 2 b".
fn stored(query: Sql) -> Text {
  test_db.rows(query).map(row => row.map(cell => cell else "null").join(" ")).join(", ")
}

fn Heat.opening(self) -> Text {
  stored("select first_week, opening_stock_kg from material where name = {@material}")
}

// Returns the stock of each opening that's listed, and checks that the books use the last one.
fn Heat.kept(self, people: People) -> Text {
  listed = openings(people.auditor, @material)
  expect listed[listed.size - 1].starts_with("{@opening()} ")
  listed.map(opening => copy opening.split(' ').list()[1]).join(", ")
}

fn Heat.tickets(self) -> Text {
  stored("""
    select week, gross_kg - tare_kg - replaced_kg from ticket
    where material = {@material} order by id
    """)
}

fn Heat.closings(self) -> Text {
  stored("""
    select week, opening_stock_kg, inbound_kg - deducted_kg, closing_stock_kg from closing
    where material = {@material} order by week
    """)
}

// ## A material's opening

test "a first week that moves as its first ticket arrives leaves no ticket behind" {
  seen = outcomes((people, heat) => {
    statuses = heat.run(
      () => put_opening(people.manager, heat.material, second_week, 500),
      () => weigh(people.operator, "inbound", 10, material: heat.material),
    )
    "{statuses}; opens {heat.opening()}; kept {heat.kept(people)}; tickets {heat.tickets()}"
  })

  expect seen == [
    "200 409; opens 2027-02-22 500; kept 500, 500; tickets ",
    "409 201; opens 2027-02-15 500; kept 500; tickets 2027-02-15 10",
  ]
}

test "a new opening stock and a first ticket are both saved" {
  seen = outcomes((people, heat) => {
    statuses = heat.run(
      () => put_opening(people.manager, heat.material, first_week, 520),
      () => weigh(people.operator, "inbound", 10, material: heat.material),
    )
    "{statuses}; opens {heat.opening()}; tickets {heat.tickets()}"
  })

  expect seen == ["200 201; opens 2027-02-15 520; tickets 2027-02-15 10"]
}

test "a first week either moves or closes, and never both" {
  moved_to = each("2027-02-08", second_week)
  seen = outcomes((people, heat) => {
    statuses = heat.run(
      () => put_opening(people.manager, heat.material, moved_to, 500),
      () => close_week(people.manager, 500, first_week, heat.material),
    )
    "{statuses}; opens {heat.opening()}; kept {heat.kept(people)}; closed {heat.closings()}"
  })

  expect seen == [
    "200 409; opens {moved_to} 500; kept 500, 500; closed ",
    "409 200; opens 2027-02-15 500; kept 500; closed 2027-02-15 500 0 500",
  ]
}

test "a first week closes from the opening stock that its material is left with" {
  seen = outcomes((people, heat) => {
    statuses = heat.run(
      () => put_opening(people.manager, heat.material, first_week, 520),
      () => close_week(people.manager, 510, first_week, heat.material),
    )
    "{statuses}; opens {heat.opening()}; kept {heat.kept(people)}; closed {heat.closings()}"
  })

  expect seen == [
    "200 200; opens 2027-02-15 520; kept 500, 520; closed 2027-02-15 520 0 510",
    "409 200; opens 2027-02-15 500; kept 500; closed 2027-02-15 500 0 510",
  ]
}

test "two changes to one opening are both kept, and the books use the later" {
  seen = outcomes((people, heat) => {
    statuses = heat.run(
      () => put_opening(people.manager, heat.material, first_week, 510),
      () => put_opening(people.manager, heat.material, second_week, 520),
    )
    "{statuses}; kept {heat.kept(people)}"
  })

  expect seen == ["200 200; kept 500, 510, 520", "200 200; kept 500, 520, 510"]
}

test "an opening that races its own retry is kept once" {
  seen = outcomes((people, heat) => {
    meg = people.manager.with_header("idempotency-key", heat.material)
    statuses = heat.run(
      () => put_opening(meg, heat.material, first_week, 510),
      () => put_opening(meg, heat.material, first_week, 510),
    )
    "{statuses}; kept {heat.kept(people)}"
  })

  expect seen == ["200 200; kept 500, 510"]
}

// ## Lines and closings

// Records a load of 100 kg in the first week, and returns its id.
fn Heat.load(self, people: People) -> Int {
  weigh(people.operator, "inbound", 100, material: @material).int_at("id")
}

fn Heat.deductions(self) -> Text {
  stored("select week, kg - replaced_kg from deduction where material = {@material} order by id")
}

test "a closing counts a ticket that it races, or refuses it" {
  seen = outcomes((people, heat) => {
    statuses = heat.run(
      () => weigh(people.operator, "inbound", 10, material: heat.material),
      () => close_week(people.manager, 500, first_week, heat.material),
    )
    "{statuses}; tickets {heat.tickets()}; closed {heat.closings()}"
  })

  expect seen == [
    "201 200; tickets 2027-02-15 10; closed 2027-02-15 500 10 500",
    "409 200; tickets ; closed 2027-02-15 500 0 500",
  ]
}

test "a closing counts a correction that it races, or leaves it to the next week" {
  seen = outcomes((people, heat) => {
    load = heat.load(people)
    statuses = heat.run(
      () => correct(people.operator, load, 110),
      () => close_week(people.manager, 600, first_week, heat.material),
    )
    "{statuses}; tickets {heat.tickets()}; closed {heat.closings()}"
  })

  expect seen == [
    "201 200; tickets 2027-02-15 100, 2027-02-15 10; closed 2027-02-15 500 110 600",
    "201 200; tickets 2027-02-15 100, 2027-02-22 10; closed 2027-02-15 500 100 600",
  ]
}

test "a closing counts a deduction that it races, or leaves it to the next week" {
  seen = outcomes((people, heat) => {
    load = heat.load(people)
    statuses = heat.run(
      () => deduct(people.grader, load, 30),
      () => close_week(people.manager, 600, first_week, heat.material),
    )
    "{statuses}; deductions {heat.deductions()}; closed {heat.closings()}"
  })

  expect seen == [
    "201 200; deductions 2027-02-15 30; closed 2027-02-15 500 70 600",
    "201 200; deductions 2027-02-22 30; closed 2027-02-15 500 100 600",
  ]
}

test "of two counts of one week's stock, only one is kept" {
  seen = outcomes((people, heat) => {
    statuses = heat.run(
      () => close_week(people.manager, 510, first_week, heat.material),
      () => close_week(people.manager, 520, first_week, heat.material),
    )
    "{statuses}; closed {heat.closings()}"
  })

  expect seen == ["200 409; closed 2027-02-15 500 0 510", "409 200; closed 2027-02-15 500 0 520"]
}

test "of two deductions that don't both fit a load, only one is kept" {
  seen = outcomes((people, heat) => {
    load = heat.load(people)
    statuses =
      heat.run(() => deduct(people.grader, load, 60), () => deduct(people.grader, load, 70))
    "{statuses}; deductions {heat.deductions()}"
  })

  expect seen == ["201 409; deductions 2027-02-15 60", "409 201; deductions 2027-02-15 70"]
}

test "a load can't shrink below a deduction that grows at the same time" {
  seen = outcomes((people, heat) => {
    load = heat.load(people)
    cut = deduct(people.grader, load, 10).int_at("id")
    statuses =
      heat.run(() => correct(people.operator, load, 50), () => revise(people.grader, cut, 60))
    "{statuses}; tickets {heat.tickets()}; deductions {heat.deductions()}"
  })

  expect seen == [
    "201 409; tickets 2027-02-15 100, 2027-02-15 -50; deductions 2027-02-15 10",
    "409 201; tickets 2027-02-15 100; deductions 2027-02-15 10, 2027-02-15 50",
  ]
}

test "the later of two corrections replaces the earlier" {
  seen = outcomes((people, heat) => {
    load = heat.load(people)
    statuses =
      heat.run(() => correct(people.operator, load, 110), () => correct(people.operator, load, 130))
    "{statuses}; tickets {heat.tickets()}"
  })

  expect seen == [
    "201 201; tickets 2027-02-15 100, 2027-02-15 10, 2027-02-15 20",
    "201 201; tickets 2027-02-15 100, 2027-02-15 30, 2027-02-15 -20",
  ]
}

// ## Adjustments

// Proposes a loss of 100 kg in the first week.
fn Heat.fire(self, by: TestClient) -> Reply { adjust(by, "loss", 100, material: @material) }

// Returns each adjustment's status, and the loss that the first week shows.
fn Heat.adjusted(self, people: People) -> Text {
  shown = people.auditor.get("/weeks/{first_week}/balances?material={@material}")
  statuses = stored("select status from adjustment where material = {@material} order by id")
  "[{statuses}]; {shown.text_at("0.status")} with {shown.int_at("0.loss_kg")} lost"
}

test "a proposal holds up a closing that it races, or is refused" {
  seen = outcomes((people, heat) => {
    statuses = heat.run(
      () => heat.fire(people.grader),
      () => close_week(people.manager, 500, first_week, heat.material),
    )
    "{statuses}; {heat.adjusted(people)}"
  })

  expect seen == ["201 409; [pending]; open with 0 lost", "409 200; []; closed with 0 lost"]
}

test "a closing counts an approval that it races, or is refused" {
  seen = outcomes((people, heat) => {
    id = heat.fire(people.grader).int_at("id")
    statuses = heat.run(
      () => approval(people.manager, id),
      () => close_week(people.manager, 400, first_week, heat.material),
    )
    "{statuses}; {heat.adjusted(people)}"
  })

  expect seen
    == ["200 200; [approved]; closed with 100 lost", "200 409; [approved]; open with 100 lost"]
}

test "of an approval and a rejection, only one is kept" {
  seen = outcomes((people, heat) => {
    id = heat.fire(people.grader).int_at("id")
    statuses = heat.run(() => approval(people.manager, id), () => rejection(people.manager, id))
    "{statuses}; {heat.adjusted(people)}"
  })

  expect seen
    == ["200 409; [approved]; open with 100 lost", "409 200; [rejected]; open with 0 lost"]
}

test "a proposal that races its own retry is kept once" {
  seen = outcomes((people, heat) => {
    gus = people.grader.with_header("idempotency-key", heat.material)
    "{heat.run(() => heat.fire(gus), () => heat.fire(gus))}; {heat.adjusted(people)}"
  })

  expect seen == ["201 201; [pending]; open with 0 lost"]
}

test "a first week that moves as a proposal arrives leaves no adjustment behind" {
  seen = outcomes((people, heat) => {
    statuses = heat.run(
      () => put_opening(people.manager, heat.material, second_week, 500),
      () => heat.fire(people.grader),
    )
    weeks = stored("select week from adjustment where material = {heat.material}")
    "{statuses}; opens {heat.opening()}; adjusts {weeks}"
  })

  expect seen == [
    "200 409; opens 2027-02-22 500; adjusts ",
    "409 201; opens 2027-02-15 500; adjusts 2027-02-15",
  ]
}

// ## Moves

// A move changes two weeks, so it needs longer leads. The second heat has the material to move to.
fn move_outcomes(race: fn(People, Heat, Heat) -> Text) -> List<Text> {
  outcomes_within(400ms, (people, heat) => {
    other = Heat { ..heat, material: "{heat.material}-b" }
    expect add_material(people.manager, other.material, first_week, 500).status() == 201
    race(people, heat, other)
  })
}

// Returns the weights that a material's lines count, and marks those in the second week.
fn Heat.counted(self) -> Text {
  stored("""
    select (gross_kg - tare_kg - replaced_kg)::text
      || case when week = {second_week}::date then ' later' else '' end
    from ticket where material = {@material} order by id
    """)
}

test "moves in opposite directions are both saved whole" {
  seen = move_outcomes((people, heat, other) => {
    olga = people.operator
    (load, bale) =
      (heat.load(people), weigh(olga, "bale", 7, material: other.material).int_at("id"))
    statuses =
      heat.run(() => move(olga, load, other.material), () => move(olga, bale, heat.material))
    "{statuses}; {heat.counted()}; {other.counted()}"
  })

  expect seen == ["201 201; 100, -100, 7; 7, 100, -7", "201 201; 100, 7, -100; 7, -7, 100"]
}

test "of two moves of one ticket, only one is kept" {
  seen = move_outcomes((people, heat, other) => {
    (olga, load, third) =
      (people.operator, heat.load(people), Heat { ..heat, material: "a{heat.material}" })
    _ = add_material(people.manager, third.material)
    statuses =
      heat.run(() => move(olga, load, other.material), () => move(olga, load, third.material))
    "{statuses}; {heat.counted()}; [{other.counted()}] [{third.counted()}]"
  })

  expect seen == ["201 409; 100, -100; [100] []", "409 201; 100, -100; [] [100]"]
}

test "a move takes along a correction that it races, or that's refused" {
  seen = move_outcomes((people, heat, other) => {
    (olga, load) = (people.operator, heat.load(people))
    statuses = heat.run(() => move(olga, load, other.material), () => correct(olga, load, 110))
    "{statuses}; {heat.counted()}; {other.counted()}"
  })

  expect seen == ["201 201; 100, 10, -110; 110", "201 409; 100, -100; 100"]
}

test "of a move and a deduction from its load, only one is kept" {
  seen = move_outcomes((people, heat, other) => {
    load = heat.load(people)
    statuses = heat.run(
      () => move(people.operator, load, other.material),
      () => deduct(people.grader, load, 30),
    )
    "{statuses}; {heat.counted()}; [{other.counted()}] [{heat.deductions()}]"
  })

  expect seen == ["201 409; 100, -100; [100] []", "409 201; 100; [] [2027-02-15 30]"]
}

test "either material's closing counts a move that it races, or leaves it to the next week" {
  closes_old = each(true, false)
  seen = move_outcomes((people, heat, other) => {
    (load, closing) = (heat.load(people), if closes_old { heat } else { other })
    statuses = heat.run(
      () => move(people.operator, load, other.material),
      () => close_week(people.manager, 550, first_week, closing.material),
    )
    "{statuses}; {heat.counted()}; {other.counted()}; closed {closing.closings()}"
  })

  expect seen
    == if closes_old {
      [
        "201 200; 100, -100 later; 100; closed 2027-02-15 500 100 550",
        "201 200; 100, -100; 100; closed 2027-02-15 500 0 550",
      ]
    } else {
      [
        "201 200; 100, -100; 100 later; closed 2027-02-15 500 0 550",
        "201 200; 100, -100; 100; closed 2027-02-15 500 100 550",
      ]
    }
}

test "a first week that changes as a ticket is moved in leaves no half of it behind" {
  seen = move_outcomes((people, heat, other) => {
    load = heat.load(people)
    statuses = heat.run(
      () => move(people.operator, load, other.material),
      () => put_opening(people.manager, other.material, second_week, 500),
    )
    "{statuses}; {heat.counted()}; [{other.counted()}]; opens {other.opening()}"
  })

  expect seen
    == ["201 409; 100, -100; [100]; opens 2027-02-15 500", "409 200; 100; []; opens 2027-02-22 500"]
}

// ## Another program

// Adds a load of 10 kg to the first week.
fn Heat.insert_ticket(self) -> Text {
  send(
    """
      insert into ticket (material, week, kind, day, gross_kg, tare_kg, replaced_kg, recorded_by)
      select {@material}, {first_week}::date, 'inbound', {first_week}::date, 10, 0, 0, id
      from st_member where name = 'olga'
      """,
    commit: :at_once,
  )
}

test "a closing counts a ticket that another program adds meanwhile, or that's refused" {
  seen = outcomes((people, heat) => {
    endings = heat.run_any(
      () => heat.insert_ticket(),
      () => "{close_week(people.manager, 500, first_week, heat.material).status()}",
    )
    "{endings}; tickets {heat.tickets()}; closed {heat.closings()}"
  })

  expect seen == [
    "refused 200; tickets ; closed 2027-02-15 500 0 500",
    "saved 200; tickets 2027-02-15 10; closed 2027-02-15 500 10 500",
  ]
}

test "a first week can't move past a ticket that another program adds meanwhile" {
  seen = outcomes((people, heat) => {
    endings = heat.run_any(
      () => heat.insert_ticket(),
      () => "{put_opening(people.manager, heat.material, second_week, 500).status()}",
    )
    "{endings}; opens {heat.opening()}; tickets {heat.tickets()}"
  })

  expect seen == [
    "refused 200; opens 2027-02-22 500; tickets ",
    "saved 409; opens 2027-02-15 500; tickets 2027-02-15 10",
  ]
}

test "a week can't close over a proposal that another program adds meanwhile" {
  seen = outcomes((people, heat) => {
    proposal: Sql = """
      insert into adjustment (material, week, kind, kg, reason, status, recorded_by)
      select {heat.material}, {first_week}::date, 'loss', 100, 'fire', 'pending', id
      from st_member where name = 'gus'
      """
    endings = heat.run_any(
      () => send(proposal, commit: :at_once),
      () => "{close_week(people.manager, 500, first_week, heat.material).status()}",
    )
    "{endings}; {heat.adjusted(people)}"
  })

  expect seen == ["refused 200; []; closed with 0 lost", "saved 409; [pending]; open with 0 lost"]
}
