// Races another program's writes against the server's.
import sql
import tasks
import server/scenarios { wait }
import server/test_db
import ./heats { Heat, first_week, outcomes, second_week }
import ./main { People, with_one_load }
import ./other_program { Isolation, deduction_correction, overlap, send, ticket_correction }
import ./requests { add_material, close_week, correct, deduct, put_opening, revise }

with scenarios

const monday = "2026-12-14"

// ## A write that commits at once, at every offset

// Adds a load of 10 kg to the first week.
fn Heat.insert_ticket(self) -> Text {
  send(
    """
      insert into ticket (material, week, kind, day, gross_kg, tare_kg, replaced_kg, recorded_by)
      select {@material}, {first_week}::date, 'inbound', {first_week}::date, 10, 0, 0, id
      from st_member where name = 'olga'
      """,
    commit: :at_once,
  )
}

test "a closing counts a ticket that another program adds meanwhile, or that's refused" {
  seen = outcomes((people, heat) => {
    endings = heat.run_any(
      () => heat.insert_ticket(),
      () => "{close_week(people.manager, 500, first_week, heat.material).status()}",
    )
    "{endings}; tickets {heat.tickets()}; closed {heat.closings()}"
  })

  expect seen == [
    "refused 200; tickets ; closed 2027-02-15 500 0 500",
    "saved 200; tickets 2027-02-15 10; closed 2027-02-15 500 10 500",
  ]
}

test "a first week can't move past a ticket that another program adds meanwhile" {
  seen = outcomes((people, heat) => {
    endings = heat.run_any(
      () => heat.insert_ticket(),
      () => "{put_opening(people.manager, heat.material, second_week, 500).status()}",
    )
    "{endings}; opens {heat.opening()}; tickets {heat.tickets()}"
  })

  expect seen == [
    "refused 200; opens 2027-02-22 500; tickets ",
    "saved 409; opens 2027-02-15 500; tickets 2027-02-15 10",
  ]
}

test "a week can't close over a proposal that another program adds meanwhile" {
  seen = outcomes((people, heat) => {
    proposal: Sql = """
      insert into adjustment (material, week, kind, kg, reason, status, recorded_by)
      select {heat.material}, {first_week}::date, 'loss', 100, 'fire', 'pending', id
      from st_member where name = 'gus'
      """
    endings = heat.run_any(
      () => send(proposal, commit: :at_once),
      () => "{close_week(people.manager, 500, first_week, heat.material).status()}",
    )
    "{endings}; {heat.adjusted(people)}"
  })

  expect seen == ["refused 200; []; closed with 0 lost", "saved 409; [pending]; open with 0 lost"]
}

// ## A write whose transaction stays open

test "of two corrections of a load at once, only one counts" {
  with_one_load(people => {
    olga = people.operator
    endings = overlap(ticket_correction(1, 8_000, 7_000), () => correct(olga, 1, 7_500))
    expect people.figure("inbound_kg") == 7_500
    expect endings == "refused 201"
    expect correct(olga, 1, 7_400).status() == 201
    expect close_week(people.manager, 7_400, monday).int_at("imbalance_kg") == 0
  })
}

test "a deduction that's withdrawn twice at once is withdrawn once" {
  with_one_load(people => {
    gus = people.grader
    cut = deduct(gus, 1, 300).int_at("id")
    endings = overlap(deduction_correction(cut, 300, 0), () => revise(gus, cut, 0))
    expect people.figure("deducted_kg") == 0
    expect endings == "refused 201"
    expect revise(gus, cut, 100).status() == 201
    expect people.figure("deducted_kg") == 100 and people.figure("tolerance_kg") == 79
  })
}

// These are few, so that writers overlap and their figures repeat.
type Tick = Int where 0 <= it <= 3
type Figure = Int where 0 <= it <= 2

type Writer = server | read_committed | serializable
data Write { by: Writer, figure: Figure, begins: Tick, lasts: Tick }
data Crowd { first: Write, second: Write, third: Write, fourth: Write }

// Corrects line 1 of its table, and returns whether that was saved. Another program replaces the
// last figure that it can see.
fn Write.run(self, people: People, is_load: Bool) -> Bool {
  wait(100ms * @begins)
  kg = 300 * @figure
  if @by is :server {
    reply = if is_load { correct(people.operator, 1, kg) } else { revise(people.grader, 1, kg) }
    expect reply.status() == 201
    return true
  }

  seen = figures(is_load).last() else panic("there's an original")
  statement = if is_load {
    ticket_correction(1, seen, kg)
  } else {
    deduction_correction(1, seen, kg)
  }

  isolation: Isolation = if @by is :serializable { :serializable } else { :read_committed }
  send(statement, isolation, :after(100ms * @lasts + 50ms)) == "saved"
}

// One column of a table, in the order of its lines.
fn column(query: Sql) -> List<Int> {
  test_db.rows(query).map(row => (row[0] else "").to_int() else panic("it's a number"))
}

fn figures(is_load: Bool) -> List<Int> {
  if is_load { return column("select gross_kg from ticket order by id") }
  column("select kg from deduction order by id")
}

test "a load or a deduction counts its last figure, whoever corrects it at once" (
  crowd: Crowd,
  is_load: Bool,
) {
  set_time_limit(5m)
  writes = [crowd.first, crowd.second, crowd.third, crowd.fourth]
  with_one_load(people => {
    if not is_load { _ = deduct(people.grader, 1, 300) }
    saved = tasks.map_index(writes.size, i => writes[i].run(people, is_load))

    stored = figures(is_load)
    expect saved.has(true) and stored.size == 1 + saved.count(is_saved => is_saved)
    expect people.figure(if is_load { "inbound_kg" } else { "deducted_kg" }) == stored.last()

    // Each line replaced the one before it, so errors can't have canceled out.
    replaced = if is_load {
      column("select replaced_kg from ticket order by id")
    } else {
      column("select replaced_kg from deduction order by id")
    }

    expect replaced[1..] == stored[..stored.size - 1]
    expect Write { by: :server, figure: 1, begins: 0, lasts: 0 }.run(people, is_load)
  })
}

test "another program can't move a ticket that's corrected before it commits" {
  kg = each(0, 8_000)
  with_one_load(people => {
    _ = add_material(people.manager, "hdpe", monday)
    _ = correct(people.operator, 1, kg)
    whole_move: Sql = """
      with departure as (
        insert into ticket (
          material, week, kind, day, gross_kg, tare_kg, corrects, replaced_kg, moved_to, recorded_by)
        select material, week, kind, day, 0, 0, id, {kg}, 'hdpe', recorded_by from ticket where id = 1)
      insert into ticket (
        material, week, kind, day, gross_kg, tare_kg, replaced_kg, moved_from, continues, recorded_by)
      select 'hdpe', week, kind, day, {kg}, 0, 0, material, id, recorded_by from ticket where id = 1
      """
    expect overlap(whole_move, () => correct(people.operator, 1, 7_500)) == "refused 201"
    expect people.figure("inbound_kg") == 7_500

    // Nothing else was wrong with it.
    _ = correct(people.operator, 1, kg)
    expect send(whole_move) == "saved" and people.figure("inbound_kg") == 0
  })
}
