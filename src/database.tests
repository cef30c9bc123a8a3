import sql
import server/scenarios
import server/test_db
import ./balances { close_week }
import ./deductions { deduct }
import ./main { with_plant }
import ./tickets { weigh }

// Sends a statement as another program might, and returns whether it was saved.
fn is_saved(statement: Sql) -> Bool {
  with db.Pool = db.new_pool(), db.Db = test_db.of_scene() {
    db.transaction(tx => tx.execute(db.unchecked(statement))) catch _ { return false }
  }

  true
}

fn ticket(week: Str, tare_kg: Int = 0, corrects: Int? = none, replaced_kg: Int = 0) -> Sql {
  """
    insert into ticket (material, week, kind, day, gross_kg, tare_kg, corrects, replaced_kg, recorded_by)
    select material, {week}::date, kind, day, 800, {tare_kg}, {corrects}, {replaced_kg}, recorded_by
    from ticket where id = 1
    """
}

fn deduction(week: Str, corrects: Int? = none, replaced_kg: Int = 0) -> Sql {
  """
    insert into deduction (material, week, ticket_id, kg, corrects, replaced_kg, reason, recorded_by)
    select material, {week}::date, ticket_id, 5, {corrects}, {replaced_kg}, reason, recorded_by
    from deduction where id = 1
    """
}

fn closing(week: Str, opening_stock_kg: Int) -> Sql {
  """
    insert into closing
    select material, {week}::date, 0, 0, 0, 0, {opening_stock_kg}, {opening_stock_kg}, 0, closed_by
    from closing where week = '2027-02-15'
    """
}

// Ticket 1 weighs 900 kg, deduction 1 takes 30 kg off it, and their week has closed.
fn with_closed_week(scene: fn()) {
  with_plant(people => {
    _ = deduct(people.grader, weigh(people.operator, "inbound", 900).int_at("id"), 30)
    expect close_week(people.manager, 1_370).status() == 200
    scene()
  })
}

test "the database refuses any change to a closed week" with scenarios {
  with_closed_week(() => {
    expect not is_saved(ticket("2027-02-15")) and is_saved(ticket("2027-02-22"))
    expect not is_saved(deduction("2027-02-15")) and is_saved(deduction("2027-02-22"))
    expect not is_saved("update ticket set gross_kg = 901")
    expect not is_saved("update deduction set kg = 1")
    expect not is_saved("update closing set tolerance_kg = 99")
    expect not is_saved("delete from ticket where id <> 1")
    expect not is_saved("delete from deduction")
    expect not is_saved("delete from closing")
  })
}

test "the database refuses a line that's impossible or counted twice" with scenarios {
  with_closed_week(() => {
    week = "2027-02-22"
    expect not is_saved(ticket(week, tare_kg: 801))
    expect not is_saved(ticket(week, replaced_kg: 900))
    expect is_saved(ticket(week, corrects: 1, replaced_kg: 900))
    expect not is_saved(ticket(week, corrects: 1, replaced_kg: 900))
    expect is_saved(deduction(week, corrects: 1, replaced_kg: 30))
    expect not is_saved(deduction(week, corrects: 1, replaced_kg: 30))
  })
}

test "the database refuses a closing that skips a week or loses stock" with scenarios {
  with_closed_week(() => {
    expect not is_saved(closing("2027-03-01", 1_370))
    expect not is_saved(closing("2027-02-22", 1_369))
    expect is_saved(closing("2027-02-22", 1_370))
  })
}
