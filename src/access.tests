import json
import tasks
import server/access_test { Customer }
import server/request_search
import server/scenarios { wait }
import server/test_db
import ./main { hire, signed_in, with_server }
import ./requests {
  add_account, add_material, adjust, approval, correct, deduct, move, put_opening, rejection,
  revise, weigh,
}

// The access test calls this for two customers. Here they're two shifts at one plant.
fn set_up_shift(name: Str) -> Customer {
  manager = signed_in("meg")
  operator = hire(manager, "{name}-operator", "operator")
  grader = hire(manager, "{name}-grader", "grader")
  auditor = hire(manager, "{name}-auditor", "auditor")
  spare = add_account(manager, "{name}-spare", "grader").text_at("id")
  for action in ["disable", "enable"] { _ = manager.post("/accounts/{spare}/{action}", "") }

  passwords = json.object().put("old_password", "{name}-spare's password")
  _ = signed_in("{name}-spare")
    .post("/password", passwords.put("new_password", "a newer secret").finish())

  material = name.lower_ascii()
  _ = add_material(manager, material)
  _ = add_material(manager, "{material}-film")
  _ = put_opening(manager, "{material}-film", "2027-02-08", 0, "began earlier")
  _ = auditor.get("/materials/{material}-film/openings")
  load = weigh(operator, "inbound", 40, material: material).int_at("id")
  _ = correct(operator, load, 30)
  bale = weigh(operator, "bale", 9, material: material).int_at("id")
  _ = operator.post(
    "/tickets/{bale}/corrections",
    `{"gross_kg":9,"tare_kg":0,"grade":"B","reason":"regraded"}`,
  )
  _ = move(
    operator,
    weigh(operator, "residue", 5, material: material).int_at("id"),
    "{material}-film",
  )
  _ = revise(grader, deduct(grader, load, 2).int_at("id"), 1)
  _ = approval(manager, adjust(grader, "loss", 1, material: material).int_at("id"))
  _ = rejection(manager, adjust(grader, "gain", 2, material: material).int_at("id"))
  _ = adjust(grader, "loss", 3, "2027-02-22", material)
  _ = manager.post("/weeks/2027-02-15/balances/{material}/close", `{"closing_stock_kg":0}`)
  for report in ["tickets", "deductions", "adjustments", "balances"] {
    for suffix in ["", ".csv"] { _ = auditor.get("/weeks/2027-02-15/{report}{suffix}") }
  }

  Customer {
    people: [manager, operator, grader, auditor],
    never_changes: [
      ([auditor, operator, grader], "select * from material"),
      ([auditor, operator, grader], "select * from opening"),
      ([auditor, operator, grader], "select * from closing"),
      ([auditor, operator, grader], "select id, name, role, disabled from st_member"),
      ([auditor, manager, grader], "select * from ticket"),
      ([auditor, manager, operator], "select * from deduction"),
      ([auditor, manager, operator], "select id, kind, kg, reason, recorded_by from adjustment"),
      ([auditor, operator, grader], "select * from adjustment where status <> 'pending'"),
    ],
    // The library keeps each password's hash in `stamp`.
    never_sees: [([manager, operator, grader, auditor], "select stamp from st_member")],
    refused: [(auditor, "POST PUT PATCH DELETE /* except /login /logout /password")],
  }
}

// This finds each route by itself, including any that's added later.
test "each role changes only its own part of the books, and an auditor none" with scenarios {
  set_time_limit(5m)
  access_test.run(with_server, set_up_shift, [:shared("/*")], read_rows: test_db.rows)
}

test "an auditor can use every route that reads" with scenarios {
  main.with_plant(people => {
    _ = weigh(people.operator, "inbound", 900)
    for (method, pattern) in scenarios.served_routes() {
      path = pattern.replace(":monday", "2027-02-15").replace(":id", "1").replace(":name", "pet")
      if method == "GET" { expect people.auditor.get(path).status() == 200 }
    }
  })
}

// A role that may use this route, and a body that it accepts.
fn sample_write(route: Str) -> (Str, Str) {
  match route {
    "POST /password" =>
      ("auditor", `{"old_password":"lee's password","new_password":"a newer secret"}`)
    "POST /accounts" => ("manager", `{"name":"spare","password":"a newer secret","role":"manager"}`)
    "POST /accounts/:id/disable" | "POST /accounts/:id/enable" => ("manager", "\{}")
    "POST /materials" =>
      ("manager", `{"name":"tin","first_week":"2027-02-15","opening_stock_kg":0}`)
    "PUT /materials/:name" => ("manager", `{"first_week":"2027-02-15","opening_stock_kg":0}`)
    "POST /tickets" => ("operator", `{"material":"pet","kind":"inbound","gross_kg":9,"tare_kg":0}`)
    "POST /tickets/:id/corrections" => ("operator", `{"gross_kg":9,"tare_kg":0,"reason":"misread"}`)
    "POST /tickets/:id/move" => ("operator", `{"material":"steel","reason":"wrong button"}`)
    "POST /tickets/:id/deductions" | "POST /deductions/:id/corrections" =>
      ("grader", `{"kg":1,"reason":"wet"}`)
    "POST /adjustments" =>
      ("grader", `{"material":"pet","week":"2027-02-15","kind":"loss","kg":9,"reason":"fire"}`)
    "POST /adjustments/:id/approve" => ("manager", "\{}")
    "POST /adjustments/:id/reject" => ("manager", `{"reason":"no fire"}`)
    "POST /weeks/:monday/balances/:name/close" => ("manager", `{"closing_stock_kg":500}`)
    else => panic("{route} needs a sample")
  }
}

fn stored_rows() -> List<List<Text?>> {
  test_db.rows("select id, name, role, disabled, stamp from st_member order by id")
    + test_db.rows("select * from material order by name")
    + test_db.rows("select * from opening order by id")
    + test_db.rows("select * from ticket order by id")
    + test_db.rows("select * from deduction order by id")
    + test_db.rows("select * from adjustment order by id")
    + test_db.rows("select * from closing order by material, week")
}

test "no write is saved once its caller's session has ended, even if it began before"
    with scenarios {
  set_time_limit(2m)
  var routes = List<(Text, Text)>()
  with_server(() => routes = scenarios.served_routes())
  (method, pattern) = each(
    routes.filter(((method, pattern)) => method != "GET" and pattern is not "/login" | "/logout")
  )
  (role, body) = sample_write("{method} {pattern}")
  is_disabled = each(true, false)

  main.with_plant(people => {
    meg = people.manager
    _ = deduct(people.grader, weigh(people.operator, "inbound", 10).int_at("id"), 2)
    _ = adjust(people.grader, "loss", 3, "2027-02-22")
    if pattern.ends_with("/move") {
      _ = add_material(meg, "steel")
      _ = revise(people.grader, 1, 0)
    }

    other = add_account(meg, "kim", "grader").text_at("id")
    if pattern.ends_with("/enable") { _ = meg.post("/accounts/{other}/disable", "") }
    path = pattern
      .replace("/accounts/:id", "/accounts/{other}")
      .replace(":id", "1")
      .replace(":name", "pet")
      .replace(":monday", "2027-02-15")

    id = add_account(meg, "lee", role).text_at("id")
    lee = signed_in("lee")
    slow = lee.with_slow_body(2s)
    before = stored_rows()
    statuses = tasks.map_index(2, i => {
      if i == 0 { return slow.call(method, path, body).status() }
      wait(1s)
      if is_disabled { return meg.post("/accounts/{id}/disable", "").status() }
      lee.post("/logout", "").status()
    })

    expect statuses == [401, 204]
    _ = meg.post("/accounts/{id}/enable", "")
    expect stored_rows() == before

    // Nothing else was wrong with the request.
    expect signed_in("lee").call(method, path, body).status() is 200..=204
    expect stored_rows() != before
  })
}

test "no sequence of requests breaks a rule or gets a 500" (seed: request_search.Seed)
    with scenarios {
  set_time_limit(5m)
  request_search.run(with_server, seed, set_up_shift)
}
