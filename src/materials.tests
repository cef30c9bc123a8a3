import server/scenarios { anonymous, kill, start, wait }
import ./main { hire, signed_in, with_database_before, with_plant, with_server }
import ./replies { openings }
import ./requests { close_week, put_opening, weigh }

test "a manager adds a material, and anyone who is signed in sees it" with scenarios {
  with_server(() => {
    meg = signed_in("meg")
    abe = hire(meg, "abe", "auditor")
    expect requests.add_material(meg, "pet", stock_kg: 500).status() == 201
    expect requests.add_material(meg, "pet").text_at("code") == "name_taken"
    expect requests.add_material(abe, "glass").status() == 403
    expect anonymous().get("/materials").status() == 401
    expect abe.get("/materials").body
      == `[{"name":"pet","first_week":"2027-02-15","opening_stock_kg":500}]`
  })
}

test "a material needs a plain name, a Monday and a possible stock" with scenarios {
  with_server(() => {
    meg = signed_in("meg")
    for name in ["", "PET", "a/b", "a b"] {
      expect requests.add_material(meg, name).status() == 400
    }

    for week in ["2027-02-16", "0000-01-03", "9999-12-27", "soon"] {
      expect requests.add_material(meg, "pet", week).status() == 400
    }

    expect requests.add_material(meg, "pet", stock_kg: -1).status() == 400
  })
}

test "a manager mends a material's opening" with scenarios {
  with_server(() => {
    meg = signed_in("meg")
    _ = requests.add_material(meg, "pet")
    opening = `{"first_week":"2027-02-22","opening_stock_kg":70}`
    expect meg.put("/materials/pet", opening).int_at("opening_stock_kg") == 70
    expect meg.get("/materials").text_at("0.first_week") == "2027-02-22"
    expect meg.put("/materials/glass", opening).status() == 404
  })
}

test "an auditor still sees an opening stock that was changed to get a week closed" with scenarios {
  with_server(() => {
    meg = signed_in("meg")
    (olga, abe) = (hire(meg, "olga", "operator"), hire(meg, "abe", "auditor"))
    week = "2026-12-14"
    _ = requests.add_material(meg, "pet", week, 5_000)
    _ = weigh(olga, "inbound", 18_000, 8_000, "2026-12-15")
    _ = weigh(olga, "bale", 7_000, 0, "2026-12-16")
    expect close_week(meg, 5_000, week).status() == 409
    expect put_opening(meg, "pet", week, 2_000).status() == 200
    expect close_week(meg, 5_000, week).int_at("imbalance_kg") == 0

    shown = abe.get("/materials/pet/openings")
    expect shown.status() == 200
    expect shown.int_at("0.opening_stock_kg") == 5_000
    expect shown.int_at("1.opening_stock_kg") == 2_000 and shown.text_at("1.recorded_by") == "meg"
  })
}

test "each accepted request records one opening, and no other does" with scenarios {
  with_server(() => {
    meg = signed_in("meg")
    (olga, abe) = (hire(meg, "olga", "operator"), hire(meg, "abe", "auditor"))
    week = "2026-12-14"
    expect requests.add_material(meg, "pet", week, 5_000).status() == 201
    expect requests.add_material(meg, "alu", "2026-12-21", 0).status() == 201
    expect openings(abe, "pet") == ["2026-12-14 5000 null meg"]
    expect abe.get("/materials/pte/openings").status() == 404
    expect anonymous().get("/materials/pet/openings").status() == 401

    _ = weigh(olga, "inbound", 18_000, 8_000, "2026-12-15")
    _ = weigh(olga, "bale", 7_000, 0, "2026-12-16")
    expect requests.add_material(meg, "pet", week, 2_000).status() == 409
    expect put_opening(meg, "pet", "2026-12-21", 5_000).status() == 409
    expect put_opening(meg, "pet", week, 2_000, " ").status() == 400
    expect put_opening(abe, "pet", week, 2_000).status() == 403
    expect openings(abe, "pet") == ["2026-12-14 5000 null meg"]

    expect close_week(meg, 5_000, week).contains("the imbalance is 3000 kg")
    for _ in 0..2 {
      expect put_opening(
        meg.with_header("idempotency-key", "a"),
        "pet",
        week,
        2_000,
        "recounted",
      ).body == `{"name":"pet","first_week":"2026-12-14","opening_stock_kg":2000}`
    }

    expect put_opening(meg, "pet", week, 2_000).status() == 200
    expect openings(abe, "pet")
      == ["2026-12-14 5000 null meg", "2026-12-14 2000 recounted meg", "2026-12-14 2000 null meg"]
    before = abe.get("/materials/pet/openings").body

    closed = close_week(meg, 5_000, week)
    expect closed.int_at("opening_stock_kg") == 2_000 and closed.int_at("imbalance_kg") == 0
    expect put_opening(meg, "pet", week, 2_500).status() == 409
    expect put_opening(meg, "pet", week, 2_000).status() == 409
    expect abe.get("/materials/pet/openings").body == before
    kill()
    start([])
    expect abe.get("/materials/pet/openings").body == before
    expect openings(abe, "alu") == ["2026-12-21 0 null meg"]
  })
}

test "every role sees who recorded each opening, when and why" with scenarios {
  with_plant(people => {
    max = hire(people.manager, "max", "manager")
    wait(2h)
    longest = "é".repeat(250)
    for reason in ["", "{longest}!", "a\0b"] {
      expect put_opening(max, "pet", "2027-02-22", 70, reason).status() == 400
    }

    expect put_opening(max, "pet", "2027-02-22", 70, longest).status() == 200
    for reader in [people.manager, people.operator, people.grader, people.auditor] {
      expect openings(reader, "pet") == ["2027-02-15 500 null meg", "2027-02-22 70 {longest} max"]
    }

    shown = people.auditor.get("/materials/pet/openings")
    expect shown.text_at("0.recorded_at").starts_with("2027-03-01T09:")
    expect shown.text_at("1.recorded_at").starts_with("2027-03-01T11:")
  })
}

test "a material that's added again after a lost reply has one opening" with scenarios {
  with_server(() => {
    meg = signed_in("meg").with_header("idempotency-key", "a")
    _ = simulate(only: [:lost_reply], () => requests.add_material(meg, "pet"))
    expect requests.add_material(meg, "pet").status() == 201
    expect openings(meg, "pet") == ["2027-02-15 0 null meg"]
  })
}

test "a material from before openings were kept begins with its stored figures" with scenarios {
  hdpe: Sql = "insert into material values ('hdpe', '2026-12-14', 700)"
  with_database_before(:openings, [hdpe], () => {
    meg = signed_in("meg")
    stored = `{"first_week":"2026-12-14","opening_stock_kg":700,`
      + `"reason":null,"recorded_by":null,"recorded_at":null}`
    expect meg.get("/materials/hdpe/openings").body == "[{stored}]"

    expect put_opening(meg, "hdpe", "2026-12-14", 900).status() == 200
    kill()
    start([])
    expect openings(meg, "hdpe") == ["2026-12-14 700 null null", "2026-12-14 900 null meg"]
    expect meg.get("/materials/hdpe/openings").json_at("0") == stored
  })
}

test "figures from before their limits can still be mended, and are kept" with scenarios {
  tin: Sql = "insert into material values ('tin', '1972-12-25', 1000000001)"
  with_database_before(:readable_rows, [tin], () => {
    meg = signed_in("meg")
    expect put_opening(meg, "tin", "2026-12-14", 900).status() == 200
    expect openings(meg, "tin") == ["1972-12-25 1000000001 null null", "2026-12-14 900 null meg"]
  })
}
