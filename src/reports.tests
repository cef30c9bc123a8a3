import server/scenarios { anonymous }
import ./main { hire, signed_in, with_one_load, with_plant, with_server }
import ./replies { Sheet, download }
import ./requests { add_material, adjust, close_week, correct, deduct, revise, weigh }

const report_names: [Str] = ["tickets", "deductions", "adjustments", "balances"]

test "an auditor downloads a week's tickets, deductions and balances" with scenarios {
  with_plant(people => {
    (olga, abe) = (people.operator, people.auditor)
    _ = add_material(people.manager, "steel")
    load = weigh(olga, "inbound", 9_000, 8_000).int_at("id")
    _ = weigh(olga, "bale", 400, material: "steel")
    _ = correct(olga, load, 8_900, 8_000)
    _ = deduct(people.grader, load, 30)
    _ = deduct(people.grader, weigh(olga, "inbound", 70, day: "2027-02-22").int_at("id"), 5)
    _ = close_week(people.manager, 1_380)

    tickets_sheet = download(abe, "tickets.csv")
    expect tickets_sheet.rows.size == 3
    expect tickets_sheet.header.join(",")
      == "id,material,week,day,kind,label,grade,gross_kg,tare_kg,net_kg,"
        + "counted_kg,corrects,reason,recorded_by,recorded_at,moved_to,moved_from,continues"
    expect tickets_sheet.lines()[2].starts_with(
      "3,pet,2027-02-15,2027-02-16,inbound,,,8900,8000,900,-100,1,misread,olga,2027-03-01T09:"
    )
    expect download(abe, "tickets.csv?material=steel").rows.size == 1

    deductions_sheet = download(abe, "deductions.csv")
    expect deductions_sheet.rows.size == 1
    expect deductions_sheet.lines()[0].starts_with("1,pet,2027-02-15,1,30,30,,wet,gus,")
    expect download(abe, "deductions.csv?material=steel").rows.is_empty()

    balance_lines = download(abe, "balances.csv").lines()
    expect balance_lines[0].starts_with("pet,2027-02-15,closed,900,30,0,0,500,1380,-10,50,meg,")
    expect balance_lines[1] == "steel,2027-02-15,open,0,0,400,0,0,,,50,,,0,0"
    expect anonymous().get("/weeks/2027-02-15/tickets.csv").status() == 401
  })
}

test "every role lists and downloads a week's adjustments, oldest first" with scenarios {
  with_plant(people => {
    gus = people.grader
    _ = add_material(people.manager, "steel")
    first = adjust(gus, "loss", 70, material: "steel")
    _ = adjust(gus, "loss", 9, "2027-02-22")
    second = adjust(gus, "gain", 30, reason: "=1+1")
    for reader in [people.manager, people.operator, gus, people.auditor] {
      expect reader.get("/weeks/2027-02-15/adjustments").json_at("items")
        == "[{first.body},{second.body}]"
      sheet = download(reader, "adjustments.csv")
      expect sheet.header.join(",")
        == "id,material,week,kind,kg,reason,status,recorded_by,recorded_at,"
          + "decided_by,decided_at,rejection_reason"
      expect sheet.lines() == [
        "1,steel,2027-02-15,loss,70,fire,pending,gus,{first.text_at("recorded_at")},,,",
        "3,pet,2027-02-15,gain,30,'=1+1,pending,gus,{second.text_at("recorded_at")},,,",
      ]
    }
  })
}

test "a closed week's downloads are the same after its lines are corrected" with scenarios {
  with_plant(people => {
    load = weigh(people.operator, "inbound", 900).int_at("id")
    deduction = deduct(people.grader, load, 30).int_at("id")
    expect close_week(people.manager, 1_370).status() == 200
    names = ["tickets.csv", "deductions.csv", "balances.csv"]
    before = names.map(name => download(people.auditor, name))

    expect correct(people.operator, load, 800).status() == 201
    expect revise(people.grader, deduction, 20).status() == 201
    expect deduct(people.grader, load, 5).status() == 201
    expect names.map(name => download(people.auditor, name)) == before
  })
}

test "a reason can't run as a formula in an auditor's spreadsheet" with scenarios {
  with_plant(people => {
    _ = deduct(people.grader, weigh(people.operator, "inbound", 900).int_at("id"), 1, "=1+1")
    expect download(people.auditor, "deductions.csv").lines()[0].contains("'=1+1")
  })
}

test "a week's lines come a page at a time" with scenarios {
  with_plant(people => {
    for kg in [10, 20, 30] {
      _ = deduct(people.grader, weigh(people.operator, "inbound", kg).int_at("id"), kg)
      _ = adjust(people.grader, "loss", kg)
    }

    for (name, weight) in [
      ("tickets", "counted_kg"),
      ("deductions", "counted_kg"),
      ("adjustments", "kg"),
    ] {
      first = people.auditor.get("/weeks/2027-02-15/{name}?limit=2&material=pet")
      rest = people.auditor.get("/weeks/2027-02-15/{name}?after={first.text_at("next")}")
      expect first.int_at("items.size") == 2 and rest.int_at("items.size") == 1
      expect rest.int_at("items.0.{weight}") == 30
      expect people.auditor.get("/weeks/2027-02-22/{name}").int_at("items.size") == 0
    }
  })
}

test "a misspelled material doesn't look like a week with no tickets" with scenarios {
  with_plant(people => {
    _ = weigh(people.operator, "inbound", 18_000, 8_000)
    expect people.auditor.get("/weeks/2027-02-15/tickets.csv?material=pte").status() == 404
    expect people.auditor.get("/weeks/2027-02-15/balances?material=pte").status() == 404
  })
}

// This finds each of a week's reports by itself, including any that's added later.
test "every report has just the material that's asked for, and refuses any other name"
    with scenarios {
  with_plant(people => {
    abe = people.auditor
    _ = add_material(people.manager, "steel")
    for material in ["pet", "steel"] {
      _ = deduct(
        people.grader,
        weigh(people.operator, "inbound", 90, material: material).int_at("id"),
        3,
      )
      _ = adjust(people.grader, "loss", 2, material: material)
    }

    patterns = scenarios.served_routes()
      .filter(((method, pattern)) => method == "GET" and pattern.starts_with("/weeks/"))
    expect patterns.size >= 8
    for (_, pattern) in patterns {
      path = pattern.replace(":monday", "2027-02-15")
      whole = abe.get(path).body
      expect whole.contains("pet") and whole.contains("steel")
      expect abe.get("{path}?material=").body == whole
      for (asked, other) in [("pet", "steel"), ("steel", "pet")] {
        part = abe.get("{path}?material={asked}").body
        expect part.contains(asked) and not part.contains(other)
      }

      for malformed in [
        "PET",
        "%20",
        "pet%20",
        "pe%25",
        "pet,steel",
        "pet&material=steel",
        "p".repeat(41),
      ] {
        expect abe.get("{path}?material={malformed}").status() == 400
      }

      // A stranger isn't told which names exist.
      expect anonymous().get("{path}?material=pte").status() == 401

      // It's refused in a week with no lines, and in one before any books began, too.
      for monday in ["2027-02-08", "2027-02-15", "2027-02-22"] {
        for unknown in ["pte", "pe", "pet-", "p".repeat(40)] {
          refusal = abe.get("{pattern.replace(":monday", monday)}?material={unknown}")
          expect refusal.status() == 404 and refusal.text_at("error") == "there's no such material"
        }
      }
    }
  })
}

test "a real material has no balance only before its first week" with scenarios {
  with_server(() => {
    meg = signed_in("meg")
    (olga, abe) = (hire(meg, "olga", "operator"), hire(meg, "abe", "auditor"))
    _ = add_material(meg, "pet", "2026-12-14", 2_000)
    _ = add_material(meg, "alu", "2026-12-21", 0)
    _ = weigh(olga, "inbound", 18_000, 8_000, "2026-12-15")
    _ = weigh(olga, "bale", 7_000, 0, "2026-12-16")
    expect close_week(meg, 5_000, "2026-12-14").status() == 200

    week = "2026-12-21"
    both = abe.get("/weeks/{week}/balances")
    expect both.int_at("size") == 2
    expect both.text_at("0.material") == "alu" and both.text_at("1.material") == "pet"
    expect abe.get("/weeks/{week}/balances?material=").body == both.body
    expect abe.get("/weeks/{week}/balances?material=alu").body == "[{both.json_at("0")}]"

    sheet = download(abe, "balances.csv", week)
    (alu, pet) =
      ("alu,2026-12-21,open,0,0,0,0,0,,,50,,,0,0", "pet,2026-12-21,open,0,0,0,0,5000,,,50,,,0,0")
    expect sheet.lines() == [alu, pet]
    expect download(abe, "balances.csv?material=", week) == sheet
    expect download(abe, "balances.csv?material=pet", week)
      == Sheet { ..sheet, rows: sheet.rows[1..] }

    before = abe.get("/weeks/2026-12-14/balances?material=alu")
    expect before.status() == 200 and before.body == "[]"
    for name in [
      "balances.csv?material=alu", "tickets.csv?material=alu", "deductions.csv?material=pet",
    ] {
      expect download(abe, name, "2026-12-14").rows.is_empty()
    }
  })
}

test "a misspelled filter doesn't give the whole plant" with scenarios {
  with_one_load(people => {
    (abe, week) = (people.auditor, "2026-12-14")
    _ = add_material(people.manager, "hdpe", week)
    _ = weigh(people.operator, "inbound", 3_000, 0, "2026-12-15", "hdpe")
    for report in report_names {
      for path in ["/weeks/{week}/{report}", "/weeks/{week}/{report}.csv"] {
        for (query, name) in [
          ("materal=hdpe", "materal"),
          ("Material=hdpe", "Material"),
          ("material=hdpe&x=1", "x"),
        ] {
          refusal = abe.get("{path}?{query}")
          expect refusal.status() == 400 and refusal.text_at("error").starts_with("{name}: ")
        }

        expect anonymous().get("{path}?materal=hdpe").status() == 401
      }
    }

    expect abe.get("/weeks/{week}/tickets.csv?limit=1").status() == 400
    expect download(abe, "tickets.csv?material=hdpe", week).rows.size == 1
    expect download(abe, "tickets.csv?material=", week).rows.size == 2

    first = abe.get("/weeks/{week}/tickets?limit=1")
    rest = abe.get("/weeks/{week}/tickets?after={first.text_at("next")}")
    expect first.int_at("items.size") == 1 and first.text_at("items.0.material") == "pet"
    expect rest.int_at("items.size") == 1 and rest.text_at("items.0.material") == "hdpe"
  })
}

type QueryName = Text where 1 <= it.size <= 12

// This finds each report by itself too. One that comes in pages says so in its reply.
test "every report takes just the names that it uses, and says which other it was sent" (
  drawn: QueryName,
) with scenarios {
  set_time_limit(5m)
  names: [Str] = [
    drawn,
    "material",
    "limit",
    "after",
    "monday",
    "material ",
    "material[]",
    "a;material",
  ]
  with_plant(people => {
    abe = people.auditor
    for (method, pattern) in scenarios.served_routes() {
      if method != "GET" or not pattern.starts_with("/weeks/") { continue }
      path = pattern.replace(":monday", "2027-02-15")
      has_pages = abe.get(path).body.starts_with(`{"items":`)
      for name in names {
        is_used = name == "material" or (has_pages and name is "limit" | "after")
        sent = name.percent_encode() + if name == "limit" { "=1" } else { "=" }
        for query in ["{sent}", "&{sent}&"] {
          reply = abe.get("{path}?{query}")
          expect reply.status() == if is_used { 200 } else { 400 }
          if not is_used { expect reply.text_at("field") == name }
        }
      }

      for query in ["hdpe", "=pet", "%ff=1", "%=1"] {
        expect abe.get("{path}?{query}").status() == 400
      }

      // A name that's escaped isn't let through and then ignored.
      expect abe.get("{path}?%6daterial=tin").status() == 404
    }
  })
}

test "a download is an attachment that a spreadsheet opens, even with no rows" with scenarios {
  with_one_load(people => {
    abe = people.auditor
    for name in report_names {
      reply = abe.get("/weeks/2026-12-14/{name}.csv")
      file = "{name}-2026-12-14.csv"
      expect reply.header("content-disposition")
        == "attachment; filename=\"{file}\"; filename*=UTF-8''{file}"
      expect reply.bytes().starts_with("\u{feff}") and reply.body.ends_with("\r\n")
      expect reply.body.count("\n") == reply.body.count("\r\n")
    }

    expect abe.get("/weeks/2026-12-14/deductions.csv").bytes()
      == "\u{feff}id,material,week,ticket_id,kg,counted_kg,corrects,reason,recorded_by,recorded_at\r\n".bytes
    expect abe.get("/weeks/2026-12-14/deductions").body == `{"items":[]}`
  })
}

test "a page has 1 to 500 lines, and follows one that the server sent" with scenarios {
  with_one_load(people => {
    for name in ["tickets", "deductions", "adjustments"] {
      path = "/weeks/2026-12-14/{name}"
      expect people.auditor.get("{path}?limit=500").status() == 200
      for query in ["limit=0", "limit=501", "after=zz"] {
        expect people.auditor.get("{path}?{query}").status() == 400
      }
    }
  })
}

test "a report refuses a bad week, then a bad value, then a bad name, then an unknown material"
    with scenarios {
  with_one_load(people => {
    abe = people.auditor
    for name in report_names {
      for report in ["{name}", "{name}.csv"] {
        expect abe.get("/weeks/2026-12-15/{report}?x=1").status() == 404
        for (query, field) in [("material=PET&x=1", "material"), ("material=tin&x=1", "x")] {
          refusal = abe.get("/weeks/2026-12-14/{report}?{query}")
          expect refusal.status() == 400 and refusal.text_at("field") == field
        }

        expect abe.get("/weeks/2026-12-14/{report}?material=tin").status() == 404
      }
    }
  })
}

test "a route that isn't a week's report ignores its query" with scenarios {
  with_one_load(people => {
    _ = adjust(people.grader, "loss", 500, "2026-12-14")
    approved = people.manager.post("/adjustments/1/approve?kg=100", "")
    expect approved.status() == 200 and approved.int_at("kg") == 500
    expect people.manager.get("/materials?x=1").status() == 200
  })
}
