import json
import server/scenarios { Reply, TestClient, anonymous }
import ./balances { close_week }
import ./main { hire, signed_in, with_server }
import ./tickets { weigh }

pub fn add(by: TestClient, name: Str, first_week: Str = "2027-02-15", stock_kg: Int = 0) -> Reply {
  body = json.object().put("name", name).put("first_week", first_week)
  by.post("/materials", body.put("opening_stock_kg", stock_kg).finish())
}

pub fn put_opening(
  by: TestClient,
  name: Str,
  first_week: Str,
  stock_kg: Int,
  reason: Str? = none,
) -> Reply {
  var body = json.object().put("first_week", first_week).put("opening_stock_kg", stock_kg)
  if reason is some(given) { body = body.put("reason", given) }
  by.put("/materials/{name}", body.finish())
}

// Returns each of a material's openings without its time, as in "2027-02-15 500 null meg".
pub fn openings(by: TestClient, name: Str) -> List<Text> {
  reply = by.get("/materials/{name}/openings")
  expect reply.status() == 200
  fields: [Str] = ["first_week", "opening_stock_kg", "reason", "recorded_by"]
  List.filled_by(reply.int_at("size"), at => {
    fields.map(field => copy reply.json_at("{at}.{field}").trim_chars("\"")).join(" ")
  })
}

test "a manager adds a material, and anyone who is signed in sees it" with scenarios {
  with_server(() => {
    meg = signed_in("meg")
    abe = hire(meg, "abe", "auditor")
    expect add(meg, "pet", stock_kg: 500).status() == 201
    expect add(meg, "pet").text_at("code") == "name_taken"
    expect add(abe, "glass").status() == 403
    expect anonymous().get("/materials").status() == 401
    expect abe.get("/materials").body
      == `[{"name":"pet","first_week":"2027-02-15","opening_stock_kg":500}]`
  })
}

test "a material needs a plain name, a Monday and a possible stock" with scenarios {
  with_server(() => {
    meg = signed_in("meg")
    for name in ["", "PET", "a/b", "a b"] { expect add(meg, name).status() == 400 }
    for week in ["2027-02-16", "0000-01-03", "9999-12-27", "soon"] {
      expect add(meg, "pet", week).status() == 400
    }

    expect add(meg, "pet", stock_kg: -1).status() == 400
  })
}

test "a manager mends a material's opening" with scenarios {
  with_server(() => {
    meg = signed_in("meg")
    _ = add(meg, "pet")
    opening = `{"first_week":"2027-02-22","opening_stock_kg":70}`
    expect meg.put("/materials/pet", opening).int_at("opening_stock_kg") == 70
    expect meg.get("/materials").text_at("0.first_week") == "2027-02-22"
    expect meg.put("/materials/glass", opening).status() == 404
  })
}

test "an auditor still sees an opening stock that was changed to get a week closed" with scenarios {
  with_server(() => {
    meg = signed_in("meg")
    (olga, abe) = (hire(meg, "olga", "operator"), hire(meg, "abe", "auditor"))
    week = "2026-12-14"
    _ = add(meg, "pet", week, 5_000)
    _ = weigh(olga, "inbound", 18_000, 8_000, "2026-12-15")
    _ = weigh(olga, "bale", 7_000, 0, "2026-12-16")
    expect close_week(meg, 5_000, week).status() == 409
    expect put_opening(meg, "pet", week, 2_000).status() == 200
    expect close_week(meg, 5_000, week).int_at("imbalance_kg") == 0

    shown = abe.get("/materials/pet/openings")
    expect shown.status() == 200
    expect shown.int_at("0.opening_stock_kg") == 5_000
    expect shown.int_at("1.opening_stock_kg") == 2_000 and shown.text_at("1.recorded_by") == "meg"
  })
}
