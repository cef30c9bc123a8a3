// Sends each of the API's writes for a test. Unless it's told otherwise, a request is about pet, in
// the week 2027-02-15.
import json
import server/scenarios { Reply, TestClient, anonymous }

// ## Accounts

pub fn log_in(name: Str, password: Str) -> Reply {
  anonymous().post("/login", json.object().put("name", name).put("password", password).finish())
}

pub fn add_account(by: TestClient, name: Str, role: Str) -> Reply {
  body = json.object().put("name", name).put("password", "{name}'s password").put("role", role)
  by.post("/accounts", body.finish())
}

// ## Materials and their weeks

pub fn add_material(
  by: TestClient,
  name: Str,
  first_week: Str = "2027-02-15",
  stock_kg: Int = 0,
) -> Reply {
  body = json.object().put("name", name).put("first_week", first_week)
  by.post("/materials", body.put("opening_stock_kg", stock_kg).finish())
}

pub fn put_opening(
  by: TestClient,
  name: Str,
  first_week: Str,
  stock_kg: Int,
  reason: Str? = none,
) -> Reply {
  var body = json.object().put("first_week", first_week).put("opening_stock_kg", stock_kg)
  if reason is some(given) { body = body.put("reason", given) }
  by.put("/materials/{name}", body.finish())
}

pub fn close_week(
  by: TestClient,
  stock_kg: Int,
  monday: Str = "2027-02-15",
  material: Str = "pet",
) -> Reply {
  by.post("/weeks/{monday}/balances/{material}/close", "\{\"closing_stock_kg\":{stock_kg}}")
}

// ## Tickets

pub fn weigh(
  by: TestClient,
  kind: Str,
  gross_kg: Int,
  tare_kg: Int = 0,
  day: Str? = "2027-02-16",
  material: Str = "pet",
) -> Reply {
  var body = json.object().put("material", material).put("kind", kind)
  body = body.put("gross_kg", gross_kg).put("tare_kg", tare_kg)
  if day is some(given) { body = body.put("day", given) }
  if kind == "bale" { body = body.put("grade", "A") }
  by.post("/tickets", body.finish())
}

pub fn correct(by: TestClient, id: Int, gross_kg: Int, tare_kg: Int = 0) -> Reply {
  body = json.object().put("gross_kg", gross_kg).put("tare_kg", tare_kg).put("reason", "misread")
  by.post("/tickets/{id}/corrections", body.finish())
}

pub fn move(by: TestClient, id: Int, material: Str, reason: Str = "wrong button") -> Reply {
  body = json.object().put("material", material).put("reason", reason).finish()
  by.post("/tickets/{id}/move", body)
}

// ## Deductions

pub fn deduct(by: TestClient, ticket_id: Int, kg: Int, reason: Str = "wet") -> Reply {
  body = json.object().put("kg", kg).put("reason", reason).finish()
  by.post("/tickets/{ticket_id}/deductions", body)
}

pub fn revise(by: TestClient, id: Int, kg: Int) -> Reply {
  body = json.object().put("kg", kg).put("reason", "looked again").finish()
  by.post("/deductions/{id}/corrections", body)
}

// ## Adjustments

pub fn adjust(
  by: TestClient,
  kind: Str,
  kg: Int,
  monday: Str = "2027-02-15",
  material: Str = "pet",
  reason: Str = "fire",
) -> Reply {
  body = json.object().put("material", material).put("week", monday).put("kind", kind)
  by.post("/adjustments", body.put("kg", kg).put("reason", reason).finish())
}

pub fn approval(by: TestClient, id: Int) -> Reply { by.post("/adjustments/{id}/approve", "") }

pub fn rejection(by: TestClient, id: Int, reason: Str = "counted already") -> Reply {
  by.post("/adjustments/{id}/reject", json.object().put("reason", reason).finish())
}
