import json
import server/scenarios { Reply, TestClient, anonymous }
import server/test_db
import ./balances { close_week }
import ./main { with_plant }
import ./materials { put_opening }

pub fn adjust(
  by: TestClient,
  kind: Str,
  kg: Int,
  monday: Str = "2027-02-15",
  material: Str = "pet",
  reason: Str = "fire",
) -> Reply {
  body = json.object().put("material", material).put("week", monday).put("kind", kind)
  by.post("/adjustments", body.put("kg", kg).put("reason", reason).finish())
}

test "a grader proposes an adjustment for any open week that has begun" with scenarios {
  with_plant(people => {
    proposed = adjust(people.grader, "loss", 1_000_000)
    expect proposed.status() == 201
    expect proposed.body
      == `{"id":1,"material":"pet","week":"2027-02-15","kind":"loss","kg":1000000,"reason":"fire",`
        + `"status":"pending","recorded_by":"gus","recorded_at":`
        + proposed.json_at("recorded_at")
        + `,"decided_by":null,"decided_at":null,"rejection_reason":null}`
    expect proposed.text_at("recorded_at").starts_with("2027-03-01T09:")

    // This week began today.
    expect adjust(people.grader, "gain", 1, "2027-03-01").text_at("week") == "2027-03-01"
  })
}

test "a refused proposal isn't saved" with scenarios {
  with_plant(people => {
    (gus, week) = (people.grader, "2027-02-22")
    _ = close_week(people.manager, 500)
    for (kind, kg) in [("loss", 0), ("gain", -1), ("loss", 1_000_001), ("Loss", 1)] {
      expect adjust(gus, kind, kg, week).status() == 400
    }

    for reason in ["", " ", "r".repeat(501), "a\0b"] {
      expect adjust(gus, "loss", 1, week, reason: reason).status() == 400
    }

    expect adjust(gus, "loss", 1, "2027-02-23").status() == 400
    expect adjust(gus, "loss", 1, week, "tin").status() == 404
    for future in ["2027-03-08", "2099-01-05"] {
      expect adjust(gus, "loss", 1, future).status() == 422
    }

    for (monday, code) in [("2027-02-08", "before_first_week"), ("2027-02-15", "week_closed")] {
      refusal = adjust(gus, "loss", 1, monday)
      expect refusal.status() == 409 and refusal.text_at("code") == code
    }

    for other in [people.manager, people.operator, people.auditor] {
      expect adjust(other, "loss", 1, week).status() == 403
    }

    expect adjust(anonymous(), "loss", 1, week).status() == 401
    expect test_db.rows("select id from adjustment").is_empty()
  })
}

test "a pending adjustment holds up its own week, once nothing but the count could" with scenarios {
  with_plant(people => {
    meg = people.manager
    for monday in ["2027-02-22", "2027-03-01"] { _ = adjust(people.grader, "loss", 100, monday) }
    expect close_week(meg, 500, "2027-03-01").text_at("code") == "week_not_over"
    expect close_week(meg, 500, "2027-02-22").text_at("code") == "earlier_week_open"
    expect close_week(meg, 500).status() == 200
    for counted_kg in [400, 500, 9_000] {
      refusal = close_week(meg, counted_kg, "2027-02-22")
      expect refusal.status() == 409 and refusal.text_at("code") == "adjustment_pending"
    }
  })
}

test "a first week can move up to an adjustment, but not past it" with scenarios {
  with_plant(people => {
    _ = adjust(people.grader, "gain", 10, "2027-02-22")
    expect put_opening(people.manager, "pet", "2027-03-01", 500).status() == 409
    expect put_opening(people.manager, "pet", "2027-02-22", 500).status() == 200
  })
}
