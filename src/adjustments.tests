import json
import sql
import server/scenarios { Reply, anonymous, kill, start, wait }
import server/test_db
import ./main {
  People, signed_in, with_cardboard_and_cans, with_database_before, with_one_load, with_plant,
}
import ./replies { Sheet, download }
import ./requests {
  add_account, add_material, adjust, approval, close_week, correct, put_opening, rejection,
}

test "a grader proposes an adjustment for any open week that has begun" with scenarios {
  with_plant(people => {
    proposed = adjust(people.grader, "loss", 1_000_000)
    expect proposed.status() == 201
    expect proposed.body
      == `{"id":1,"material":"pet","week":"2027-02-15","kind":"loss","kg":1000000,"reason":"fire",`
        + `"status":"pending","recorded_by":"gus","recorded_at":`
        + proposed.json_at("recorded_at")
        + `,"decided_by":null,"decided_at":null,"rejection_reason":null}`
    expect proposed.text_at("recorded_at").starts_with("2027-03-01T09:")

    // This week began today.
    expect adjust(people.grader, "gain", 1, "2027-03-01").text_at("week") == "2027-03-01"
  })
}

test "a refused proposal isn't saved" with scenarios {
  with_plant(people => {
    (gus, week) = (people.grader, "2027-02-22")
    _ = close_week(people.manager, 500)
    for (kind, kg) in [("loss", 0), ("gain", -1), ("loss", 1_000_001), ("Loss", 1)] {
      expect adjust(gus, kind, kg, week).status() == 400
    }

    for reason in ["", " ", "r".repeat(501), "a\0b"] {
      expect adjust(gus, "loss", 1, week, reason: reason).status() == 400
    }

    expect adjust(gus, "loss", 1, "2027-02-23").status() == 400
    expect adjust(gus, "loss", 1, week, "tin").status() == 404
    for future in ["2027-03-08", "2099-01-05"] {
      expect adjust(gus, "loss", 1, future).status() == 422
    }

    for (monday, code) in [("2027-02-08", "before_first_week"), ("2027-02-15", "week_closed")] {
      refusal = adjust(gus, "loss", 1, monday)
      expect refusal.status() == 409 and refusal.text_at("code") == code
    }

    for other in [people.manager, people.operator, people.auditor] {
      expect adjust(other, "loss", 1, week).status() == 403
    }

    expect adjust(anonymous(), "loss", 1, week).status() == 401
    expect test_db.rows("select id from adjustment").is_empty()
  })
}

test "a pending adjustment holds up its own week, once nothing but the count could" with scenarios {
  with_plant(people => {
    meg = people.manager
    for monday in ["2027-02-22", "2027-03-01"] { _ = adjust(people.grader, "loss", 100, monday) }
    expect close_week(meg, 500, "2027-03-01").text_at("code") == "week_not_over"
    expect close_week(meg, 500, "2027-02-22").text_at("code") == "earlier_week_open"
    expect close_week(meg, 500).status() == 200
    for counted_kg in [400, 500, 9_000] {
      refusal = close_week(meg, counted_kg, "2027-02-22")
      expect refusal.status() == 409 and refusal.text_at("code") == "adjustment_pending"
    }
  })
}

test "a first week can move up to an adjustment, but not past it" with scenarios {
  with_plant(people => {
    _ = adjust(people.grader, "gain", 10, "2027-02-22")
    expect put_opening(people.manager, "pet", "2027-03-01", 500).status() == 409
    expect put_opening(people.manager, "pet", "2027-02-22", 500).status() == 200
  })
}

test "a manager decides an adjustment once, and for good" with scenarios {
  is_approved = each(true, false)
  with_plant(people => {
    meg = people.manager
    proposed = adjust(people.grader, "loss", 10)
    id = proposed.int_at("id")
    for other in [people.grader, people.operator, people.auditor] {
      expect approval(other, id).status() == 403 and rejection(other, id).status() == 403
    }

    expect approval(meg, 999_999).status() == 404 and rejection(meg, 999_999).status() == 404
    for reason in ["", " ", "r".repeat(501), "a\0b"] {
      expect rejection(meg, id, reason).status() == 400
    }

    wait(2h)
    decided = if is_approved { approval(meg, id) } else { rejection(meg, id, "wrong bay") }
    expect decided.status() == 200 and decided.text_at("decided_by") == "meg"
    expect decided.text_at("decided_at").starts_with("2027-03-01T11:")
    expect decided.text_at("status") == if is_approved { "approved" } else { "rejected" }
    expect decided.json_at("rejection_reason") == if is_approved { "null" } else { `"wrong bay"` }
    for field in ["id", "material", "week", "kind", "kg", "reason", "recorded_by", "recorded_at"] {
      expect decided.json_at(field) == proposed.json_at(field)
    }

    for is_closed in [false, true] {
      if is_closed { expect close_week(meg, 500).status() == 200 }
      for again in [approval(meg, id), rejection(meg, id)] {
        expect again.status() == 409 and again.text_at("code") == "already_decided"
      }
    }

    expect meg.get("/weeks/2027-02-15/adjustments").json_at("items") == "[{decided.body}]"
  })
}

test "a proposal that's sent twice is kept once, and outlasts its grader's account" with scenarios {
  with_plant(people => {
    (meg, week) = (people.manager, "2026-12-14")
    _ = add_material(meg, "hdpe", week, 700)
    account = add_account(meg, "gil", "grader").text_at("id")
    gil = signed_in("gil").with_header("idempotency-key", "a")
    proposed = adjust(gil, "loss", 10, week, "hdpe")
    expect adjust(gil, "loss", 10, week, "hdpe").body == proposed.body
    expect meg.get("/weeks/{week}/adjustments").int_at("items.size") == 1
    expect meg.post("/accounts/{account}/disable", "").status() == 204

    id = proposed.int_at("id")
    expect meg.post("/adjustments/{id}/reject", "\{}").status() == 400
    for _ in 0..2 {
      rejected = rejection(meg.with_header("idempotency-key", "b"), id)
      expect rejected.status() == 200 and rejected.text_at("recorded_by") == "gil"
    }

    expect put_opening(meg, "hdpe", "2026-12-21", 700).status() == 409
    expect close_week(meg, 700, week, "hdpe").int_at("loss_kg") == 0
  })
}

test "an approval that's sent again after a lost reply still gets 200" with scenarios {
  with_plant(people => {
    id = adjust(people.grader, "loss", 10).int_at("id")
    meg = people.manager.with_header("idempotency-key", "a")
    _ = simulate(only: [:lost_reply], () => approval(meg, id))
    expect approval(meg, id).text_at("status") == "approved"
  })
}

test "a manager can't approve part of a loss" with scenarios {
  with_one_load(people => {
    (meg, gus, week) = (people.manager, people.grader, "2026-12-14")
    path = "/adjustments/{adjust(gus, "loss", 500, week).int_at("id")}/approve"
    part = `{"kg": 100, "reason": "only 100"}`
    for body in [part, `{"reason": "fine"}`, "junk"] { expect meg.post(path, body).status() == 400 }
    expect gus.post(path, part).status() == 403
    expect meg.get("/weeks/{week}/adjustments").text_at("items.0.status") == "pending"
    expect people.figure("loss_kg") == 0

    expect meg.post(path, "\{}").status() == 200
    expect approval(meg, adjust(gus, "loss", 40, week).int_at("id")).status() == 200
    expect people.figure("loss_kg") == 540
    expect close_week(meg, 7_460, week).int_at("imbalance_kg") == 0
  })
}

// Bodies that a reader might take for an empty one.
const nearly_empty: [Str] = [
  " ",
  "null",
  "[]",
  `""`,
  "\{",
  "\{}x",
  "\{}\{}",
  "[\{}]",
  `{"kg":null}`,
  `{"":0}`,
]

test "an approval is saved just if its body says nothing" (
  values: [json.Sample; 4],
  junk: [[u8; 3]; 4],
) with scenarios {
  set_time_limit(5m)
  var bodies = nearly_empty.map(text => copy text.bytes)
  for bytes in junk { bodies.push(copy bytes[..]) }
  for value in values { bodies.push(json.encode_deep(value.tree()).into_bytes()) }
  empty: [Str] = ["", "\{}", " \{ }\n"]
  for text in empty { bodies.push(copy text.bytes) }

  with_plant(people => {
    var id = adjust(people.grader, "loss", 1).int_at("id"), approved_kg = 0
    for body in bodies {
      says_nothing =
        body.is_empty() or body.filter(byte => byte is not ' ' | '\t' | '\r' | '\n') == "\{}".bytes
      reply = people.manager.call_with_bytes("POST", "/adjustments/{id}/approve", body)
      expect reply.status() == if says_nothing { 200 } else { 400 }
      if says_nothing {
        approved_kg += 1
        id = adjust(people.grader, "loss", 1).int_at("id")
      }
    }

    expect people.auditor.get("/weeks/2027-02-15/balances").int_at("0.loss_kg") == approved_kg
  })
}

// ## The balance

fn occ_balance(people: People, monday: Str) -> Reply {
  people.auditor.get("/weeks/{monday}/balances?material=occ")
}

fn occ_downloads(people: People, monday: Str) -> List<Sheet> {
  ["tickets", "deductions", "adjustments", "balances"].map(
    name => download(people.auditor, "{name}.csv?material=occ", monday)
  )
}

// 6,000 kg of occ burn in this week, which has no tickets.
const fire_week = "2026-12-21"

test "a loss counts only once it's approved, and its week can't close until then" with scenarios {
  with_cardboard_and_cans((people, _) => {
    meg = people.manager
    expect close_week(meg, 15_100, fire_week, "occ").contains("the imbalance is 6000 kg")
    fire = adjust(people.grader, "loss", 6_000, fire_week, "occ", "fire in bay 2").int_at("id")
    expect occ_balance(people, fire_week).int_at("0.loss_kg") == 0
    for counted_kg in [15_100, 21_100] {
      expect close_week(meg, counted_kg, fire_week, "occ").text_at("code") == "adjustment_pending"
    }

    _ = approval(meg, fire)
    expect occ_balance(people, fire_week).int_at("0.loss_kg") == 6_000
    expect close_week(meg, 21_100, fire_week, "occ").contains("the imbalance is -6000 kg")
  })
}

// The fire's week has closed with its loss, a rejected gain, and a loss and a gain that cancel. The
// scene is given the id of occ's load, from the week before.
fn with_fire_written_off(scene: fn(People, Int)) {
  with_cardboard_and_cans((people, load) => {
    (meg, gus) = (people.manager, people.grader)
    _ = approval(meg, adjust(gus, "loss", 6_000, fire_week, "occ", "fire in bay 2").int_at("id"))
    _ = rejection(meg, adjust(gus, "gain", 300, fire_week, "occ").int_at("id"))
    for kind in ["loss", "gain"] {
      _ = approval(meg, adjust(gus, kind, 200, fire_week, "occ").int_at("id"))
    }

    expect close_week(meg, 15_100, fire_week, "occ").status() == 200
    scene(people, load)
  })
}

test "a closed week's balance has its approved losses and gains apart" with scenarios {
  with_fire_written_off((people, _) => {
    row = download(people.auditor, "balances.csv?material=occ", fire_week).lines()[0]
    expect row.starts_with("occ,2026-12-21,closed,0,0,0,0,21100,15100,0,50,meg,")
    expect row.ends_with(",6200,200")
  })
}

test "a download has each of its material's decisions" with scenarios {
  with_fire_written_off((people, _) => {
    abe = people.auditor
    expect download(abe, "adjustments.csv", fire_week).only("status rejection_reason").lines()
      == ["approved,", "rejected,counted already", "approved,", "approved,"]
    expect download(abe, "adjustments.csv?material=alu", fire_week).rows.is_empty()
    expect abe.get("/weeks/{fire_week}/adjustments.csv?material=oc").status() == 404
  })
}

test "a week that closed with adjustments takes no more" with scenarios {
  with_fire_written_off((people, _) => {
    expect adjust(people.grader, "loss", 1, fire_week, "occ").text_at("code") == "week_closed"
  })
}

test "an approved gain offsets a late correction, so that its week closes" with scenarios {
  with_fire_written_off((people, load) => {
    (meg, week) = (people.manager, "2026-12-28")
    _ = correct(people.operator, load, 409_500, 10_000)
    open = occ_balance(people, week)
    expect open.int_at("0.inbound_kg") == -500 and open.int_at("0.opening_stock_kg") == 15_100
    expect open.int_at("0.tolerance_kg") == 50
    expect close_week(meg, 15_100, week, "occ").contains("the imbalance is -500 kg")
    offset = adjust(people.grader, "gain", 500, week, "occ", "offsets the late correction")
    _ = approval(meg, offset.int_at("id"))
    expect close_week(meg, 15_100, week, "occ").int_at("imbalance_kg") == 0
  })
}

test "adjusted weeks read the same after a later closing and a new tolerance" with scenarios {
  with_fire_written_off((people, load) => {
    (meg, week) = (people.manager, "2026-12-28")
    closed_weeks: [Str] = ["2026-12-14", fire_week]
    before = closed_weeks.map(monday => occ_downloads(people, monday))

    _ = correct(people.operator, load, 409_500, 10_000)
    _ = approval(meg, adjust(people.grader, "gain", 500, week, "occ").int_at("id"))
    expect close_week(meg, 15_100, week, "occ").status() == 200
    last = occ_downloads(people, week)

    kill()
    start(["TOLERANCE_PER_MILLE=", "TOLERANCE_KG=10"])
    expect closed_weeks.map(monday => occ_downloads(people, monday)) == before
    expect occ_downloads(people, week) == last
  })
}

test "a week that closed before there were adjustments has none, and keeps its figures"
    with scenarios {
  rows: [Sql] = [
    "insert into st_member (id, name, login_name, stamp) values ('1', 'max', 'max', '')",
    """
      with added as (insert into material values ('pet', '2027-02-15', 500) returning *)
      insert into opening (material, first_week, opening_stock_kg) select * from added
      """,
    """
      insert into closing
      values ('pet', '2027-02-15', 0, 0, 0, 0, 500, 470, 30, '1', '2027-02-22T08:00:00Z')
      """,
  ]

  with_database_before(:adjustments, rows, () => {
    meg = signed_in("meg")
    expect download(meg, "balances.csv").lines()[0]
      == "pet,2027-02-15,closed,0,0,0,0,500,470,30,30,max,2027-02-22T08:00:00.000Z,0,0"
    expect download(meg, "adjustments.csv").rows.is_empty()
    expect close_week(meg, 470, "2027-02-22").status() == 200
  })
}
