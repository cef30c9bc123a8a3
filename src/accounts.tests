import json
import tasks
import server/scenarios {
  anonymous, as_user, checkpoint, count_writes_containing, move_clock, wait,
}
import ./main { hire, signed_in, with_server }
import ./requests

with scenarios

test "the first manager comes from the settings" {
  with_server(() => {
    expect requests.log_in("meg", "meg's password").text_at("role") == "manager"
    expect requests.log_in("meg", "a wrong guess").status() == 401
    expect requests.log_in("nobody", "meg's password").status() == 401
  })
}

test "only a manager adds accounts, and only a manager or an auditor lists them" {
  with_server(() => {
    meg = signed_in("meg")
    for (role, adds, lists) in [
      ("auditor", 403, 200),
      ("operator", 403, 403),
      ("grader", 403, 403),
      ("manager", 201, 200),
    ] {
      person = hire(meg, role, role)
      expect requests.log_in(role, "{role}'s password").text_at("role") == role
      expect requests.add_account(person, "friend", "manager").status() == adds
      expect person.get("/accounts").status() == lists
    }

    expect requests.add_account(anonymous(), "stranger", "auditor").status() == 401
    expect requests.add_account(meg, "grader", "auditor").status() == 409
    expect requests.add_account(meg, "mayor", "mayor").status() == 400
    expect meg.get("/accounts").int_at("size") == 6
  })
}

test "a new account needs a name of its own and a password that's hard to guess" {
  with_server(() => {
    meg = signed_in("meg")
    expect requests.add_account(meg, "MEG", "grader").text_at("code") == "taken"
    expect requests.add_account(meg, " gus", "grader").text_at("code") == "bad_name"
    for password in ["short", "password"] {
      body = json.object().put("name", "gus").put("password", password).put("role", "grader")
      expect meg.post("/accounts", body.finish()).text_at("code") == "bad_password"
    }

    statuses = tasks.map_index(3, _ => requests.add_account(meg, "gus", "grader").status())
    expect statuses.sorted() == [201, 409, 409]
  })
}

test "a manager shuts out anyone but themselves" {
  with_server(() => {
    meg = signed_in("meg")
    id = requests.add_account(meg, "max", "manager").text_at("id")
    max = signed_in("max")
    expect max.post("/accounts/{id}/disable", "").status() == 403
    expect meg.post("/accounts/nobody/disable", "").status() == 404

    expect meg.post("/accounts/{id}/disable", "").status() == 204
    expect max.get("/accounts").status() == 401
    expect requests.log_in("max", "max's password").status() == 403

    expect meg.post("/accounts/{id}/enable", "").status() == 204
    expect signed_in("max").get("/accounts").status() == 200
  })
}

test "a manager who is shut out partway through adding an account doesn't add it" {
  with_server(() => {
    meg = signed_in("meg")
    id = requests.add_account(meg, "max", "manager").text_at("id")
    max = signed_in("max").with_slow_body(2s)
    statuses = tasks.map_index(2, i => {
      if i == 0 {
        return requests.add_account(max, "spare", "manager").status()
      }

      wait(1s)
      meg.post("/accounts/{id}/disable", "").status()
    })

    expect statuses == [401, 204]
    expect requests.log_in("spare", "spare's password").status() == 401
  })
}

test "a session ends with a logout, a new password or 16 hours" {
  with_server(() => {
    (first, second) = (signed_in("meg"), signed_in("meg"))
    expect first.post("/logout", "").status() == 204
    expect first.get("/accounts").status() == 401

    changed =
      second.post("/password", `{"old_password":"meg's password","new_password":"a newer secret"}`)
    third = as_user("meg").with_login(changed)
    expect second.get("/accounts").status() == 401
    expect third.get("/accounts").status() == 200
    expect requests.log_in("meg", "a newer secret").status() == 200

    move_clock(17h)
    expect third.get("/accounts").status() == 401
  })
}

// Whoever read a member of staff's password could write the books in their name.
test "a password is never stored, logged or sent back, even in a refusal" {
  with_server(() => {
    meg = signed_in("meg")
    since = checkpoint()
    replies = [
      requests.add_account(meg, "olga", "operator"),
      requests.add_account(meg, "olga", "grader"),
      requests.add_account(meg, "olga", "mayor"),
      requests.log_in("meg", "olga's password"),
      requests.log_in("olga", "olga's password"),
      meg.post("/password", `{"old_password":"olga's password","new_password":"a newer secret"}`),
      meg.get("/accounts"),
      meg.post("/password", `{"old_password":"meg's password","new_password":"a newer secret"}`),
    ]

    expect replies.map(reply => reply.status()) == [201, 409, 400, 401, 200, 403, 200, 200]
    expect count_writes_containing("olga") > 0
    for password in ["meg's password", "olga's password", "a newer secret"] {
      expect replies.all(reply => not reply.contains(password))
      expect since.places_reached(password).is_empty() and count_writes_containing(password) == 0
    }
  })
}

test "signing out ignores a body" {
  with_server(() => {
    gus = hire(signed_in("meg"), "gus", "grader")
    expect gus.post("/logout", "junk").status() == 204
    expect gus.get("/materials").status() == 401
  })
}
