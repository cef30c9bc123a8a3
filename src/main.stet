// A recycling plant's mass balance, as an HTTP service on Postgres. Any number of copies can share
// the database. NOTES.md lists the rules that must always hold.

import cores
import settings
import system
import server/config
import server/db { Db }
import server/http
import server/members
import server/members_sql
import server/session
import server/session_sql
import ./access { Role }
import ./accounts
import ./adjustments
import ./balances
import ./books
import ./database
import ./deductions
import ./materials
import ./moves
import ./plant
import ./reports
import ./tickets
import ./week

// Nothing else writes to the app's tables.
claim never uses Db.write except [books.update, materials.add_material, materials.set_opening]

// These routes' claims say which week a line goes in, so no other route may change a week.
claim never uses books.update except [
  tickets.save_ticket,
  moves.add_half,
  deductions.save_deduction,
  adjustments.propose,
  adjustments.decide,
  balances.close,
]

claim never uses tickets.save_ticket except [tickets.record_ticket, tickets.correct_ticket]
claim never uses moves.add_half except [moves.move_ticket]

claim never uses deductions.save_deduction except [
  deductions.record_deduction,
  deductions.correct_deduction,
]

claim never uses adjustments.decide except [adjustments.approve, adjustments.reject]

// Whether the request's caller has been found to have this role.
spec fn caller_is(role: Role) -> Bool {
  any access.check_role(rank, _) returned _ { rank == role.rank }
}

// Whichever route it's from, a change to the books or the accounts follows a check of the caller's
// role in the same request, and never passes for an auditor.
claim before books.update inside http.run_route {
  caller_is(:operator) or caller_is(:grader) or caller_is(:manager)
}

claim before week.Week.add_ticket inside http.run_route { caller_is(:operator) }
claim before moves.move_ticket inside http.run_route { caller_is(:operator) }
claim before week.Week.add_deduction inside http.run_route { caller_is(:grader) }
claim before week.Week.propose inside http.run_route { caller_is(:grader) }
claim before week.Week.decide inside http.run_route { caller_is(:manager) }
claim before week.Week.close inside http.run_route { caller_is(:manager) }
claim before materials.add_material inside http.run_route { caller_is(:manager) }
claim before materials.set_opening inside http.run_route { caller_is(:manager) }
claim before accounts.add_account inside http.run_route { caller_is(:manager) }
claim before members.disable inside http.run_route { caller_is(:manager) }
claim before members.enable inside http.run_route { caller_is(:manager) }
claim never uses members.sign_up
claim never uses members.add_account except [accounts.add_account]
claim never uses members.set_role except [accounts.add_account, members.add_admin_from_env]

const http_config = http.Config { max_body: 65_536, staff_role: Role.operator.rank }

// Everyone but an auditor is staff.
claim before http.serve<Text>(config: served) {
  every role: Role { (role.rank >= served.staff_role) == (role != :auditor) }
}

fn add_routes(edit router: http.Router<Text>) {
  // The only writes open to an auditor are about their own sign-in.
  claim before http.Router.adds(_, route, _) {
    not route.writes
      or route.entry is :staff
      or route.text is "POST /login" | "POST /logout" | "POST /password"
  }

  // No read is kept for staff, or open to a stranger.
  claim before http.Router.adds(_, route, _) {
    route.writes
      or route.entry is :credential
      or (route.text == "GET /healthz" and route.entry is not :staff)
  }

  accounts.add_routes(edit router)
  materials.add_routes(edit router)

  // These load whole weeks. One that's at its quota takes more than the default 250 ms, and
  // changing it more than the default 256 MiB.
  router.with(http.Options { cpu: 5s }, group => reports.add_routes(edit group))
  router.with(http.Options { cpu: 5s, memory: 640 << 20 }, group => {
    tickets.add_routes(edit group)
    moves.add_routes(edit group)
    deductions.add_routes(edit group)
    adjustments.add_routes(edit group)
    balances.add_routes(edit group)
  })

  router.health("/healthz", () => true)
}

fn main() {
  system.private_file_modes()
  session.bearer_only()
  host = settings.host("HOST") else "127.0.0.1"
  port = settings.port("PORT") else 8080
  given = settings.give(plant.from_settings())

  // Check the settings first, since a migration can't be undone.
  http_config.validate(host)

  // Transactions behave as if they ran one at a time, across all copies of the server. So what a
  // handler has read is still true when it commits.
  var opened = db.open_from_settings(db.all_serializable())
  opened.migrate<database.Migrations>()
  with Db = opened {
    members.add_admin_from_env(
      "MANAGER_NAME",
      "MANAGER_PASSWORD",
      access.accounts,
      Role.manager.rank,
    )
  }

  cores.each(config.core_count(port), _ => {
    with Db = opened, session.Sessions = session_sql.in_db(), settings.Given = given {
      http.serve(
        host,
        port,
        http_config,
        request => members_sql.identify_caller(request, access.accounts),
        http.json_errors,
        add_routes,
      )
    }
  })
}
