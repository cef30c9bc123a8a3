// Who is calling, and what they may do.
import error
import json { Json }
import sql
import server/http { SignedIn, Staff }
import server/members
import server/members_sql
import server/row_ids
import server/tables
import server/verbs

// A session lasts for a long shift.
pub const accounts = members_sql.Accounts { options: members.Options { lifetime: 16h } }

// An account is saved with its role's rank, so a rank must never change its meaning.
pub table Role | rank: Int {
  auditor      | 0
  operator     | 1
  grader       | 2
  manager      | 3
}

pub Role is Json

expect [Role.auditor, :operator, :grader, :manager].map(role => role.rank) == [0, 1, 2, 3]

pub fn role_with_rank(rank: Int) -> Role {
  // No two roles share a rank.
  claim every role: Role { (role.rank == rank) == (role == result) }

  Role.all.first_where(role => role.rank == rank) else panic("every saved rank is a role's")
}

// ## Callers
// Any route that changes something takes one of these. The roles aren't a ladder: whoever closes
// the books can't also write the weights in them.

fn check_role(rank: Int, needed: Role) {
  claim fails == (rank != needed.rank)

  if rank != needed.rank {
    fail error.forbidden("that's the {needed}'s job", code: "wrong_role")
  }
}

pub check Operator { pub readonly id: Text }

pub Operator is verbs.Caller<Text> {
  checks = ["operator"]
  fn admit(take by: Staff<Text>, _given: (), edit _tx: verbs.NoDatabase) -> Operator {
    claim succeeds == (by.role == Role.operator.rank)
    claim if succeeds { result.id == by.id }

    check_role(by.role, :operator)
    Operator { id: by.id }
  }
}

pub check Grader { pub readonly id: Text }

pub Grader is verbs.Caller<Text> {
  checks = ["grader"]
  fn admit(take by: Staff<Text>, _given: (), edit _tx: verbs.NoDatabase) -> Grader {
    claim succeeds == (by.role == Role.grader.rank)
    claim if succeeds { result.id == by.id }

    check_role(by.role, :grader)
    Grader { id: by.id }
  }
}

pub check Manager { pub readonly id: Text }

pub Manager is verbs.Caller<Text> {
  checks = ["manager"]
  fn admit(take by: Staff<Text>, _given: (), edit _tx: verbs.NoDatabase) -> Manager {
    claim succeeds == (by.role == Role.manager.rank)
    claim if succeeds { result.id == by.id }

    check_role(by.role, :manager)
    Manager { id: by.id }
  }
}

pub fn may_list_accounts(caller: SignedIn<Text>) -> Bool {
  role_with_rank(caller.role) is :manager | :auditor
}

// The library's own permission leaves out a caller's peers, but a manager who leaves has to be shut
// out by another. Nobody may do that to themselves, so that one manager is left.
pub fn permission_over(manager: Manager, account_id: Str) -> members.Permission {
  if account_id == manager.id { fail error.forbidden("that's your own account") }
  members.allowed_by_app()
}

// ## Tables
// Anyone who is signed in may read every row. Only books.stet writes a week's tables.

pub type Materials {}

Materials is tables.Shared {
  name = "material"
  fixed = ["name"]
}

pub Materials is row_ids.Table {
  fn column() -> row_ids.Column { Materials.whole().ids_in("name") }
}

pub fn materials() -> sql.Rows<Materials> { Materials.rows().read_only() }

pub fn materials_to_change(_: Manager) -> sql.Writable<Materials, sql.Everyone> { Materials.rows() }

pub type Openings {}
Openings is tables.Shared { name = "opening" }

pub fn openings() -> sql.Rows<Openings> { Openings.rows().read_only() }

pub fn openings_to_add(_: Manager) -> sql.Writable<Openings, sql.Everyone> { Openings.rows() }

pub type Tickets {}
Tickets is tables.Shared { name = "ticket" }

pub Tickets is row_ids.Table {
  Key = Int
  fn column() -> row_ids.Column { Tickets.whole().ids_in("id") }
}

pub fn tickets() -> sql.Rows<Tickets> { Tickets.rows().read_only() }

pub type Deductions {}
Deductions is tables.Shared { name = "deduction" }

pub Deductions is row_ids.Table {
  Key = Int
  fn column() -> row_ids.Column { Deductions.whole().ids_in("id") }
}

pub fn deductions() -> sql.Rows<Deductions> { Deductions.rows().read_only() }

pub type Adjustments {}
Adjustments is tables.Shared { name = "adjustment" }

pub Adjustments is row_ids.Table {
  Key = Int
  fn column() -> row_ids.Column { Adjustments.whole().ids_in("id") }
}

pub fn adjustments() -> sql.Rows<Adjustments> { Adjustments.rows().read_only() }

pub type Closings {}
Closings is tables.Shared { name = "closing" }

pub fn closings() -> sql.Rows<Closings> { Closings.rows().read_only() }
