// Who is calling, and what they may do.
import json { Json }
import server/members
import server/members_sql

// A session lasts for a long shift.
pub const accounts = members_sql.Accounts { options: members.Options { lifetime: 16h } }

// An account is saved with its role's rank, so a rank must never change its meaning.
pub table Role | rank: Int {
  auditor      | 0
  operator     | 1
  grader       | 2
  manager      | 3
}

pub Role is Json

pub fn role_with_rank(rank: Int) -> Role {
  Role.all.first_where(role => role.rank == rank) else panic("every saved rank is a role's")
}
