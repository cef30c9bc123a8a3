// Signing in.
import json { Json }
import server/http { Anyone, NoLimit, Request, Response }
import server/members
import server/verbs { Verbs }
import ./access { Role, accounts }

pub fn add_routes(edit router: http.Router<Text>) {
  // These hash a password, so they get a longer time limit.
  router.with(members.slow, group => { group.write("POST /login", log_in) })
}

data Account is Json { id: Text, name: Text, role: Role, is_disabled: Bool }

fn Account.of(member: members.Member) -> Account {
  Account {
    id: member.id,
    name: member.name,
    role: access.role_with_rank(member.role),
    is_disabled: member.disabled,
  }
}

// server/members slows down a guesser, so this needs no limit of its own.
fn log_in(_: Anyone<NoLimit>, request: Request) -> Response {
  members.log_in(request, members.login_in(request, "name"), accounts, (_, member) => {
    http.json(200, json.encode(Account.of(member)))
  })
}
