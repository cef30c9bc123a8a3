// Signing in, and the accounts that managers give out.
import error
import json { Json }
import server/account
import server/backend
import server/db { Tx }
import server/http { Anyone, Created, NoLimit, Request, Response, SignedIn }
import server/members
import server/members_sql
import server/verbs { Verbs }
import ./access { Manager, Role, accounts }

pub fn add_routes(edit router: http.Router<Text>) {
  router.write("POST /logout", log_out)
  router.read("GET /accounts", list_accounts)
  router.change("POST /accounts/:id/disable", disable)
  router.change("POST /accounts/:id/enable", enable)

  // These hash a password, so they get a longer time limit.
  router.with(members.slow, group => {
    group.write("POST /login", log_in)
    group.write("POST /password", change_password)
    group.write("POST /accounts", add_account)
  })
}

data Account is Json { id: Text, name: Text, role: Role, is_disabled: Bool }

fn Account.of(member: members.Member) -> Account {
  Account {
    id: member.id,
    name: member.name,
    role: access.role_with_rank(member.role),
    is_disabled: member.disabled,
  }
}

// server/members slows down a guesser, so this needs no limit of its own.
fn log_in(_: Anyone<NoLimit>, request: Request) -> Response {
  members.log_in(request, members.login_in(request, "name"), accounts, (_, member) => {
    http.json(200, json.encode(Account.of(member)))
  })
}

fn log_out(caller: SignedIn<Text>, request: Request) -> Response {
  members.log_out(request, caller, accounts)
}

data NewPassword is Json { old_password: account.Password, new_password: account.Password }

// This ends the caller's sessions, and replies with a new token.
fn change_password(caller: SignedIn<Text>, request: Request, form: NewPassword) -> Response {
  members.new_password(
    request,
    caller,
    form.old_password,
    form.new_password,
    accounts,
    (_, member) => { http.json(200, json.encode(Account.of(member))) },
  )
}

fn list_accounts(caller: SignedIn<Text>) -> List<Account> {
  if not access.may_list_accounts(caller) { fail error.forbidden(code: "wrong_role") }
  members_sql.list().items.map(member => Account.of(member))
}

data NewAccount is Json { name: Text, password: account.Password, role: Role }

// `members.sign_up` won't do here. It saves as the new member, even if the manager's session has
// ended by then.
fn add_account(manager: Manager, new: NewAccount) -> Created<Account> {
  // An account that's asked for as an auditor's gets no other rank.
  claim before members.set_role<members_sql.Accounts>(role: rank) { rank == new.role.rank }

  password = backend.hash_password(new.password, accounts)
  db.transaction(tx => {
    member = members.add_account(edit tx, new.name, password, accounts)
    permission = access.permission_over(manager, member.id)
    members.set_role(edit tx, member.id, new.role.rank, permission, accounts)
    Created(Account { id: member.id, name: member.name, role: new.role, is_disabled: false })
  })
}

// An account is never removed, since the books say who recorded each line.
fn disable(manager: Manager, edit tx: Tx, id: Text) {
  members.disable(edit tx, id, access.permission_over(manager, id), accounts)
}

fn enable(manager: Manager, edit tx: Tx, id: Text) {
  members.enable(edit tx, id, access.permission_over(manager, id), accounts)
}
