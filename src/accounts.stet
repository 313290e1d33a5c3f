// Accounts, and signing in. Nobody joins by themselves: someone of a higher role adds them, and
// hands them a code with which they choose a password.
import error
import json { Json }
import server/account { Password }
import server/auth
import server/db { Tx }
import server/http { Anyone, NoLimit, Request, Response, SignedIn }
import server/members { Member }
import server/members_sql
import server/password_reset
import server/row
import server/verbs { Verbs }
import ./access { Registrar, Role }
import ./database { accounts }
import ./fields { Paging }

pub fn add_routes(edit router: http.Router<Text>) {
  router.with(members.slow, group => {
    group.write("POST /login", sign_in)
    group.write("POST /join", join)
    group.write("POST /password", change_password)
  })

  router.write("POST /logout", sign_out)
  router.read("GET /accounts", list_accounts)
  router.change("POST /accounts/:id/disable", disable)
  router.change("POST /accounts/:id/enable", enable)

  // A code is never stored, so a retry can't be sent the same one.
  router.change("POST /accounts", add_account, key: :ignored)
  router.change("POST /accounts/:id/reset", reset, key: :ignored)
}

data Account is Json { id: Text, name: Text, role: Role, is_disabled: Bool }

fn account_of(member: Member) -> Account {
  role = Role.all.get(member.role) else fail error.other("an account has an unknown role")
  Account { id: member.id, name: member.name, role, is_disabled: member.disabled }
}

data Credentials is Json { name: Text, password: Password }

// The library limits guesses, and adds the session's token to the reply.
fn sign_in(_: Anyone<NoLimit>, request: Request, given: Credentials) -> Response {
  members.log_in(request, members.Login(given.name, given.password), accounts, (_, member) => {
    http.json(200, json.encode(account_of(member)))
  })
}

fn sign_out(caller: SignedIn<Text>, request: Request) -> Response {
  members.log_out(request, caller, accounts)
}

data NewAccount is Json { name: Text, role: Role }

fn add_account(registrar: Registrar, edit tx: Tx, new: NewAccount) -> Response {
  if Int(new.role) >= registrar.role {
    fail error.forbidden("you can only add an account of a lower role", code: "outranked")
  }

  added = members.add_account(edit tx, new.name, members.no_password(), accounts)
  members.set_role(edit tx, added.id, Int(new.role), members.as_staff(registrar), accounts)
  invite(registrar, edit tx, added.name, 201)
}

// For a forgotten password. It ends the account's sessions, and returns a new code to hand over.
fn reset(registrar: Registrar, edit tx: Tx, id: Str) -> Response {
  members.set_password(edit tx, id, members.no_password(), members.as_staff(registrar), accounts)
  invite(registrar, edit tx, name_of(edit tx, id), 200) catch e {
    // The library won't invite a disabled member, and says that their name is taken.
    if e.server_kind() is :name_taken {
      fail error.conflict("enable the account first", code: "disabled")
    }

    fail e
  }
}

fn invite(registrar: Registrar, edit tx: Tx, name: Str, status: u16) -> Response {
  code = auth.new_token()
  member = password_reset.invite_by_hand(edit tx, name, code, members.as_staff(registrar), accounts)
  http.json(status, json.encode(account_of(member))).with_token("code", code)
}

data Joining is Json { code: Text, password: Password }

fn join(_: Anyone<NoLimit>, request: Request, given: Joining) -> Response {
  password_reset.finish(request, given.code, given.password, accounts, (_, _) => http.empty(204))
}

data NewPassword is Json { old_password: Password, new_password: Password }

// This ends all of the caller's sessions, and the reply has the token of a new one.
fn change_password(caller: SignedIn<Text>, request: Request, given: NewPassword) -> Response {
  members.new_password(
    request,
    caller,
    given.old_password,
    given.new_password,
    accounts,
    (_, member) => { http.json(200, json.encode(account_of(member))) },
  )
}

data Accounts is Json { items: List<Account>, next: Text? }

fn list_accounts(_: Registrar, paging: Paging) -> Accounts {
  wanted = paging.page()
  page = members_sql.list(wanted.after else "", wanted.limit)
  Accounts { items: page.items.map(member => account_of(member)), next: page.next }
}

// An admin may disable or enable anyone else, and a registrar only a courier.
//
// So whoever disables an admin is another who remains. The library checks the caller's session
// again in the change's transaction, so of two who disable each other at once, the later one
// gets 401.
fn permission_over(registrar: Registrar, id: Str) -> members.Permission {
  if registrar.role == Int(Role.admin) and id != registrar.id { return members.allowed_by_app() }
  members.as_staff(registrar)
}

// An account is disabled and never removed, so that its name in the records stays its own.
fn disable(registrar: Registrar, edit tx: Tx, id: Str) {
  members.disable(edit tx, id, permission_over(registrar, id), accounts)
}

fn enable(registrar: Registrar, edit tx: Tx, id: Str) {
  members.enable(edit tx, id, permission_over(registrar, id), accounts)
}

pub fn find_name(edit tx: Tx, account_id: Str) -> Text? {
  tx.one<Text>("select name from {members_sql.member_names()} where id = {account_id}")
}

// An account keeps its name for good, so a record can be signed with it.
pub fn name_of(edit tx: Tx, account_id: Str) -> Text {
  row.required(find_name(edit tx, account_id))
}
