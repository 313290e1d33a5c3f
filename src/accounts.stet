// Signing in and out.
import error
import json { Json }
import server/account { Password }
import server/http { Anyone, NoLimit, Request, Response, SignedIn }
import server/members { Member }
import server/verbs { Verbs }
import ./access { Role }
import ./database { accounts }

pub fn add_routes(edit router: http.Router<Text>) {
  router.with(members.slow, group => { group.write("POST /login", sign_in) })
  router.write("POST /logout", sign_out)
}

data Account is Json { id: Text, name: Text, role: Role }

fn account_of(member: Member) -> Account {
  role = Role.all.get(member.role) else fail error.other("an account has an unknown role")
  Account { id: member.id, name: member.name, role }
}

data Credentials is Json { name: Text, password: Password }

// The library limits guesses, and adds the session's token to the reply.
fn sign_in(_: Anyone<NoLimit>, request: Request, given: Credentials) -> Response {
  members.log_in(request, members.Login(given.name, given.password), accounts, (_, member) => {
    http.json(200, json.encode(account_of(member)))
  })
}

fn sign_out(caller: SignedIn<Text>, request: Request) -> Response {
  members.log_out(request, caller, accounts)
}
