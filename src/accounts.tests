import keys { KeyChecks }
import tasks
import server/scenarios { anonymous, kill, move_clock, start, wait }
import server/test_db
import ./database
import ./main
import ./scenes { add_person, log_in, try_add_account, try_join, try_log_in, with_server }

with scenarios
with Keys, KeyChecks = scenes.fake_keys()

test "signing in takes the right password" {
  with_server(() => {
    expect try_log_in("admin", "a wrong guess").status() == 401
    expect try_log_in("nobody", scenes.password_of("admin")).status() == 401
    expect try_log_in("admin", scenes.password_of("admin")).text_at("role") == "admin"
  })
}

test "a session outlasts a restart, and ends at sign-out or after twelve idle hours" {
  with_server(() => {
    (desk, idle_desk) = (log_in("admin"), log_in("admin"))
    kill()
    start([])
    expect desk.post("/logout", "").status() == 204
    expect desk.post("/logout", "").status() == 401

    kill()
    wait(13h)
    start([])
    expect idle_desk.post("/logout", "").status() == 401
  })
}

test "a session that's in use ends after seven days" {
  with_server(() => {
    desk = log_in("admin")
    for _ in 0..15 {
      move_clock(11h)
      expect desk.get("/places").status() == 200
    }

    move_clock(2h + 59m)
    expect desk.get("/places").status() == 200
    move_clock(2m)
    expect desk.get("/places").status() == 401
  })
}

test "an account's twenty-first session ends the one that was least recently used" {
  with_server(() => {
    desks = List.filled_by(21, _ => log_in("admin"))
    expect desks.map(desk => desk.get("/places").status()) == [401] + List.filled(20, 200)
  })
}

test "an account's name has up to 64 bytes" {
  with_server(() => {
    admin = log_in("admin")
    expect try_add_account(admin, "é".repeat(32), "courier").status() == 201
    expect try_add_account(admin, "é".repeat(32) + "e", "courier").text_at("code") == "bad_name"
  })
}

test "a code works for seven days" {
  with_server(() => {
    codes = ["rita", "rolf"].map(
      name => try_add_account(log_in("admin"), name, "courier").text_at("code")
    )
    move_clock(24h * 7 - 1m)
    expect try_join(codes[0], "rita's own words").status() == 204
    move_clock(2m)
    expect try_join(codes[1], "rolf's own words").status() == 403
  })
}

test "a start with a new name adds an admin, and one with an old name changes nothing" {
  with_server(() => {
    _ = add_person(log_in("admin"), "rita", "registrar")
    for name in ["admin", "rita", "ada"] {
      start(["ADMIN_NAME={name}", "ADMIN_PASSWORD=a password from the start"])
    }

    expect try_log_in("ada", "a password from the start").text_at("role") == "admin"
    expect try_log_in("admin", scenes.password_of("admin")).text_at("role") == "admin"
    expect try_log_in("rita", scenes.password_of("rita")).text_at("role") == "registrar"
  })
}

test "a code sets a password once" {
  with_server(() => {
    added = try_add_account(log_in("admin"), "rita", "registrar")
    expect added.status() == 201 and added.text_at("role") == "registrar"
    expect try_add_account(log_in("admin"), "RITA", "courier").text_at("code") == "taken"

    expect try_join("a made-up code", "rita's own words").status() == 403
    expect try_join(added.text_at("code"), "rita's own words").status() == 204
    expect try_join(added.text_at("code"), "a thief's words").status() == 403
    expect try_log_in("rita", "rita's own words").text_at("role") == "registrar"
  })
}

test "a code outlasts a weak password, and the disabling of whoever gave it out" {
  with_server(() => {
    admin = log_in("admin")
    (rolf_id, rolf) = add_person(admin, "rolf", "registrar")
    code = try_add_account(rolf, "carl", "courier").text_at("code")
    expect admin.post("/accounts/{rolf_id}/disable", "").status() == 204

    for weak in ["zq7!kxw", "password"] { expect try_join(code, weak).status() == 400 }
    expect try_join(code, "zq7!kxwv").status() == 204
    expect try_log_in("carl", "zq7!kxwv").status() == 200
  })
}

test "people manage only the accounts of lower roles" {
  with_server(() => {
    admin = log_in("admin")
    (_, rita) = add_person(admin, "rita", "registrar")
    (peer_id, _) = add_person(admin, "rolf", "registrar")
    (_, cleo) = add_person(rita, "cleo", "courier")

    expect try_add_account(rita, "x", "registrar").status() == 403
    expect try_add_account(admin, "x", "admin").status() == 403
    expect try_add_account(cleo, "x", "courier").status() == 403
    for action in ["disable", "enable", "reset"] {
      expect rita.post("/accounts/{peer_id}/{action}", "").status() == 403
      expect admin.post("/accounts/nobody/{action}", "").status() == 404
    }

    first = rita.get("/accounts?limit=3")
    expect first.int_at("items.size") == 3 and cleo.get("/accounts").status() == 403
    expect rita.get("/accounts?after={first.text_at("next")}").int_at("items.size") == 1
  })
}

test "a disabled account is signed out, and kept out until it's enabled" {
  with_server(() => {
    admin = log_in("admin")
    (id, rita) = add_person(admin, "rita", "registrar")
    expect admin.post("/accounts/{id}/disable", "").status() == 204
    expect rita.get("/places").status() == 401
    expect try_log_in("rita", scenes.password_of("rita")).status() == 403
    expect admin.post("/accounts/{id}/reset", "").text_at("code") == "disabled"

    expect admin.post("/accounts/{id}/enable", "").status() == 204
    expect rita.get("/places").status() == 401 and log_in("rita").get("/places").status() == 200
  })
}

test "a password is changed by its owner, or reset with a new code" {
  with_server(() => {
    admin = log_in("admin")
    (id, rita) = add_person(admin, "rita", "registrar")
    body = json.object()
      .put("old_password", scenes.password_of("rita"))
      .put("new_password", "her second one")
    renewed = scenarios.as_user("rita").with_login(rita.post("/password", body.finish()))
    expect rita.get("/places").status() == 401 and renewed.get("/places").status() == 200

    code = admin.post("/accounts/{id}/reset", "").text_at("code")
    expect renewed.get("/places").status() == 401
    expect try_log_in("rita", "her second one").status() == 401
    expect try_join(code, "her third one").status() == 204
    expect try_log_in("rita", "her third one").text_at("role") == "registrar"
  })
}

// ## Admins

data Person { id: Text, name: Text, client: scenarios.TestClient }

fn person_named(name: Str) -> Person {
  reply = try_log_in(name, scenes.password_of(name))
  Person { id: reply.text_at("id"), name, client: scenarios.as_user(name).with_login(reply) }
}

// Returns the first admin, and then these.
fn add_admins(names: [Str]) -> List<Person> {
  for name in names {
    start(["ADMIN_NAME={name}", "ADMIN_PASSWORD={scenes.password_of(name)}"])
  }

  [person_named("admin")] + names.map(name => person_named(name))
}

fn Person.try_to(self, action: Str, target: Person) -> Int {
  @client.post("/accounts/{target.id}/{action}", "").status()
}

test "an admin shuts out another who has left, and can let them back in" {
  with_server(() => {
    [admin, second] = add_admins(["second"]) else panic("there are two")
    _ = add_person(admin.client, "rita", "registrar")
    expect admin.try_to("disable", admin) == 403 and admin.try_to("reset", second) == 403
    expect person_named("rita").try_to("disable", second) == 403

    expect admin.try_to("disable", second) == 204
    expect second.client.get("/places").status() == 401
    start(["ADMIN_NAME=second", "ADMIN_PASSWORD={scenes.password_of("second")}"])
    expect try_log_in("second", scenes.password_of("second")).status() == 403

    expect admin.try_to("enable", second) == 204
    expect second.client.get("/places").status() == 401
    expect log_in("second").get("/places").status() == 200
  })
}

test "each role may manage just the accounts that it should" {
  (by, of) = (each(0..3), each(0..3))
  with_server(() => {
    admins = add_admins(["second"])
    for (name, role) in [
      ("cleo", "courier"),
      ("carl", "courier"),
      ("rita", "registrar"),
      ("rolf", "registrar"),
    ] {
      _ = add_person(admins[0].client, name, role)
    }

    // Each list is in order of rank.
    caller = person_named(["cleo", "rita", "admin"][by])
    target = person_named(["carl", "rolf", "second"][of])
    for action in ["disable", "enable", "reset"] { expect caller.try_to(action, caller) == 403 }

    may_shut_out = by > of or by == 2
    expect caller.try_to("disable", target) == if may_shut_out { 204 } else { 403 }
    expect target.client.get("/trips").status() == if may_shut_out { 401 } else { 200 }
    expect caller.try_to("enable", target) == if may_shut_out { 204 } else { 403 }
    expect caller.try_to("reset", target) == if by > of { 200 } else { 403 }
  })
}

fn enabled_admins() -> Int {
  test_db.rows("select id from st_member where role = 2 and not disabled").size
}

test "of two admins who disable each other at once, one succeeds" {
  with_server(() => {
    admins = add_admins(["second"])
    statuses = simulate(only: [], () => {
      tasks.map_index(2, i => admins[i].try_to("disable", admins[1 - i]))
    })

    expect statuses.sorted() == [204, 401] and enabled_admins() == 1
    expect admins.map(admin => admin.client.get("/places").status())
      == statuses.map(status => if status == 204 { 200 } else { 401 })
  })
}

test "an admin remains when three each disable the next at once" {
  with_server(() => {
    admins = add_admins(["second", "third"])
    statuses = simulate(only: [], () => {
      tasks.map_index(3, i => admins[i].try_to("disable", admins[(i + 1) % 3]))
    })

    expect statuses.sorted() == [204, 204, 401] and enabled_admins() == 1
  })
}

// ## Behind a proxy

const readme: Str = embed "../README.md"

// Returns each `NAME=value` in README.md's paragraph on deploying.
fn advised_settings() -> List<Str> {
  advice = readme.lines().first_where(line => line.contains("When you deploy it"))
    else panic("README.md says how to deploy it")
  advice.split('`').filter(span => span.contains("="))
}

// A proxy adds the caller's address to any that they sent.
fn log_in_by_proxy(forwarded_for: Str, password: Str) -> scenarios.Reply {
  anonymous()
    .with_host("art.example.org")
    .with_header("x-forwarded-for", forwarded_for)
    .with_header("x-forwarded-proto", "https")
    .post("/login", json.object().put("name", "admin").put("password", password).finish())
}

test "deployed as README.md says, wrong passwords hold up only the address that sent them" {
  (stranger, owner) = ("203.0.113.9", "198.51.100.7")
  guesser = if each(false, true) { "{owner}, {stranger}" } else { Text(stranger) }
  settings = scenes.settings + ["HOSTS=art.example.org"] + advised_settings()
  test_db.run(main.main, database.Migrations.steps, settings: settings, () => {
    for _ in 0..31 {
      expect log_in_by_proxy(guesser, "a wrong guess").status() == 401
    }

    began = Clock.monotonic()
    waits = tasks.map_index(2, i => {
      if i == 0 {
        expect log_in_by_proxy(guesser, "a wrong guess").status() == 401
      } else {
        wait(1s)
        expect log_in_by_proxy(owner, scenes.password_of("admin")).status() == 200
      }

      Clock.monotonic() - began
    })

    expect waits[0] > 20s and waits[1] < 2s
  })
}
