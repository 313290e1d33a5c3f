import keys { KeyChecks }
import server/scenarios { anonymous }
import ./scenes { log_in, with_server }

with scenarios
with Keys, KeyChecks = scenes.fake_keys()

test "a place needs a name of its own and a known kind" {
  with_server(() => {
    admin = log_in("admin")
    expect anonymous().post("/places", `{"name":"Vault","kind":"storage"}`).status() == 401
    expect admin.post("/places", `{"name":"Vault","kind":"storage"}`).status() == 201
    expect admin.post("/places", `{"name":"Vault","kind":"lab"}`).text_at("code") == "taken"
    expect admin.post("/places", `{"name":" ","kind":"lab"}`).status() == 400
    expect admin.post("/places", `{"name":"Roof","kind":"roof"}`).status() == 400
  })
}

test "places are listed a page at a time" {
  with_server(() => {
    admin = log_in("admin")
    for name in ["East", "West", "North"] { _ = scenes.add_place(admin, name) }
    first = admin.get("/places?limit=2")
    expect first.int_at("items.size") == 2
    expect admin.get("/places?after={first.text_at("next")}").text_at("items.0.name") == "North"
  })
}

test "a stray space doesn't make a second place" {
  with_server(() => {
    admin = log_in("admin")
    _ = scenes.add_place(admin, "Vault")
    twin = admin.post("/places", `{"name":"\u00a0Vault","kind":"storage"}`)
    expect twin.status() == 400 and twin.text_at("field") == "name"
    expect admin.post("/places", `{"name":"East Hall","kind":"gallery"}`).status() == 201
  })
}

fn accepts_name(name: Str) -> Bool {
  json.try_decode<NewPlace>(json.object().put("name", name).put("kind", "lab").finish()) is not none
}

test "a new place's name may begin and end with any character that can be seen, and no other" {
  set_time_limit(5m)
  for code in 0..=0x10ffff {
    c = Char.of(u32(code)) else continue
    expect accepts_name("Va{c}ult") == (code != 0)

    may_be_at_end = not fields.is_listed_as_invisible(c) and not fields.white_space.contains("{c}")
    for name in ["{c}Vault", "Vault{c}", "{c}"] { expect accepts_name(name) == may_be_at_end }
  }
}
