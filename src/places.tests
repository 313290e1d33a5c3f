import keys { KeyChecks }
import server/scenarios { anonymous }
import ./scenes { log_in, with_server }

with scenarios
with Keys, KeyChecks = scenes.fake_keys()

test "a place needs a name of its own and a known kind" {
  with_server(() => {
    admin = log_in("admin")
    expect anonymous().post("/places", `{"name":"Vault","kind":"storage"}`).status() == 401
    expect admin.post("/places", `{"name":"Vault","kind":"storage"}`).status() == 201
    expect admin.post("/places", `{"name":"Vault","kind":"lab"}`).text_at("code") == "taken"
    expect admin.post("/places", `{"name":" ","kind":"lab"}`).status() == 400
    expect admin.post("/places", `{"name":"Roof","kind":"roof"}`).status() == 400
  })
}

test "places are listed a page at a time" {
  with_server(() => {
    admin = log_in("admin")
    for name in ["East", "West", "North"] { _ = scenes.add_place(admin, name) }
    first = admin.get("/places?limit=2")
    expect first.int_at("items.size") == 2
    expect admin.get("/places?after={first.text_at("next")}").text_at("items.0.name") == "North"
  })
}

// Reads the name as its route does, but without a server, so fields.tests can try millions.
pub fn accepts_name(name: Str) -> Bool {
  json.try_decode<NewPlace>(json.object().put("name", name).put("kind", "lab").finish()) is not none
}
