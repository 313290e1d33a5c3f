import keys { KeyChecks }
import server/scenarios
import ./scenes { log_in, with_server }

with scenarios
with Keys, KeyChecks = scenes.fake_keys()

test "a piece is found by its id or its accession number, which is its own" {
  with_server(() => {
    admin = log_in("admin")
    (_, id) = (scenes.add_piece(admin, "1921.4"), scenes.add_piece(admin, "1987.12"))
    expect admin.post("/pieces", `{"accession_number":"1921.4","title":"Copy"}`).status() == 409

    expect admin.get("/pieces").int_at("items.size") == 2
    expect admin.get("/pieces?accession_number=1987.12").int_at("items.0.id") == id
    expect admin.get("/pieces/{id}").text_at("accession_number") == "1987.12"
    expect admin.get("/pieces/{id + 1}").status() == 404
  })
}

test "a stray space doesn't make a second piece" {
  with_server(() => {
    admin = log_in("admin")
    _ = scenes.add_piece(admin, "1921.4")
    twin = admin.post("/pieces", `{"accession_number":"1921.4 ","title":"Harbor at Dusk"}`)
    expect twin.status() == 400 and twin.text_at("field") == "accession_number"
  })
}

fn accepts_number(number: Str) -> Bool {
  body = json.object().put("accession_number", number).put("title", "Study").finish()
  json.try_decode<NewPiece>(body) is not none
}

test "a new accession number may have any character that can be seen, and no other" {
  set_time_limit(5m)
  for code in 0..=0x10ffff {
    c = Char.of(u32(code)) else continue
    is_visible = not fields.is_listed_as_invisible(c)
    expect accepts_number("1921.{c}4") == is_visible

    may_be_at_end = is_visible and not fields.white_space.contains("{c}")
    for number in ["{c}1921.4", "1921.4{c}"] { expect accepts_number(number) == may_be_at_end }
  }
}
