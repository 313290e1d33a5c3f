import keys { KeyChecks }
import server/scenarios
import ./scenes { log_in, with_server }

with scenarios
with Keys, KeyChecks = scenes.fake_keys()

test "a piece is found by its id or its accession number, which is its own" {
  with_server(() => {
    admin = log_in("admin")
    (_, id) = (scenes.add_piece(admin, "1921.4"), scenes.add_piece(admin, "1987.12"))
    expect admin.post("/pieces", `{"accession_number":"1921.4","title":"Copy"}`).status() == 409

    expect admin.get("/pieces").int_at("items.size") == 2
    expect admin.get("/pieces?accession_number=1987.12").int_at("items.0.id") == id
    expect admin.get("/pieces/{id}").text_at("accession_number") == "1987.12"
    expect admin.get("/pieces/{id + 1}").status() == 404
  })
}

// Reads the number as its route does, but without a server, so fields.tests can try millions.
pub fn accepts_number(number: Str) -> Bool {
  body = json.object().put("accession_number", number).put("title", "Study").finish()
  json.try_decode<NewPiece>(body) is not none
}
