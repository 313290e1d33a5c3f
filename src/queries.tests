import json
import keys { KeyChecks }
import server/scenarios { Reply, anonymous }
import server/test_db
import ./scenes { day, move, with_gallery }

with scenarios
with Keys, KeyChecks = scenes.fake_keys()

fn expect_unknown(reply: Reply, field: Str) {
  expect reply.status() == 400
  expect reply.text_at("code") == "unknown_name" and reply.text_at("field") == field
}

test "a misspelled question is refused, and changes nothing" {
  with_gallery(g => {
    misspelled = "/places/{g.vault}/contents?date=2020-01-05T00:00:00Z"
    expect_unknown(g.desk.get(misspelled), "date")
    expect anonymous().get(misspelled).status() == 401
    expect_unknown(g.desk.get("/moves?room=3"), "room")

    body = json.object().put("place_id", g.lab).finish()
    expect_unknown(g.desk.post("/pieces/{g.piece}/moves?at=2020-02-01T00:00:00Z", body), "at")
    expect test_db.rows("select id from stay").is_empty()
  })
}

test "a route takes all of its fields together, and the health check takes any" {
  with_gallery(g => {
    other = scenes.add_piece(g.desk, "1987.12")
    for piece in [g.piece, other] { _ = move(g.desk, piece, g.vault, day(1)) }
    contents = "/places/{g.vault}/contents?at={day(5)}&limit=1"
    second = g.desk.get("{contents}&after={g.desk.get(contents).text_at("next")}")
    expect scenes.listed(second, "piece_id") == [other]
    expect anonymous().get("/healthz?x=1").status() == 200
  })
}
