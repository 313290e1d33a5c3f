import error
import keys { KeyChecks }
import tasks
import server/scenarios
import server/test_db
import ./dates { day, mar_3, mar_5 }
import ./paperwork { try_correct }
import ./scenes { move, with_gallery }

with scenarios
with Keys, KeyChecks = scenes.fake_keys()

fn stored_stays() -> List<List<Text?>> { test_db.rows("select * from stay order by id") }

test "a move ends the last stay, and says who made it and who recorded it" {
  with_gallery(g => {
    body = json.object()
      .put("place_id", g.vault)
      .put("at", "2020-01-01T10:30:00+01:00")
      .put("moved_by", "Émile")
      .put("note", "Crate 7")
    first = g.desk.post("/pieces/{g.piece}/moves", body.finish())
    expect first.status() == 201 and first.text_at("arrived_at") == "2020-01-01T09:30:00.000Z"
    expect first.text_at("moved_by") == "Émile" and first.text_at("recorded_by") == "admin"
    expect first.text_at("note") == "Crate 7" and first.json_at("left_at") == "null"

    second = g.desk.post("/pieces/{g.piece}/moves", json.object().put("place_id", g.hall).finish())
    expect second.is_time_near("arrived_at", 0s) and second.text_at("moved_by") == "admin"
    expect test_db.rows("select id from stay where left_at is null") == [["{second.int_at("id")}"]]
  })
}

test "a move that's refused changes nothing" {
  with_gallery(g => {
    expect move(g.desk, g.piece, g.vault, day(10)).status() == 201
    before = stored_stays()

    expect move(g.desk, g.piece, g.hall, day(9)).text_at("code") == "before_last_move"
    expect move(g.desk, g.piece, g.hall, day(10)).text_at("code") == "before_last_move"
    expect move(g.desk, g.piece, g.vault, day(11)).text_at("code") == "already_there"
    expect move(g.desk, g.piece, g.hall, Clock.now() + 1m).text_at("field") == "at"
    expect move(g.desk, g.piece, 999, day(11)).text_at("field") == "place_id"
    expect move(g.desk, 999, g.hall, day(11)).status() == 404
    expect stored_stays() == before
  })
}

test "a name has up to 500 characters, a note 4,000, and a body 64 KiB" {
  with_gallery(g => {
    path = "/pieces/{g.piece}/moves"
    for (field, most) in [("moved_by", 500), ("note", 4_000)] {
      body = json.object().put("place_id", g.hall).put(field, "é".repeat(most + 1)).finish()
      expect g.desk.post(path, body).status() == 400
    }

    longest = json.object()
      .put("place_id", g.hall)
      .put("moved_by", "é".repeat(500))
      .put("note", "é".repeat(4_000))
      .finish()
    expect g.desk.post(path, longest + " ".repeat(65_537 - longest.size)).status() == 413
    saved = g.desk.post(path, longest + " ".repeat(65_536 - longest.size))
    expect saved.text_at("note") == "é".repeat(4_000)
  })
}

test "of three desks that move a piece at the same instant, one succeeds" {
  with_gallery(g => {
    rooms = [g.hall, g.vault, g.lab]
    statuses = tasks.map_index(3, i => move(g.desk, g.piece, rooms[i], day(1)).status())
    expect statuses.sorted() == [201, 409, 409] and stored_stays().size == 1
  })
}

test "a retry doesn't move a piece twice, even if a reply is lost" {
  with_gallery(g => {
    desk = g.desk.with_header("idempotency-key", "form 17")
    _ = simulate(only: [:lost_reply], () => move(desk, g.piece, g.hall, day(1)))
    expect move(desk, g.piece, g.hall, day(1)).status() == 201
    expect stored_stays().size == 1
  })
}

test "a retry gets the first reply for a day, and after that is a new move" {
  with_gallery(g => {
    (path, body) = ("/pieces/{g.piece}/moves", json.object().put("place_id", g.hall).finish())
    desk = g.desk.with_header("idempotency-key", "form 17")
    first = desk.post(path, body)
    expect move(g.desk, g.piece, g.lab, Clock.now()).status() == 201
    for _ in 0..3 {
      scenarios.move_clock(7h + 59m)
      expect desk.post(path, body).body == first.body
    }

    scenarios.move_clock(1h)
    expect desk.post(path, body).status() == 201 and stored_stays().size == 3
  })
}

test "a retry of a move that a correction has removed doesn't bring it back" {
  with_gallery(g => {
    desk = g.desk.with_header("idempotency-key", "form 17")
    expect move(desk, g.piece, g.hall, day(1)).int_at("id") == 1
    _ = try_correct(g.desk, g.piece, remove: [1])
    expect move(desk, g.piece, g.hall, day(1)).text_at("code") == "already_done"
    expect stored_stays().is_empty()
  })
}

test "a key that's reused for a different move is refused" {
  with_gallery(g => {
    _ = move(g.desk, g.piece, g.vault, day(1))
    desk = g.desk.with_header("idempotency-key", "form 17")
    expect move(desk, g.piece, g.lab, mar_3).status() == 201
    reused = move(desk, g.piece, g.vault, mar_5)
    expect reused.status() == 409 and reused.text_at("code") == "key_reused"
    expect stored_stays().size == 2 and scenes.place_at(g.desk, g.piece, Clock.now()) == g.lab
  })
}

test "the database itself refuses a second place" {
  with_gallery(g => {
    _ = move(g.desk, g.piece, g.hall, day(1))
    with db.Pool = db.new_pool(), db.Db = test_db.of_scene() {
      expect db.execute("""
        insert into stay (piece_id, place_id, arrived_at, left_at, moved_by, recorded_by, note)
        values ({g.piece}, {g.lab}, {day(2)}, {day(3)}, 'x', 'x', '')
        """) fails error.Error { cause: :duplicate("stays_never_overlap"), .. }
    }
  })
}
