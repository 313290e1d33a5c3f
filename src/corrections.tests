import keys { KeyChecks }
import tasks
import server/scenarios { Reply, TestClient }
import server/test_db
import ./dates { day }
import ./paperwork { SentStay, addition, ending, reopening, try_correct }
import ./scenes { Gallery, everything_stored, move, place_at, with_gallery }

with scenarios
with Keys, KeyChecks = scenes.fake_keys()

// The piece is in the vault from day 1, which is stay 1, and the hall from day 10, which is stay 2.
fn with_two_stays(scene: fn(Gallery)) {
  with_gallery(g => {
    expect move(g.desk, g.piece, g.vault, day(1)).int_at("id") == 1
    expect move(g.desk, g.piece, g.hall, day(10)).int_at("id") == 2
    scene(g)
  })
}

test "a late form puts a visit to the lab in the middle of a stay" {
  with_two_stays(g => {
    added = [addition(g.lab, day(3), day(5)), addition(g.vault, day(5), day(10))]
    reply = try_correct(g.desk, g.piece, amend: [ending(1, day(3))], add: added)
    expect reply.status() == 201

    expected = [(2, g.vault), (3, g.lab), (4, g.lab), (5, g.vault), (9, g.vault), (10, g.hall)]
    for (n, place) in expected { expect place_at(g.desk, g.piece, day(n)) == place }

    kept = g.desk.get("/pieces/{g.piece}/corrections")
    expect kept.json_at("items.0") == reply.body
    expect reply.text_at("corrected_by") == "admin" and reply.text_at("reason") == "Late form"
    expect reply.int_at("stays.before.size") == 1 and reply.int_at("stays.after.size") == 3
    expect reply.text_at("stays.before.0.left_at") == "{day(10)}"
    expect reply.text_at("stays.after.0.left_at") == "{day(3)}"
  })
}

test "a move's time can be corrected in either direction" {
  at = day(each(7, 13))
  with_two_stays(g => {
    both_sides = [ending(1, at), SentStay { id: 2, arrived_at: at }]
    expect try_correct(g.desk, g.piece, amend: both_sides).status() == 201
    expect place_at(g.desk, g.piece, at - 1us) == g.vault
      and place_at(g.desk, g.piece, at) == g.hall
  })
}

test "an amendment changes only the fields that it gives" {
  with_two_stays(g => {
    amendment = SentStay { id: 1, place_id: g.lab, moved_by: "Bo", note: "Torn" }
    reply = try_correct(g.desk, g.piece, amend: [amendment])
    expected = reply.json_at("stays.before.0")
      .replace("\"place_id\":{g.vault}", "\"place_id\":{g.lab}")
      .replace(`"moved_by":"admin"`, `"moved_by":"Bo"`)
      .replace(`"note":""`, `"note":"Torn"`)
    expect g.desk.get("/pieces/{g.piece}/stays").json_at("items.0") == expected
  })
}

test "an added stay has the mover and the note that it was given" {
  with_two_stays(g => {
    (_, rita) = scenes.add_person(g.desk, "rita", "registrar")
    given = SentStay { ..addition(g.lab, day(-4), day(-3)), moved_by: "Bo", note: "Torn" }
    expect try_correct(rita, g.piece, add: [given, addition(g.lab, day(-2), day(-1))]).status()
      == 201
    expect try_correct(rita, g.piece, amend: [SentStay { id: 1, note: "Seen" }]).status() == 201
    expect test_db.rows("select moved_by, recorded_by, note from stay order by arrived_at") == [
      ["Bo", "rita", "Torn"],
      ["rita", "rita", ""],
      ["admin", "admin", "Seen"],
      ["admin", "admin", ""],
    ]
  })
}

test "a piece lists its own corrections, oldest first, and no other piece's" {
  with_gallery(g => {
    pieces = [g.piece, scenes.add_piece(g.desk, "1987.12"), scenes.add_piece(g.desk, "2001.7")]
    for n, at in [1, 0, 2, 1] {
      _ = try_correct(g.desk, pieces[at], add: [addition(g.lab, day(n), day(n + 1))])
    }

    found = pieces.map(piece => scenes.listed(g.desk.get("/pieces/{piece}/corrections"), "id"))
    expect found == [[2], [1, 4], [3]]
    expect g.desk.get("/pieces/999/corrections").status() == 404
  })
}

test "a page of corrections ends at its limit or at 1 MiB, and the pages have every record" {
  set_time_limit(5m)

  // Each stay that a correction names adds 32 KB to its record. So a record is small, or is over
  // half of a page, or fills one by itself.
  breadths = List.filled_by(3, _ => each(1, 17, 33))
  limit = each(2, 200)
  with_gallery(g => {
    stays = List.filled_by(33, n => {
      body = json.object().put("place_id", [g.hall, g.vault][n % 2]).put("at", day(n))
      g.desk.post("/pieces/{g.piece}/moves", body.put("note", "🖼".repeat(4_000)).finish())
        .int_at("id")
    })

    records = breadths.map(breadth => {
      amendments = stays.first_items(breadth).map(id => SentStay { id, moved_by: "Bo" })
      try_correct(g.desk, g.piece, amend: amendments).body
    })

    var unread = copy records, after = ""
    loop {
      page = g.desk.get("/pieces/{g.piece}/corrections?limit={limit}&after={after}")
      count = page.int_at("items.size")
      expect 1 <= count <= min(limit, unread.size)
      expect page.json_at("items") == "[{unread[..count].join(",")}]"
      expect unread[..count - 1].sum(record => record.size) < 1 << 20
      if count == unread.size { return }

      expect count == limit or unread[..count].sum(record => record.size) >= 1 << 20
      unread.remove_range(0, count)
      after = page.text_at("next")
    }
  })
}

test "a correction's record keeps times to the microsecond" {
  with_two_stays(g => {
    for n in [1, 2] {
      _ = try_correct(g.desk, g.piece, amend: [SentStay { id: 2, arrived_at: day(10) + 1us * n }])
    }

    kept = g.desk.get("/pieces/{g.piece}/corrections")
    expect kept.text_at("items.1.stays.before.0.arrived_at") == "2020-01-10T00:00:00.000001Z"
    expect kept.text_at("items.1.stays.after.0.arrived_at") == "2020-01-10T00:00:00.000002Z"
    expect kept.is_time_near("items.1.corrected_at", 0s)
  })
}

test "a removed stay leaves a gap, until the one before it is reopened" {
  with_two_stays(g => {
    desk = g.desk.with_header("idempotency-key", "form 9")
    first = try_correct(desk, g.piece, remove: [2])
    expect first.status() == 201 and try_correct(desk, g.piece, remove: [2]).body == first.body
    expect place_at(g.desk, g.piece, day(11)) is none

    expect try_correct(g.desk, g.piece, amend: [reopening(1)]).status() == 201
    expect place_at(g.desk, g.piece, day(11)) == g.vault
  })
}

test "a correction that's refused leaves the history as it was" {
  with_two_stays(g => {
    others = move(g.desk, scenes.add_piece(g.desk, "1987.12"), g.lab, day(1)).int_at("id")
    (before, tomorrow) = (everything_stored(), Clock.now() + 24h)
    one_fits = [SentStay { id: 1, note: "Fine" }, SentStay { id: 2, arrived_at: day(9) }]
    conflicts = [
      (try_correct(g.desk, g.piece, add: [addition(g.lab, day(3), day(5))]), "two_places"),
      (try_correct(g.desk, g.piece, add: [addition(g.lab, day(0), day(1) + 1us)]), "two_places"),
      (try_correct(g.desk, g.piece, amend: [reopening(1)]), "two_places"),
      (try_correct(g.desk, g.piece, amend: one_fits), "two_places"),
      (
        try_correct(g.desk, g.piece, add: [addition(g.lab, day(1), day(11))], remove: [1]),
        "two_places",
      ),
      (try_correct(g.desk, g.piece, amend: [ending(1, day(1))]), "no_time"),
      (
        try_correct(g.desk, g.piece, amend: [SentStay { id: others, note: "Mine" }]),
        "no_such_stay",
      ),
      (try_correct(g.desk, g.piece, remove: [1, others]), "no_such_stay"),
    ]
    for (reply, code) in conflicts {
      expect reply.status() == 409 and reply.text_at("code") == code
    }

    null_arrival = `{"reason":"Late form","amend":[{"id":1,"arrived_at":null}]}`
    invalid = [
      try_correct(g.desk, g.piece, add: []),
      try_correct(g.desk, g.piece, amend: [SentStay { id: 1, note: "Twice" }], remove: [1]),
      try_correct(g.desk, g.piece, amend: [SentStay { id: 1, place_id: 999 }]),
      g.desk.post("/pieces/{g.piece}/corrections", null_arrival),
      try_correct(g.desk, g.piece, amend: [SentStay { id: 2, arrived_at: tomorrow }]),
      try_correct(g.desk, g.piece, amend: [ending(2, tomorrow)]),
      try_correct(g.desk, g.piece, add: [addition(g.lab, day(10), tomorrow)], remove: [2]),
      try_correct(g.desk, g.piece, add: [addition(g.lab, tomorrow)], remove: [2]),
      try_correct(g.desk, g.piece, add: [addition(999, day(-5), day(-4))]),
    ]
    for reply in invalid { expect reply.status() == 400 }

    expect everything_stored() == before
  })
}

test "of two registrars who fill the same gap at once, one succeeds" {
  with_two_stays(g => {
    additions = [addition(g.lab, day(-5), day(-2)), addition(g.hall, day(-3), day(0))]
    statuses = tasks.map_index(2, i => try_correct(g.desk, g.piece, add: [additions[i]]).status())
    expect statuses.sorted() == [201, 409]
    expect test_db.rows("select id from stay").size == 3
  })
}

test "when three desks amend a stay at once, each record has what the one before it left" {
  with_two_stays(g => {
    statuses = simulate(only: [], () => {
      tasks.map_index(
        3,
        i => try_correct(g.desk, g.piece, amend: [SentStay { id: 1, note: "Desk {i}" }]).status(),
      )
    })

    expect statuses == [201, 201, 201]

    kept = g.desk.get("/pieces/{g.piece}/corrections")
    before = List.filled_by(3, i => kept.text_at("items.{i}.stays.before.0.note"))
    after = List.filled_by(3, i => kept.text_at("items.{i}.stays.after.0.note"))
    expect before == ["", after[0], after[1]] and after.sorted() == ["Desk 0", "Desk 1", "Desk 2"]
    expect g.desk.get("/pieces/{g.piece}/stays").text_at("items.0.note") == after[2]
  })
}

test "a move and a correction of the stay that it ends both take effect" {
  with_two_stays(g => {
    statuses = simulate(only: [], () => tasks.map_index(2, i => {
      if i == 0 { return move(g.desk, g.piece, g.lab, day(20)).status() }
      try_correct(g.desk, g.piece, amend: [SentStay { id: 2, note: "Torn" }]).status()
    }))

    expect statuses == [201, 201]

    stored = g.desk.get("/pieces/{g.piece}/stays")
    expect stored.text_at("items.1.note") == "Torn"
      and stored.text_at("items.1.left_at") == "{day(20)}"
    expect place_at(g.desk, g.piece, day(20)) == g.lab
  })
}

test "the database itself keeps a correction's record" {
  with_two_stays(g => {
    _ = try_correct(g.desk, g.piece, remove: [2])
    before = everything_stored()
    with db.Pool = db.new_pool(), db.Db = test_db.of_scene() {
      expect db.execute("update correction set reason = 'None'") fails error.Error {
        status: 500,
        ..,
      }

      expect db.execute("delete from correction") fails error.Error { status: 500, .. }
    }

    expect everything_stored() == before
  })
}
