import keys { KeyChecks }
import time
import server/scenarios
import ./scenes { day, move, pieces_in, place_at, with_gallery }

with scenarios
with Keys, KeyChecks = scenes.fake_keys()

test "a piece is in its new place from the instant of a move" {
  with_gallery(g => {
    expect place_at(g.desk, g.piece, day(1)) is none
    _ = move(g.desk, g.piece, g.vault, day(1))
    _ = move(g.desk, g.piece, g.hall, day(5))

    expect place_at(g.desk, g.piece, day(1) - 1us) is none
    expect place_at(g.desk, g.piece, day(1)) == g.vault
    expect place_at(g.desk, g.piece, day(5) - 1us) == g.vault
    expect place_at(g.desk, g.piece, day(5)) == g.hall
    expect place_at(g.desk, g.piece, day(99_999)) == g.hall
    expect g.desk.get("/pieces/{g.piece}/location").text_at("place.name") == "East Hall"

    history = g.desk.get("/pieces/{g.piece}/stays")
    expect history.int_at("items.size") == 2 and history.int_at("items.0.place_id") == g.vault
    expect history.text_at("items.0.left_at") == history.text_at("items.1.arrived_at")
  })
}

test "a room lists what was in it at that instant, and nothing else" {
  with_gallery(g => {
    other = scenes.add_piece(g.desk, "1987.12")
    _ = move(g.desk, g.piece, g.hall, day(1))
    _ = move(g.desk, other, g.hall, day(3))
    _ = move(g.desk, g.piece, g.lab, day(5))

    expect pieces_in(g.desk, g.hall, day(1) - 1us) == []
    expect pieces_in(g.desk, g.hall, day(3)) == [g.piece, other]
    expect pieces_in(g.desk, g.hall, day(5)) == [other]
    expect pieces_in(g.desk, g.lab, day(5)) == [g.piece]
    expect g.desk.get("/places/{g.lab}/contents").text_at("items.0.title") == "Study 1921.4"

    path = "/places/{g.hall}/contents?at={day(4)}&limit=1"
    next = g.desk.get(path).text_at("next")
    expect g.desk.get("{path}&after={next}").int_at("items.0.piece_id") == other
  })
}

// The filter is proved, but not the SQL that it becomes. That only compares times, so this asks
// just before, at and after each end of a stay that has ended, a gap, and an open stay.
test "each microsecond has the one stay that contains it, and the rooms agree" {
  text = each("2020-01-01T00:00:00Z", "0000-06-01T00:00:00Z", "0000-12-31T23:59:59.999996Z")
  start = time.parse(text) else panic("it's a time")
  with_gallery(g => {
    at = List.filled_by(9, n => start + 1us * n)
    _ = move(g.desk, g.piece, g.vault, at[1])
    _ = move(g.desk, g.piece, g.hall, at[4])
    _ = move(g.desk, g.piece, g.vault, at[5])
    _ = move(g.desk, g.piece, g.lab, at[7])
    _ = g.desk.post("/pieces/{g.piece}/corrections", `{"reason":"Never put back","remove":[3]}`)

    expected: List<Int?> = [none, g.vault, g.vault, g.vault, g.hall, none, none, g.lab, g.lab]
    expect at.map(instant => place_at(g.desk, g.piece, instant)) == expected
    for room in [g.vault, g.hall, g.lab] {
      expect at.map(instant => pieces_in(g.desk, room, instant) == [g.piece])
        == expected.map(place => place == room)
    }
  })
}

test "a question about nothing, or about no instant, is refused" {
  with_gallery(g => {
    for path in ["/pieces/999/location", "/pieces/999/stays", "/places/999/contents"] {
      expect g.desk.get(path).status() == 404
    }

    for at in ["", "2020-01-01", "2020-01-01T00:00:00", "yesterday"] {
      expect g.desk.get("/pieces/{g.piece}/location?at={at}").status() == 400
    }
  })
}

test "the earliest and latest times that can be written are answered" {
  with_gallery(g => {
    for at in ["0000-01-01T00:00:00Z", "0001-01-01T00:00:00Z", "1503-06-01T12:00:00.000001Z"] {
      piece = scenes.add_piece(g.desk, at)
      body = json.object().put("place_id", g.hall).put("at", at).finish()
      expect g.desk.post("/pieces/{piece}/moves", body).status() == 201
      for asked in [at, "9999-12-31T23:59:59.999999Z"] {
        expect g.desk.get("/pieces/{piece}/location?at={asked}").int_at("place.id") == g.hall
      }
    }

    // In UTC, these are outside the years 0 to 9999.
    for at in [
      "0000-01-01T00:00:00%2B01:00", "9999-12-31T23:59:59-01:00", "-009000-01-01T00:00:00Z",
    ] {
      expect g.desk.get("/pieces/{g.piece}/location?at={at}").status() == 400
    }
  })
}
