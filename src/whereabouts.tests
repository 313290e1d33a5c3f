import keys { KeyChecks }
import tasks
import time
import server/scenarios { Reply, TestClient, anonymous }
import ./dates { day, mar_1, mar_2, mar_3 }
import ./paperwork { form, send_form, try_correct }
import ./scenes { Gallery, SentTrip, arrive, move, pieces_in, place_at, with_gallery }

with scenarios
with Keys, KeyChecks = scenes.fake_keys()

test "a piece is in its new place from the instant of a move" {
  with_gallery(g => {
    expect place_at(g.desk, g.piece, day(1)) is none
    _ = move(g.desk, g.piece, g.vault, day(1))
    _ = move(g.desk, g.piece, g.hall, day(5))

    expect place_at(g.desk, g.piece, day(1) - 1us) is none
    expect place_at(g.desk, g.piece, day(1)) == g.vault
    expect place_at(g.desk, g.piece, day(5) - 1us) == g.vault
    expect place_at(g.desk, g.piece, day(5)) == g.hall
    expect place_at(g.desk, g.piece, day(99_999)) == g.hall
    expect g.desk.get("/pieces/{g.piece}/location").text_at("place.name") == "East Hall"

    history = g.desk.get("/pieces/{g.piece}/stays")
    expect history.int_at("items.size") == 2 and history.int_at("items.0.place_id") == g.vault
    expect history.text_at("items.0.left_at") == history.text_at("items.1.arrived_at")
  })
}

test "a room lists what was in it at that instant, and nothing else" {
  with_gallery(g => {
    other = scenes.add_piece(g.desk, "1987.12")
    _ = move(g.desk, g.piece, g.hall, day(1))
    _ = move(g.desk, other, g.hall, day(3))
    _ = move(g.desk, g.piece, g.lab, day(5))

    expect pieces_in(g.desk, g.hall, day(1) - 1us) == []
    expect pieces_in(g.desk, g.hall, day(3)) == [g.piece, other]
    expect pieces_in(g.desk, g.hall, day(5)) == [other]
    expect pieces_in(g.desk, g.lab, day(5)) == [g.piece]
    expect g.desk.get("/places/{g.lab}/contents").text_at("items.0.title") == "Study 1921.4"

    path = "/places/{g.hall}/contents?at={day(4)}&limit=1"
    next = g.desk.get(path).text_at("next")
    expect g.desk.get("{path}&after={next}").int_at("items.0.piece_id") == other
  })
}

// The filter is proved, but not the SQL that it becomes. That only compares times, so this asks
// just before, at and after each end of a stay that has ended, a gap, and an open stay.
test "each microsecond has the one stay that contains it, and the rooms agree" {
  text = each("2020-01-01T00:00:00Z", "0000-06-01T00:00:00Z", "0000-12-31T23:59:59.999996Z")
  start = time.parse(text) else panic("it's a time")
  with_gallery(g => {
    at = List.filled_by(9, n => start + 1us * n)
    _ = move(g.desk, g.piece, g.vault, at[1])
    _ = move(g.desk, g.piece, g.hall, at[4])
    _ = move(g.desk, g.piece, g.vault, at[5])
    _ = move(g.desk, g.piece, g.lab, at[7])
    _ = try_correct(g.desk, g.piece, remove: [3])

    expected: List<Int?> = [none, g.vault, g.vault, g.vault, g.hall, none, none, g.lab, g.lab]
    expect at.map(instant => place_at(g.desk, g.piece, instant)) == expected
    for room in [g.vault, g.hall, g.lab] {
      expect at.map(instant => pieces_in(g.desk, room, instant) == [g.piece])
        == expected.map(place => place == room)
    }
  })
}

test "a question about nothing, or about no instant, is refused" {
  with_gallery(g => {
    for path in ["/pieces/999/location", "/pieces/999/stays", "/places/999/contents"] {
      expect g.desk.get(path).status() == 404
    }

    for at in ["", "2020-01-01", "2020-01-01T00:00:00", "yesterday"] {
      expect g.desk.get("/pieces/{g.piece}/location?at={at}").status() == 400
    }
  })
}

test "the earliest and latest times that can be written are answered" {
  with_gallery(g => {
    for at in ["0000-01-01T00:00:00Z", "0001-01-01T00:00:00Z", "1503-06-01T12:00:00.000001Z"] {
      piece = scenes.add_piece(g.desk, at)
      body = json.object().put("place_id", g.hall).put("at", at).finish()
      expect g.desk.post("/pieces/{piece}/moves", body).status() == 201
      for asked in [at, "9999-12-31T23:59:59.999999Z"] {
        expect g.desk.get("/pieces/{piece}/location?at={asked}").int_at("place.id") == g.hall
      }
    }

    // In UTC, these are outside the years 0 to 9999.
    for at in [
      "0000-01-01T00:00:00%2B01:00", "9999-12-31T23:59:59-01:00", "-009000-01-01T00:00:00Z",
    ] {
      expect g.desk.get("/pieces/{g.piece}/location?at={at}").status() == 400
    }
  })
}

// ## A courier's list

// Pieces A, B and C are in the vault from January 1. The gallery's borrower is Harbor Museum.
data Shipment { g: Gallery, a: Int, b: Int, c: Int, lake: Int, cleo: TestClient, cleo_id: Text }

fn with_shipment(scene: fn(Shipment)) {
  with_gallery(g => {
    pieces = ["A", "B", "C"].map(number => scenes.add_piece(g.desk, number))
    for piece in pieces { expect move(g.desk, piece, g.vault, day(1)).status() == 201 }
    (cleo_id, cleo) = scenes.add_person(g.desk, "cleo", "courier")
    lake = scenes.add_place(g.desk, "Lake Museum", "loan")
    scene(Shipment { g, a: pieces[0], b: pieces[1], c: pieces[2], lake, cleo, cleo_id })
  })
}

// Cleo's trip with the piece, to Harbor Museum, from March 1 until tomorrow.
fn Shipment.trip(self, piece_id: Int) -> SentTrip {
  SentTrip { ..@g.trip(@cleo_id, mar_1), piece_id }
}

// Gives Cleo such a trip to this borrower, and returns its id.
fn Shipment.send(self, piece: Int, to: Int) -> Int {
  scenes.add_trip(@g.desk, SentTrip { ..@trip(piece), place_id: to })
}

fn Shipment.send_all(self) -> List<Int> { [@a, @b, @c].map(piece => @send(piece, @g.borrower)) }

fn Shipment.harbor(self) -> Text { "/places/{@g.borrower}/contents" }

fn pieces_on(page: Reply) -> List<Int> { scenes.listed(page, "piece_id") }

test "a courier lists the pieces that have arrived, now or at an instant, as a registrar does" {
  with_shipment(s => {
    trips = s.send_all()
    empty = s.cleo.get(s.harbor())
    expect empty.status() == 200 and pieces_on(empty) == []

    expect arrive(s.cleo, trips[2], mar_2).status() == 201
    expect arrive(s.cleo, trips[0], mar_3).status() == 201
    expect pieces_on(s.cleo.get(s.harbor())) == [s.a, s.c]
    expect s.cleo.get(s.harbor()).body == s.g.desk.get(s.harbor()).body

    expect pieces_in(s.cleo, s.g.borrower, mar_2) == [s.c]
    expect pieces_in(s.cleo, s.g.borrower, mar_2 - 1us) == []
    expect pieces_in(s.cleo, s.g.borrower, mar_1) == []
  })
}

test "a courier's list has pages, and arrivals that came from a form" {
  with_shipment(s => {
    _ = s.send_all()
    expect send_form(s.g.desk, form("A B C", s.g.borrower, mar_2)).status() == 201

    first = s.cleo.get("{s.harbor()}?limit=2")
    expect pieces_on(first) == [s.a, s.b]
    second = s.cleo.get("{s.harbor()}?limit=2&after={first.text_at("next")}")
    expect pieces_on(second) == [s.c] and not second.contains("next")
  })
}

test "a courier can list no other place, whether or not it exists" {
  with_shipment(s => {
    _ = s.send_all()
    as_for_a_role = s.cleo.get("/places").body
    for place in ["{s.g.vault}", "{s.lake}", "999", "harbor", "99999999999999999999"] {
      for query in ["", "at={mar_2}", "at=", "limit=0", "when=now"] {
        reply = s.cleo.get("/places/{place}/contents?{query}")
        expect reply.status() == 403 and reply.body == as_for_a_role
      }
    }

    expect anonymous().get(s.harbor()).status() == 401
    for place in ["999", "harbor"] {
      expect s.g.desk.get("/places/{place}/contents").status() == 404
      expect s.g.desk.get("/places/{place}/contents?when=now").text_at("code") == "unknown_name"
    }
  })
}

// Each of these trips would let Cleo see her piece, but for one thing.
type Lapse = not_begun | ended | canceled | returned | anothers

fn Shipment.add_lapsed_trip(self, piece: Int, lapse: Lapse) {
  (desk, trip) = (@g.desk, @trip(piece))
  match lapse {
    :not_begun => _ = scenes.add_trip(desk, SentTrip { ..trip, starts_at: Clock.now() + 1h })
    :ended => _ = scenes.add_trip(desk, SentTrip { ..trip, ends_at: Clock.now() - 24h })
    :canceled => expect desk.delete("/trips/{scenes.add_trip(desk, trip)}").status() == 204
    :returned => {
      _ = scenes.add_trip(desk, trip)
      expect move(desk, piece, @g.vault, mar_3).status() == 201
    }
    :anothers => {
      (carl_id, _) = scenes.add_person(desk, "carl", "courier")
      _ = scenes.add_trip(desk, SentTrip { ..trip, courier_id: carl_id })
    }
  }
}

test "only a trip that's under way opens a borrower's list, or puts its piece on it" {
  lapse = each(Lapse.all)
  with_shipment(s => {
    for piece in [s.a, s.b, s.c] { _ = move(s.g.desk, piece, s.g.borrower, mar_2) }
    s.add_lapsed_trip(s.a, lapse)
    paths = [s.harbor(), "{s.harbor()}?at={mar_2}"]
    for path in paths { expect s.cleo.get(path).status() == 403 }

    // C has no trip at all, and not even a `next` shows that it's there.
    _ = s.send(s.b, s.g.borrower)
    for path in paths { expect pieces_on(s.cleo.get(path)) == [s.b] }
    page = s.cleo.get("{s.harbor()}?at={mar_2}&limit=1")
    expect pieces_on(page) == [s.b] and not page.contains("next")
  })
}

test "a courier with trips to two borrowers gets each one's pieces" {
  with_shipment(s => {
    trips = [s.send(s.a, s.g.borrower), s.send(s.b, s.g.borrower), s.send(s.c, s.lake)]
    for trip in trips { expect arrive(s.cleo, trip, mar_2).status() == 201 }
    expect pieces_on(s.cleo.get(s.harbor())) == [s.a, s.b]
    expect pieces_on(s.cleo.get("/places/{s.lake}/contents")) == [s.c]
  })
}

test "a courier's piece is listed once, whichever trip it's on and whenever it came" {
  with_shipment(s => {
    _ = move(s.g.desk, s.a, s.g.borrower, day(10))
    _ = move(s.g.desk, s.a, s.g.vault, day(20))
    _ = s.send(s.a, s.g.borrower)
    expect arrive(s.cleo, s.send(s.a, s.g.borrower), mar_2).status() == 201
    _ = s.send(s.b, s.lake)
    _ = move(s.g.desk, s.b, s.g.borrower, mar_2)

    expect pieces_on(s.cleo.get(s.harbor())) == [s.a, s.b]
    expect pieces_in(s.cleo, s.g.borrower, day(10)) == [s.a]
    expect pieces_in(s.cleo, s.g.borrower, day(20)) == []
  })
}

test "a courier's query is checked, and the registrars' other routes stay closed" {
  with_shipment(s => {
    _ = s.send_all()
    blank = s.cleo.get("{s.harbor()}?at=")
    expect blank.status() == 400 and blank.text_at("field") == "at"
    unknown = s.cleo.get("{s.harbor()}?when=now")
    expect unknown.status() == 400 and unknown.text_at("code") == "unknown_name"
    expect s.cleo.call("HEAD", "{s.harbor()}?when=now", "").status() == 400
    expect s.cleo.call("GET", s.harbor(), `{"when":"now"}`).body == unknown.body

    for path in ["/places", "/moves", "/pieces/{s.a}/stays"] {
      expect s.cleo.get(path).status() == 403
    }
  })
}

test "a registrar who's on a trip still lists every piece in every place" {
  with_shipment(s => {
    (rita_id, rita) = scenes.add_person(s.g.desk, "rita", "registrar")
    _ = scenes.add_trip(s.g.desk, SentTrip { ..s.trip(s.a), courier_id: rita_id })
    for piece in [s.a, s.b] { _ = move(s.g.desk, piece, s.g.borrower, mar_2) }
    expect pieces_in(rita, s.g.borrower, mar_2) == [s.a, s.b]
    expect pieces_in(rita, s.g.vault, mar_2) == [s.c]
    expect rita.get("/places/999/contents").status() == 404
  })
}

test "a courier who lists a borrower just as a piece leaves isn't shown that it left" {
  has_another_trip = each(false, true)
  with_shipment(s => {
    expect arrive(s.cleo, s.send(s.a, s.g.borrower), mar_2).status() == 201
    if has_another_trip { _ = s.send(s.b, s.g.borrower) }
    path = "{s.harbor()}?at={mar_2}"
    before = s.cleo.get(path)
    replies = simulate(only: [], () => tasks.map_index(2, i => {
      if i == 0 { s.cleo.get(path) } else { move(s.g.desk, s.a, s.g.vault, mar_3) }
    }))

    after = s.cleo.get(path)
    expect pieces_on(before) == [s.a] and replies[1].status() == 201
    expect if has_another_trip { pieces_on(after) == [] } else { after.status() == 403 }
    expect replies[0].body == before.body or replies[0].body == after.body
  })
}
