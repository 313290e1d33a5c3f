// Tests of the whole service: who can use each route, and what a failure leaves behind.
import json
import keys { KeyChecks }
import server/access_test { Customer }
import server/request_search
import server/scenarios { TestClient, anonymous }
import server/test_db
import server/two_worlds
import ./dates { day }
import ./paperwork { SentForm, SentStay, addition, ending, reopening, send_form, try_correct }
import ./scenes { Gallery, SentTrip, arrive, move, with_gallery, with_server }

with scenarios
with Keys, KeyChecks = scenes.fake_keys()

// ## Access

// The access test keeps customers apart, and here each is a courier who travels with one piece.
fn set_up_courier(name: Str) -> Customer {
  desk = scenes.log_in("admin")
  (id, joined) = scenes.add_person(desk, name, "courier")
  password = scenes.password_of(name)
  renewal = json.object().put("old_password", password).put("new_password", password).finish()
  courier = scenarios.as_user(name).with_login(joined.post("/password", renewal))
  room = scenes.add_place(desk, "Room of {name}")
  borrower = scenes.add_place(desk, "Museum of {name}", "loan")
  piece = scenes.add_piece(desk, "Piece of {name}")

  // The test copies these requests, so between them they have every field.
  stay = move(desk, piece, room, day(1)).int_at("id")
  mistaken = move(desk, piece, borrower, day(2)).int_at("id")
  (reason, moved_by, note) = ("Form of {name}", "Porter of {name}", "Note of {name}")
  amended = [SentStay { ..reopening(stay), moved_by, note }]
  added = [
    SentStay { ..addition(room, day(-4), day(-3)), moved_by, note },
    addition(borrower, day(-3), day(-2)),
  ]
  expect try_correct(desk, piece, amended, added, [mistaken], reason).status() == 201
  _ = try_correct(desk, piece, amend: [SentStay { id: stay, note }], reason: reason)

  paper = SentForm {
    reason,
    accession_numbers: ["Piece of {name}"],
    place_id: room,
    at: day(-8),
    until: day(-7),
    from_place_id: borrower,
    moved_by,
    note,
  }

  expect send_form(desk, paper).status() == 201

  trip = SentTrip {
    courier_id: id,
    piece_id: piece,
    place_id: borrower,
    starts_at: day(1),
    ends_at: Clock.now() + 240h,
  }

  trips = List.filled_by(2, _ => scenes.add_trip(desk, trip))
  _ = courier.get("/trips?after={courier.get("/trips?limit=1").text_at("next")}")
  arrival = json.object().put("at", Clock.now()).put("note", "Crate dented").finish()
  arrived = courier.post("/trips/{trips[0]}/arrival", arrival).int_at("id")

  // The borrower also holds a piece that no courier is traveling with.
  _ = move(desk, scenes.add_piece(desk, "Earlier loan of {name}"), borrower, day(-9))
  expect scenes.pieces_in(courier, borrower, day(-3)) == [piece]
  contents = "/places/{borrower}/contents?at={day(-3)}&limit=1"
  _ = courier.get("{contents}&after={desk.get(contents).text_at("next")}")

  // Correcting the arrival's place lets it be sent again. A move back would end the trips.
  misplaced = SentStay { id: arrived, place_id: room }
  expect try_correct(desk, piece, amend: [misplaced], reason: reason).status() == 201

  Customer {
    people: [courier],
    staff: [desk],
    staff_only: [
      "/accounts/*", "/pieces/*", "/places", "/moves", "/forms", "POST /trips",
      "DELETE /trips/:id",
    ],
    never_changes: [
      ([courier], "select * from stay where left_at < '2021-01-01' order by id"),
      ([courier], "select * from correction order by id"),
      ([courier], "select * from trip order by id"),
    ],
    never_sees: [
      ([courier], "select note from stay where note like 'Note of %'"),
      ([courier], "select moved_by from stay where moved_by like 'Porter of %'"),
      ([courier], "select reason from correction"),
      ([courier], "select accession_number from piece where accession_number like 'Earlier %'"),
    ],
  }
}

// This finds each route by itself, including any that's added later.
test "a courier can't use a registrar's routes, or reach another courier's piece" {
  set_time_limit(5m)
  exceptions: List<access_test.Exception> = [:shared_input("POST /join", "code")]
  access_test.run(with_server, set_up_courier, exceptions, read_rows: test_db.rows)
}

test "a stranger can read nothing but the health check" {
  with_gallery(_ => {
    reads = [
      "accounts", "places", "places/1/contents", "pieces", "pieces/1", "pieces/1/location",
      "pieces/1/stays", "pieces/1/corrections", "moves", "trips", "trips/1/location",
    ]
    for path in reads { expect anonymous().get("/{path}").status() == 401 }
    expect anonymous().get("/healthz").status() == 200
  })
}

// ## What a courier can't find out

// Cleo is traveling with the gallery's piece. She traveled with `other` once, and will tomorrow.
fn set_up_trips(g: Gallery, other: Int) -> TestClient {
  (id, cleo) = scenes.add_person(g.desk, "cleo", "courier")
  now = Clock.now()
  _ = scenes.add_trip(g.desk, g.trip(id, day(1), now + 12h))
  _ = scenes.add_trip(g.desk, SentTrip { ..g.trip(id, day(1), day(9)), piece_id: other })
  _ = scenes.add_trip(g.desk, SentTrip { ..g.trip(id, now + 24h, now + 48h), piece_id: other })
  cleo
}

// Both worlds have a move, since the ids of stays are counted across all pieces.
test "a courier can't tell where a piece is unless they're traveling with it now" {
  set_time_limit(5m)
  two_worlds.run(with_server, worlds => {
    g = scenes.new_gallery()
    other = scenes.add_piece(g.desk, "1987.12")
    cleo = set_up_trips(g, other)
    _ = worlds.secretly_either(
      owner: g.desk,
      outsiders: [cleo, anonymous()],
      () => move(g.desk, other, g.vault, day(2)),
      () => move(g.desk, other, g.borrower, day(3)),
    )

    for query in ["", "at={day(4)}", "limit=1"] {
      expect cleo.get("/places/{g.borrower}/contents?{query}").status() == 200
    }

    for trip in 1..=3 {
      _ = cleo.get("/trips/{trip}/location")
      _ = arrive(cleo, trip, day(2))
    }
  })
}

test "a courier can't tell where their piece was before, or what was noted about it" {
  set_time_limit(5m)
  two_worlds.run(with_server, worlds => {
    g = scenes.new_gallery()
    cleo = set_up_trips(g, scenes.add_piece(g.desk, "1987.12"))
    _ = move(g.desk, g.piece, g.vault, day(2))
    _ = move(g.desk, g.piece, g.hall, day(5))
    secrets = [
      SentStay { ..ending(1, day(3)), place_id: g.lab },
      SentStay { id: 2, moved_by: "Bo Lind", note: "Torn" },
    ]
    _ = worlds.secretly(
      owner: g.desk,
      outsiders: [cleo, anonymous()],
      () => try_correct(g.desk, g.piece, amend: secrets),
    )

    for n in 1..=6 { _ = arrive(cleo, 1, day(n)) }
  })
}

// ## Failures

fn set_up_registrar(name: Str) -> Customer {
  customer = set_up_courier(name)
  Customer { people: customer.staff + customer.people }
}

// Each search takes about half a minute, which is too long to try all 128 seeds.
type SearchSeed = u8 where it < 16

test "no request gets a 500" (seed: SearchSeed) {
  set_time_limit(5m)
  request_search.run(with_server, seed, set_up_registrar)
}

test "a move ends one stay and begins the next, or does neither, whatever fails" {
  set_time_limit(5m)
  with_gallery(g => {
    _ = move(g.desk, g.piece, g.vault, day(1))
    reply = simulate(() => move(g.desk, g.piece, g.lab, day(3)))

    stored = test_db.rows("select place_id, left_at is null from stay order by arrived_at")
    is_saved = stored == [["{g.vault}", "f"], ["{g.lab}", "t"]]
    expect is_saved or stored == [["{g.vault}", "t"]] and reply.end is not :status(201)
  })
}

test "a correction and its record are saved together or not at all, whatever fails" {
  set_time_limit(5m)
  with_gallery(g => {
    _ = move(g.desk, g.piece, g.vault, day(1))
    (amended, added) = ([ending(1, day(3))], [addition(g.lab, day(3))])
    reply = simulate(() => try_correct(g.desk, g.piece, amended, added))

    is_saved = test_db.rows("select id from correction").size == 1
    expect is_saved or reply.end is not :status(201)
    stored = test_db.rows("select place_id, left_at is null from stay order by arrived_at")
    expect stored
      == if is_saved { [["{g.vault}", "f"], ["{g.lab}", "t"]] } else { [["{g.vault}", "t"]] }
  })
}
