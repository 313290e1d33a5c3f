import keys { KeyChecks }
import tasks
import server/scenarios { wait }
import ./dates { day, feb_1, mar_1, mar_2, mar_3, mar_15, mar_30, apr_1, apr_2, apr_3 }
import ./paperwork { SentStay, addition, ending, form, reopening, send_form, try_correct }
import ./scenes {
  Gallery, SentTrip, add_person, arrive, expect_no_access, move, place_at, try_add_trip,
  with_gallery,
}

with scenarios
with Keys, KeyChecks = scenes.fake_keys()

// Cleo's trip is trip 1, to Harbor Museum from March 1. The piece is in the vault from January 1,
// which is stay 1. The scene is also given another borrower, Lake Museum.
fn with_trip(scene: fn(Gallery, scenarios.TestClient, Int)) {
  with_gallery(g => {
    (id, cleo) = add_person(g.desk, "cleo", "courier")
    _ = move(g.desk, g.piece, g.vault, day(1))
    expect scenes.add_trip(g.desk, g.trip(id, mar_1)) == 1
    scene(g, cleo, scenes.add_place(g.desk, "Lake Museum", "loan"))
  })
}

// ## Leaving the borrower, or coming home from any, ends a trip

test "a piece's return ends its trip" {
  with_trip((g, cleo, _) => {
    expect arrive(cleo, 1, mar_2).status() == 201
    expect move(g.desk, g.piece, g.vault, apr_1).status() == 201
    expect cleo.get("/trips/1/location").status() == 404
    expect arrive(cleo, 1, apr_2).status() == 404
    expect cleo.get("/trips").int_at("items.size") == 0
    expect scenes.listed(g.desk.get("/trips"), "id") == [1]
    expect place_at(g.desk, g.piece, apr_3) == g.vault
  })
}

test "a form that takes a piece from its borrower ends the trip" {
  with_trip((g, cleo, _) => {
    _ = move(g.desk, g.piece, g.borrower, mar_2)
    sent = form("1921.4", g.vault, apr_1)
    expect send_form(cleo, sent).status() == 403 and cleo.get("/trips/1/location").status() == 200
    expect send_form(g.desk, sent).status() == 201
    expect_no_access(cleo, 1)
  })
}

test "home is any place but a borrower, and a later loan doesn't bring the trip back" {
  home = each(0..3)
  with_trip((g, cleo, lake) => {
    _ = move(g.desk, g.piece, lake, mar_2)
    _ = move(g.desk, g.piece, scenes.add_place(g.desk, "Hill Museum", "loan"), mar_3)
    expect cleo.get("/trips/1/location").text_at("place") == "Hill Museum"

    homes = [g.hall, g.vault, g.lab]
    for (place, at) in [(homes[home], apr_1), (lake, apr_2), (g.borrower, apr_3)] {
      expect move(g.desk, g.piece, place, at).status() == 201
      expect_no_access(cleo, 1)
    }
  })
}

test "a courier can bring a piece on from another borrower" {
  with_trip((g, cleo, lake) => {
    _ = move(g.desk, g.piece, lake, feb_1)
    expect try_correct(g.desk, g.piece, amend: [ending(2, mar_2)]).status() == 201
    expect cleo.get("/trips/1/location").body == `{"place":null,"since":null}`
    expect arrive(cleo, 1, mar_3).status() == 201
    expect cleo.get("/trips/1/location").text_at("place") == "Harbor Museum"
  })
}

type Whereabouts = unknown | home | borrower | other_borrower

// `days` has each day of the trip so far. It's over if the piece has left the trip's borrower, or
// has been home on any day after one at a borrower, whatever came between.
fn is_over_after(days: [Whereabouts]) -> Bool {
  for at in 1..days.size {
    if days[at - 1] is :borrower and days[at] is not :borrower { return true }
    if days[at] is :home and days[..at].any(was => was is :borrower | :other_borrower) {
      return true
    }
  }

  false
}

// Each history is a piece's, and has a stay for each of days 1 to 4 on which its place is known.
test "in every history, a trip lasts exactly until the piece leaves its borrower or comes home" {
  set_time_limit(5m)
  first_two = [each(Whereabouts.all), each(Whereabouts.all)]
  with_gallery(g => {
    (id, cleo) = add_person(g.desk, "cleo", "courier")
    place_ids = [0, g.vault, g.borrower, scenes.add_place(g.desk, "Hill Museum", "loan")]
    var under_way = List<Int>(), listed_on = List.filled(4, List<Int>())
    for n in 0..16 {
      days = [first_two[0], first_two[1], Whereabouts.all[n / 4], Whereabouts.all[n % 4]]
      piece = scenes.add_piece(g.desk, "2001.{n}")
      trip = scenes.add_trip(g.desk, SentTrip { ..g.trip(id, day(2)), piece_id: piece })
      for at, where_it_was in days {
        if where_it_was is :unknown { continue }
        left_at: Moment? = if at == 3 { none } else { day(at + 2) }
        stay = SentStay {
          ..addition(place_ids[Int(where_it_was)], day(at + 1)),
          left_at: some(left_at),
        }

        expect try_correct(g.desk, piece, add: [stay]).status() == 201
      }

      // Leaving as day 2 begins isn't later than the trip's start.
      if is_over_after(days[1..]) {
        expect_no_access(cleo, trip)
      } else {
        under_way.push(trip)
        for at, where_it_was in days {
          if where_it_was is :borrower { listed_on[at].push(piece) }
        }

        expect cleo.get("/trips/{trip}/location").status() == 200
        expect arrive(cleo, trip, day(9)).status() == if days[3] is :borrower { 409 } else { 201 }
      }
    }

    expect scenes.listed(cleo.get("/trips"), "id") == under_way
    expect g.desk.get("/trips").int_at("items.size") == 16
    for at, pieces in listed_on {
      reply = cleo.get("/places/{g.borrower}/contents?at={day(at + 1)}")
      expect scenes.listed(reply, "piece_id") == pieces
    }
  })
}

// ## Only what's later than its start ends it

test "leaving the borrower ends a trip only if it's later than the trip's start" {
  is_later = each(false, true)
  with_gallery(g => {
    (id, cleo) = add_person(g.desk, "cleo", "courier")
    _ = move(g.desk, g.piece, g.borrower, day(1))
    _ = move(g.desk, g.piece, g.vault, if is_later { day(11) + 1us } else { day(11) })
    trip = scenes.add_trip(g.desk, g.trip(id, day(11)))
    if is_later { return expect_no_access(cleo, trip) }

    expect cleo.get("/trips/{trip}/location").text_at("place") == "Vault"
    expect arrive(cleo, trip, day(12)).status() == 201
  })
}

test "coming home ends a trip only if the piece left the borrower later than the trip's start" {
  is_later = each(false, true)
  with_trip((g, cleo, lake) => {
    _ = move(g.desk, g.piece, lake, feb_1)
    _ = move(g.desk, g.piece, g.vault, if is_later { mar_1 + 1us } else { mar_1 })
    if is_later { return expect_no_access(cleo, 1) }

    expect cleo.get("/trips/1/location").text_at("place") == "Vault"
    _ = move(g.desk, g.piece, g.hall, mar_2)
    expect cleo.get("/trips/1/location").text_at("place") == "East Hall"
  })
}

test "a day away from the borrower ends a trip, and only one that starts later gives the piece back" {
  with_gallery(g => {
    (id, cleo) = add_person(g.desk, "cleo", "courier")
    _ = move(g.desk, g.piece, g.vault, day(1))
    first = scenes.add_trip(g.desk, g.trip(id, mar_1))
    expect arrive(cleo, first, mar_2).status() == 201
    expect send_form(g.desk, form("1921.4", g.lab, apr_1, apr_2)).status() == 201
    expect_no_access(cleo, first)
    expect cleo.get("/places/{g.borrower}/contents").status() == 403

    second = try_add_trip(g.desk, g.trip(id, mar_15))
    expect second.status() == 201
    expect_no_access(cleo, second.int_at("id"))

    third = scenes.add_trip(g.desk, g.trip(id, apr_2))
    seen = cleo.get("/trips/{third}/location")
    expect seen.text_at("place") == "Harbor Museum" and seen.text_at("since") == "{apr_2}"
    expect scenes.listed(cleo.get("/trips"), "id") == [third]
  })
}

// ## Its end goes by the history as it stands

test "correcting a mistaken return reopens the trip, and leaving for no known place ends it" {
  with_trip((g, cleo, _) => {
    expect arrive(cleo, 1, mar_2).status() == 201
    _ = move(g.desk, g.piece, g.vault, apr_1)
    expect try_correct(g.desk, g.piece, amend: [reopening(2)], remove: [3]).status() == 201
    expect scenes.listed(cleo.get("/trips"), "id") == [1]
    seen = cleo.get("/trips/1/location")
    expect seen.text_at("place") == "Harbor Museum" and seen.text_at("since") == "{mar_2}"

    expect try_correct(g.desk, g.piece, amend: [ending(2, mar_30)]).status() == 201
    expect_no_access(cleo, 1)
  })
}

test "coming home from another borrower ends a trip, and undoing that reopens it" {
  with_trip((g, cleo, lake) => {
    _ = move(g.desk, g.piece, lake, mar_2)
    expect cleo.get("/trips/1/location").text_at("place") == "Lake Museum"

    _ = move(g.desk, g.piece, g.hall, apr_1)
    expect cleo.get("/trips/1/location").status() == 404
    expect arrive(cleo, 1, apr_2).status() == 404
    expect cleo.get("/places/{g.borrower}/contents").status() == 403
    expect cleo.get("/trips").int_at("items.size") == 0
    expect scenes.listed(g.desk.get("/trips"), "id") == [1]
    expect place_at(g.desk, g.piece, apr_3) == g.hall

    expect try_correct(g.desk, g.piece, amend: [reopening(2)], remove: [3]).status() == 201
    expect cleo.get("/trips/1/location").text_at("place") == "Lake Museum"
  })
}

test "correcting a finished loan to another borrower doesn't reopen its trip" {
  with_trip((g, cleo, lake) => {
    expect arrive(cleo, 1, mar_2).status() == 201
    _ = move(g.desk, g.piece, g.vault, apr_1)
    expect_no_access(cleo, 1)

    expect try_correct(g.desk, g.piece, amend: [SentStay { id: 2, place_id: lake }]).status() == 201
    expect_no_access(cleo, 1)

    expect try_correct(g.desk, g.piece, amend: [ending(2, mar_30)]).status() == 201
    expect_no_access(cleo, 1)
  })
}

// ## A courier who calls just as it ends gains nothing

test "a courier who calls just as the piece leaves can't move it, or see where it went" {
  is_by_correction = each(false, true)
  with_trip((g, cleo, _) => {
    expect arrive(cleo, 1, mar_2).status() == 201
    replies = simulate(only: [], () => tasks.map_index(3, i => match i {
      0 => arrive(cleo, 1, apr_2)
      1 => cleo.get("/trips/1/location")
      _ if is_by_correction => try_correct(g.desk, g.piece, amend: [ending(2, apr_1)])
      else => move(g.desk, g.piece, g.vault, apr_1)
    }))

    expect replies[0].status() == 404 or replies[0].contains("already_there")
    expect replies[1].status() == 404 or replies[1].contains("Harbor Museum")
    expect replies[2].status() == 201
    expect place_at(g.desk, g.piece, apr_3) == if is_by_correction { none } else { g.vault }
  })
}

test "an arrival that's sent with the form for the piece's return can't take it back" {
  set_time_limit(5m)
  with_trip((g, cleo, _) => {
    _ = move(g.desk, g.piece, g.borrower, mar_2)
    statuses = simulate(only: [], () => tasks.map_index(2, i => {
      if i == 0 {
        return send_form(g.desk, form("1921.4", g.vault, apr_1)).status()
      }

      arrive(cleo, 1, apr_2).status()
    }))

    expect statuses == [201, 404] or statuses == [201, 409]
    expect g.stays_of(g.piece)
      == [(g.vault, day(1), mar_2), (g.borrower, mar_2, apr_1), (g.vault, apr_1, none)]
  })
}

test "a courier who calls just as the piece comes home can't take it away, or see its room" {
  set_time_limit(5m)
  way = each("move", "correction", "form")
  with_trip((g, cleo, lake) => {
    _ = move(g.desk, g.piece, lake, mar_2)
    expect try_correct(g.desk, g.piece, amend: [ending(2, mar_30)]).status() == 201
    replies = simulate(only: [], () => tasks.map_index(3, i => match i {
      0 => arrive(cleo, 1, apr_2)
      1 => cleo.get("/trips/1/location")
      _ if way == "correction" => try_correct(g.desk, g.piece, add: [addition(g.hall, apr_1)])
      _ if way == "form" => send_form(g.desk, form("1921.4", g.hall, apr_1, apr_3))
      else => move(g.desk, g.piece, g.hall, apr_1)
    }))

    // If the arrival is first, the piece hadn't come home, and the desk is refused.
    outcome = (replies[0].status(), replies[2].status(), place_at(g.desk, g.piece, apr_2))
    expect outcome == (404, 201, some(g.hall)) or outcome == (201, 409, some(g.borrower))
    expect not replies[1].contains("East Hall")
  })
}

test "a courier can't keep a trip open by sending a body slowly" {
  with_trip((g, cleo, lake) => {
    _ = move(g.desk, g.piece, lake, mar_2)
    slow = cleo.with_slow_body(10s)
    statuses = tasks.map_index(4, i => match i {
      0 => arrive(slow, 1, apr_2).status()
      1 => slow.call("GET", "/trips/1/location", `{ }`).status()
      2 => slow.call("GET", "/places/{g.borrower}/contents", `{ }`).status()
      else => {
        wait(2s)
        move(g.desk, g.piece, g.hall, apr_1).status()
      }
    })

    expect statuses == [404, 404, 403, 201]
  })
}
