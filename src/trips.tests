import keys { KeyChecks }
import tasks
import server/scenarios { wait }
import ./dates { day }
import ./scenes {
  SentTrip, add_person, arrive, expect_no_access, move, place_at, try_add_trip, with_gallery,
}

with scenarios
with Keys, KeyChecks = scenes.fake_keys()

test "a courier sees their piece, and records its arrival at the borrower" {
  with_gallery(g => {
    (id, cleo) = add_person(g.desk, "cleo", "courier")
    trip = scenes.add_trip(g.desk, g.trip(id, day(5)))
    expect cleo.get("/trips").text_at("items.0.place") == "Harbor Museum"
    expect cleo.get("/trips/{trip}/location").json_at("place") == "null"

    _ = move(g.desk, g.piece, g.vault, day(1))
    _ = move(g.desk, scenes.add_piece(g.desk, "1987.12"), g.hall, day(1))
    expect cleo.get("/trips/{trip}/location").text_at("place") == "Vault"

    for (at, code) in [(day(5) - 1us, "before_trip"), (Clock.now() + 1m, "future")] {
      expect arrive(cleo, trip, at).text_at("code") == code
    }

    expect arrive(cleo, trip, day(5)).status() == 201
    expect cleo.post("/trips/{trip}/arrival", `{}`).text_at("code") == "already_there"
    expect place_at(g.desk, g.piece, day(5)) == g.borrower
    expect cleo.get("/trips/{trip}/location").text_at("place") == "Harbor Museum"
    expect g.desk.get("/moves?person=cleo").int_at("items.size") == 1
  })
}

test "an arrival is saved with its note and the courier's name, even if that's a registrar" {
  role = each("courier", "registrar")
  with_gallery(g => {
    (id, cleo) = add_person(g.desk, "cleo", role)
    trip = scenes.add_trip(g.desk, g.trip(id, day(1)))
    reply = cleo.post("/trips/{trip}/arrival", `{"note":"Crate dented"}`)
    expect reply.text_at("note") == "Crate dented" and reply.is_time_near("arrived_at", 0s)
    expect reply.text_at("moved_by") == "cleo" and reply.text_at("recorded_by") == "cleo"
    expect g.desk.get("/pieces/{g.piece}/stays").json_at("items") == "[{reply.body}]"
  })
}

test "a trip works only for its courier, from its start until it ends or is canceled" {
  with_gallery(g => {
    (id, cleo) = add_person(g.desk, "cleo", "courier")
    (_, carl) = add_person(g.desk, "carl", "courier")
    trip = scenes.add_trip(g.desk, g.trip(id, Clock.now() + 1m, Clock.now() + 2m))
    expect_no_access(cleo, trip)

    wait(90s)
    expect cleo.get("/trips/{trip}/location").status() == 200
    expect_no_access(carl, trip)
    expect carl.get("/trips").int_at("items.size") == 0

    wait(1m)
    expect_no_access(cleo, trip)
    expect cleo.get("/trips").int_at("items.size") == 0
    expect g.desk.get("/trips").int_at("items.size") == 1

    canceled = scenes.add_trip(g.desk, g.trip(id, day(1)))
    expect g.desk.delete("/trips/{canceled}").status() == 204
    expect_no_access(cleo, canceled)
  })
}

test "a saved reply to an arrival is repeated only to its courier, while they're on the trip" {
  with_gallery(g => {
    (id, cleo) = add_person(g.desk, "cleo", "courier")
    (_, carl) = add_person(g.desk, "carl", "courier")
    trip = scenes.add_trip(g.desk, g.trip(id, day(1)))
    first = arrive_once(cleo, trip)
    expect first.status() == 201 and arrive_once(cleo, trip).body == first.body
    expect arrive_once(carl, trip).status() == 404

    expect g.desk.delete("/trips/{trip}").status() == 204
    expect arrive_once(cleo, trip).text_at("code") == "already_done"
  })
}

fn arrive_once(courier: scenarios.TestClient, trip: Int) -> scenarios.Reply {
  courier.with_header("idempotency-key", "arrival 1").post("/trips/{trip}/arrival", `{}`)
}

test "a courier who is disabled loses a trip that's under way" {
  with_gallery(g => {
    (id, cleo) = add_person(g.desk, "cleo", "courier")
    trip = scenes.add_trip(g.desk, g.trip(id, day(1)))
    expect g.desk.post("/accounts/{id}/disable", "").status() == 204
    expect cleo.get("/trips").status() == 401 and cleo.get("/trips/{trip}/location").status() == 401
    expect arrive_once(cleo, trip).status() == 401
  })
}

test "a trip needs an account, a piece, a borrower and some time" {
  with_gallery(g => {
    (id, _) = add_person(g.desk, "cleo", "courier")
    good = g.trip(id, day(1), day(2))
    bad = [
      (SentTrip { ..copy good, courier_id: "nobody" }, "courier_id"),
      (SentTrip { ..copy good, piece_id: 999 }, "piece_id"),
      (SentTrip { ..copy good, place_id: g.vault }, "place_id"),
    ]
    for (trip, field) in bad { expect try_add_trip(g.desk, trip).text_at("field") == field }
    expect try_add_trip(g.desk, g.trip(id, day(1), day(1))).status() == 400
  })
}

test "when a courier and a desk move a piece at the same instant, one succeeds" {
  with_gallery(g => {
    (id, cleo) = add_person(g.desk, "cleo", "courier")
    trip = scenes.add_trip(g.desk, g.trip(id, day(1)))
    statuses = tasks.map_index(2, i => {
      if i == 0 { return move(g.desk, g.piece, g.lab, day(2)).status() }
      arrive(cleo, trip, day(2)).status()
    })

    expect statuses.sorted() == [201, 409]
  })
}
