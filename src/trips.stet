// A trip sends a courier with one piece to one borrower, for a span of time. It's all that lets a
// courier reach a piece.
import error
import json { Json }
import sql { Row }
import server/db { Page, Tx }
import server/http { Created, MaybeStaff }
import server/row
import server/verbs { Verbs }
import ./access { OnTrip, Registrar }
import ./accounts
import ./fields { Instant, Note, Paging, Storable }
import ./history { Stay }
import ./pieces { Piece }
import ./places { Place }
import ./stays { StayView }
import ./trip_view { Trip }
import ./whereabouts

pub fn add_routes(edit router: http.Router<Text>) {
  router.change("POST /trips", add_trip)
  router.read("GET /trips", list_trips)
  router.change("DELETE /trips/:id", cancel_trip)
  router.query("GET /trips/:id/location", locate)
  router.change("POST /trips/:id/arrival", record_arrival)
}

// Any account can be the courier, since registrars travel with loans too.
data NewTrip is Json {
  courier_id: Storable,
  piece_id: Int,
  place_id: Int,
  starts_at: Instant,
  ends_at: Instant,
}

fn add_trip(registrar: Registrar, edit tx: Tx, new: NewTrip) -> Created<Trip> {
  error.check(new.starts_at < new.ends_at, "a trip has to end after it starts")
  _ = error.check_field(
    "courier_id",
    accounts.find_name(edit tx, new.courier_id),
    "isn't an account",
  )
  _ = error.check_field(
    "piece_id",
    tx.find<Piece>(access.pieces(registrar), new.piece_id),
    "isn't a piece",
  )
  borrowers = places.borrowers_among(access.places(registrar).read_only())
  _ = error.check_field("place_id", tx.find<Place>(borrowers, new.place_id), "isn't a borrower")

  id = row.required(tx.execute_one<Int>("""
    insert into {access.trips(registrar)} (courier_id, piece_id, place_id, starts_at, ends_at)
    values ({new.courier_id}, {new.piece_id}, {new.place_id}, {new.starts_at}, {new.ends_at})
    returning id
    """))
  Created(row.required(tx.find<Trip>(access.described_trips(registrar), id)))
}

fn list_trips(user: MaybeStaff<Text>, paging: Paging) -> Page<Trip> {
  rows = if user.staff is some(registrar) {
    access.described_trips(registrar)
  } else {
    access.own_trips(user.caller)
  }

  db.page<Trip>(rows, "id", paging.page())
}

fn cancel_trip(registrar: Registrar, edit tx: Tx, id: Int) {
  tx.must_change("delete from {access.trips(registrar)} where id = {id}")
}

// A courier is told only where the piece is now. Both fields are null if that isn't known.
data Sighting is Row { place: Text?, since: Moment? }
Sighting is Json { writes_null = true }

fn locate(courier: OnTrip, edit tx: Tx) -> Sighting {
  sighting = tx.one<Sighting>("""
    select place.name as place, stay.arrived_at as since
    from {whereabouts.containing(courier.stays(), Clock.now())} stay
    join {courier.places()} place on place.id = stay.place_id
    """)
  sighting else Sighting { place: none, since: none }
}

// `at` is now if it's left out.
data Arrival is Json { at: Instant? = none, note: Note = "" }

fn record_arrival(courier: OnTrip, edit tx: Tx, arrival: Arrival) -> Created<StayView> {
  claim if succeeds { stays.record_move returned _ }

  // A courier can move only their trip's piece, to its borrower, and not before it began.
  claim before stays.record_move(_, piece_id, next) {
    piece_id == courier.trip.piece_id
      and next.place_id == courier.trip.place_id
      and next.arrived_at >= courier.trip.starts_at
  }

  // It records the time and the note that were sent, signed with the courier's name.
  claim before stays.record_move(_, _, next) {
    next.arrived_at == (arrival.at else next.arrived_at)
      and next.note == arrival.note
      and next.moved_by == next.recorded_by
      and (last accounts.name_of(_, courier.trip.courier_id) returned name
        and next.recorded_by == name)
  }

  arrived_at = arrival.at else Clock.now()
  fields.check_has_happened("at", arrived_at)
  if arrived_at < courier.trip.starts_at {
    fail error.with_field(
      error.bad_request("that time is before the trip", code: "before_trip"),
      "at",
    )
  }

  name = accounts.name_of(edit tx, courier.trip.courier_id)
  next = Stay {
    place_id: courier.trip.place_id,
    arrived_at,
    left_at: none,
    moved_by: name,
    recorded_by: name,
    note: arrival.note,
  }

  Created(stays.record_move(edit tx, courier.trip.piece_id, next))
}
