// Who is calling, and which rows they may reach. A statement takes each table from one of these
// functions, so a handler can't use a table without a caller who may.
//
// Each part has a kind of caller that a courier can be. They're parts, and not modules, so that the
// whole tables stay private.
part access/on_trip, access/place_viewer

import error
import json { Json }
import sql { Row }
import server/db { Tx }
import server/http
import server/row_ids { Id }
import server/tables
import server/verbs
import ./request_checks
import ./trip_end
import ./trip_view { Trip }

// In order of rank, since the library knows a role by its number. An admin is a registrar who can
// also manage other registrars' accounts, and disable or enable other admins.
pub type Role = courier | registrar | admin
pub Role is Json

// A registrar or an admin.
pub type Registrar = http.Staff<Text>

pub type Places {}
Places is tables.Shared { name = "place" }

pub Places is row_ids.Table {
  Key = Int
  fn column() -> row_ids.Column { Places.whole().ids_in("id") }
}

pub fn places(_: Registrar) -> sql.Writable<Places, sql.Everyone> { Places.rows() }

pub type Pieces {}
Pieces is tables.Shared { name = "piece" }

pub Pieces is row_ids.Table {
  Key = Int
  fn column() -> row_ids.Column { Pieces.whole().ids_in("id") }
}

pub fn pieces(_: Registrar) -> sql.Writable<Pieces, sql.Everyone> { Pieces.rows() }

pub type Stays {}
Stays is tables.Shared { name = "stay" }

pub Stays is row_ids.Table {
  Key = Int
  fn column() -> row_ids.Column { Stays.whole().ids_in("id") }
}

// These can only be read. stays.stet makes every change.
pub fn stays(_: Registrar) -> sql.Rows<Stays> { Stays.rows().read_only() }

pub type MovePlaces {}
MovePlaces is tables.Shared { name = "move_place" }

// These can only be read. The database keeps them in step with the stays.
pub fn move_places(_: Registrar) -> sql.Rows<MovePlaces> { MovePlaces.rows().read_only() }

pub type Corrections {}
Corrections is tables.Shared { name = "correction" }

pub Corrections is row_ids.Table {
  Key = Int
  fn column() -> row_ids.Column { Corrections.whole().ids_in("id") }
}

pub fn corrections(_: Registrar) -> sql.Writable<Corrections, sql.Everyone> { Corrections.rows() }

pub type Trips {}
Trips is tables.Shared { name = "trip" }

pub Trips is row_ids.Table {
  Key = Int
  fn column() -> row_ids.Column { Trips.whole().ids_in("id") }
}

pub fn trips(_: Registrar) -> sql.Writable<Trips, sql.Everyone> { Trips.rows() }

fn every_trip() -> sql.Rows<Trip> {
  trip_view.described(
    Trips.rows().read_only(),
    Pieces.rows().read_only(),
    Places.rows().read_only(),
  )
}

pub fn described_trips(_: Registrar) -> sql.Rows<Trip> { every_trip() }

// Returns the caller's trips that are under way or still to come.
pub fn own_trips(caller: http.SignedIn<Text>) -> sql.Rows<Trip> {
  own = every_trip().where("courier_id = {caller.id}")
  trip_end.not_over(own, Stays.rows().read_only(), Places.rows().read_only())
}

fn trips_under_way(caller: http.SignedIn<Text>) -> sql.Rows<Trip> {
  own_trips(caller).where("starts_at <= {Clock.now()}")
}
