// Who is calling, and which rows they may reach. A statement takes each table from one of these
// functions, so a handler can't use a table without a caller who may.
import error
import json { Json }
import sql { Row }
import server/db { Tx }
import server/http
import server/row_ids { Id }
import server/tables
import server/verbs
import ./request_checks
import ./trip_end
import ./trip_view { Trip }

// In order of rank, since the library knows a role by its number. An admin is a registrar who can
// also manage other registrars' accounts, and disable or enable other admins.
pub type Role = courier | registrar | admin
pub Role is Json

// A registrar or an admin.
pub type Registrar = http.Staff<Text>

pub type Places {}
Places is tables.Shared { name = "place" }

pub Places is row_ids.Table {
  Key = Int
  fn column() -> row_ids.Column { Places.whole().ids_in("id") }
}

pub fn places(_: Registrar) -> sql.Writable<Places, sql.Everyone> { Places.rows() }

pub type Pieces {}
Pieces is tables.Shared { name = "piece" }

pub Pieces is row_ids.Table {
  Key = Int
  fn column() -> row_ids.Column { Pieces.whole().ids_in("id") }
}

pub fn pieces(_: Registrar) -> sql.Writable<Pieces, sql.Everyone> { Pieces.rows() }

pub type Stays {}
Stays is tables.Shared { name = "stay" }

pub Stays is row_ids.Table {
  Key = Int
  fn column() -> row_ids.Column { Stays.whole().ids_in("id") }
}

// These can only be read. stays.stet makes every change.
pub fn stays(_: Registrar) -> sql.Rows<Stays> { Stays.rows().read_only() }

pub type MovePlaces {}
MovePlaces is tables.Shared { name = "move_place" }

// These can only be read. The database keeps them in step with the stays.
pub fn move_places(_: Registrar) -> sql.Rows<MovePlaces> { MovePlaces.rows().read_only() }

pub type Corrections {}
Corrections is tables.Shared { name = "correction" }

pub Corrections is row_ids.Table {
  Key = Int
  fn column() -> row_ids.Column { Corrections.whole().ids_in("id") }
}

pub fn corrections(_: Registrar) -> sql.Writable<Corrections, sql.Everyone> { Corrections.rows() }

pub type Trips {}
Trips is tables.Shared { name = "trip" }

pub Trips is row_ids.Table {
  Key = Int
  fn column() -> row_ids.Column { Trips.whole().ids_in("id") }
}

pub fn trips(_: Registrar) -> sql.Writable<Trips, sql.Everyone> { Trips.rows() }

// ## What a courier may reach

fn every_trip() -> sql.Rows<Trip> {
  trip_view.described(
    Trips.rows().read_only(),
    Pieces.rows().read_only(),
    Places.rows().read_only(),
  )
}

pub fn described_trips(_: Registrar) -> sql.Rows<Trip> { every_trip() }

// Returns the caller's trips that are under way or still to come.
pub fn own_trips(caller: http.SignedIn<Text>) -> sql.Rows<Trip> {
  own = every_trip().where("courier_id = {caller.id}")
  trip_end.not_over(own, Stays.rows().read_only(), Places.rows().read_only())
}

fn trips_under_way(caller: http.SignedIn<Text>) -> sql.Rows<Trip> {
  own_trips(caller).where("starts_at <= {Clock.now()}")
}

// The courier of the trip in the path, while it's under way. Anyone else gets 404.
pub check OnTrip { pub readonly trip: Trip }

pub data TripInPath { id: Int }

pub OnTrip is verbs.Caller<Text> {
  checks = ["on_trip"]

  fn admit(take by: http.SignedIn<Text>, given: TripInPath, edit tx: Tx) -> OnTrip {
    OnTrip { trip: error.found(tx.find<Trip>(trips_under_way(by), given.id)) }
  }
}

pub fn OnTrip.stays(self) -> sql.Rows<Stays> {
  Stays.rows().read_only().where("piece_id = {@trip.piece_id}")
}

// For the name of the place where their piece is.
pub fn OnTrip.places(self) -> sql.Rows<Places> { Places.rows().read_only() }

// Someone who may look into the place in the path: a registrar, or a courier with a trip there
// that's under way. Anyone else gets 403, whatever else is wrong with their request.
pub check PlaceViewer { reach: Reach }

type Reach = everything | shipment(Shipment)

// A borrower may hold other pieces too, and a courier sees only those that they're traveling with.
data Shipment { place_id: Int, piece_ids: List<Int> }

pub data PlaceInPath { id: http.Later<Int>, request: http.Request }

pub PlaceViewer is verbs.Caller<Text> {
  checks = ["registrar_or_on_trip_there"]

  fn admit(take by: http.MaybeStaff<Text>, given: PlaceInPath, edit tx: Tx) -> PlaceViewer {
    reach: Reach = if by.staff is not none {
      :everything
    } else {
      place_id = given.id.read() catch _ { fail not_allowed() }
      :shipment(find_shipment(by.caller, edit tx, place_id) else fail not_allowed())
    }

    request_checks.check_admitted(given.request)
    PlaceViewer { reach }
  }
}

fn find_shipment(courier: http.SignedIn<Text>, edit tx: Tx, place_id: Int) -> Shipment? {
  under_way = trips_under_way(courier)
  _ = try tx.one<Int>("select id from {under_way} where place_id = {place_id} limit 1")
  Shipment { place_id, piece_ids: tx.all<Int>("select piece_id from {under_way}") }
}

// In the library's words for a role that's too low.
fn not_allowed() -> error.Error { error.forbidden("this isn't allowed") }

pub fn PlaceViewer.places(self) -> sql.Rows<Places> {
  all = Places.rows().read_only()
  :shipment(own) = @reach else return all
  all.where("id = {own.place_id}")
}

pub fn PlaceViewer.pieces(self) -> sql.Rows<Pieces> {
  all = Pieces.rows().read_only()
  :shipment(own) = @reach else return all
  all.where("id = any({own.piece_ids})")
}

pub fn PlaceViewer.stays(self) -> sql.Rows<Stays> {
  all = Stays.rows().read_only()
  :shipment(own) = @reach else return all
  all.where("place_id = {own.place_id} and piece_id = any({own.piece_ids})")
}
