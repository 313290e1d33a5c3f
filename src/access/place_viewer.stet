part of access

// Someone who may look into the place in the path: a registrar, or a courier with a trip there
// that's under way. Anyone else gets 403, whatever else is wrong with their request.
pub check PlaceViewer { reach: Reach }

type Reach = everything | shipment(Shipment)

// A borrower may hold other pieces too, and a courier sees only those that they're traveling with.
data Shipment { place_id: Int, piece_ids: List<Int> }

pub data PlaceInPath { id: http.Later<Int>, request: http.Request }

pub PlaceViewer is verbs.Caller<Text> {
  checks = ["registrar_or_on_trip_there"]

  fn admit(take by: http.MaybeStaff<Text>, given: PlaceInPath, edit tx: Tx) -> PlaceViewer {
    reach: Reach = if by.staff is not none {
      :everything
    } else {
      place_id = given.id.read() catch _ { fail not_allowed() }
      :shipment(find_shipment(by.caller, edit tx, place_id) else fail not_allowed())
    }

    request_checks.check_admitted(given.request)
    PlaceViewer { reach }
  }
}

fn find_shipment(courier: http.SignedIn<Text>, edit tx: Tx, place_id: Int) -> Shipment? {
  under_way = trips_under_way(courier)
  _ = try tx.one<Int>("select id from {under_way} where place_id = {place_id} limit 1")
  Shipment { place_id, piece_ids: tx.all<Int>("select piece_id from {under_way}") }
}

// In the library's words for a role that's too low.
fn not_allowed() -> error.Error { error.forbidden("this isn't allowed") }

pub fn PlaceViewer.places(self) -> sql.Rows<Places> {
  all = Places.rows().read_only()
  :shipment(own) = @reach else return all
  all.where("id = {own.place_id}")
}

pub fn PlaceViewer.pieces(self) -> sql.Rows<Pieces> {
  all = Pieces.rows().read_only()
  :shipment(own) = @reach else return all
  all.where("id = any({own.piece_ids})")
}

pub fn PlaceViewer.stays(self) -> sql.Rows<Stays> {
  all = Stays.rows().read_only()
  :shipment(own) = @reach else return all
  all.where("place_id = {own.place_id} and piece_id = any({own.piece_ids})")
}
