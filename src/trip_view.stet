// A trip as replies show it, with the names of its piece and its borrower, which a courier can't
// look up.
import json { Json }
import sql { Row }
import server/row_ids { Id }
import ./access { Pieces, Places, Trips }

pub data Trip is Json, Row {
  id: Id<Trips>,
  courier_id: Text,
  piece_id: Int,
  accession_number: Text,
  title: Text,
  place_id: Int,
  place: Text,
  starts_at: Moment,
  ends_at: Moment,
}

pub fn described(
  trips: sql.Rows<Trips>,
  pieces: sql.Rows<Pieces>,
  places: sql.Rows<Places>,
) -> sql.Rows<Trip> {
  """
    select trip.id, courier_id, piece_id, accession_number, title, place_id, place.name as place,
      starts_at, ends_at
    from {trips} trip
    join {pieces} piece on piece.id = trip.piece_id
    join {places} place on place.id = trip.place_id
    """
}
