// Where a piece was at an instant, and what was in a place.
import error
import json { Json }
import sql { Row }
import server/db { Page, Tx }
import server/http
import server/verbs { Verbs }
import ./access { Registrar, Stays }
import ./fields { Instant, Paging }
import ./pieces
import ./places { Place }
import ./stays { StayView }

pub fn add_routes(edit router: http.Router<Text>) {
  router.query("GET /pieces/:id/location", locate)
  router.query("GET /pieces/:id/stays", list_stays)
  router.query("GET /places/:id/contents", list_contents)
}

// `at` is now if it's left out. A blank one is refused, so that it isn't mistaken for now.
data When { at: Instant? = none }
When is http.Query { null_is_none = false }

fn When.instant(self) -> Moment { @at else Clock.now() }

// Every question about an instant uses this one condition, so their answers agree.
pub fn containing(rows: sql.Rows<Stays>, instant: Moment) -> sql.Rows<Stays> {
  rows.where("arrived_at <= {instant} and (left_at is null or left_at > {instant})")
}

// `place` and `stay` are null if no place is known for that instant.
data Location { at: Moment, place: Place?, stay: StayView? }
Location is Json { writes_null = true }

fn locate(registrar: Registrar, edit tx: Tx, id: Int, when: When) -> Location {
  _ = pieces.find(registrar, edit tx, id)
  at = when.instant()
  rows = containing(access.stays(registrar), at)
  stay = tx.one<StayView>("select * from {rows} where piece_id = {id}")
    else return Location { at, place: none, stay: none }
  Location { at, place: tx.find<Place>(access.places(registrar), stay.place_id), stay }
}

fn list_stays(registrar: Registrar, edit tx: Tx, id: Int, paging: Paging) -> Page<StayView> {
  _ = pieces.find(registrar, edit tx, id)
  rows = access.stays(registrar).where("piece_id = {id}")
  tx.page<StayView>(rows, "arrived_at, id", paging.page())
}

data PieceInPlace is Row {
  piece_id: Int,
  accession_number: Text,
  title: Text,
  stay_id: Int,
  arrived_at: Moment,
  left_at: Moment?,
}

PieceInPlace is Json { writes_null = true }

fn list_contents(
  registrar: Registrar,
  edit tx: Tx,
  id: Int,
  when: When,
  paging: Paging,
) -> Page<PieceInPlace> {
  _ = error.found(tx.find<Place>(access.places(registrar), id))
  rows: sql.Rows<PieceInPlace> = """
    select piece_id, accession_number, title, stay.id as stay_id, arrived_at, left_at
    from {containing(access.stays(registrar), when.instant())} stay
    join {access.pieces(registrar)} piece on piece.id = stay.piece_id
    where place_id = {id}
    """
  tx.page<PieceInPlace>(rows, "piece_id", paging.page())
}
