// Where a piece was at an instant, and what was in a place.
import error
import filters { Filter }
import json { Json }
import sql { Row }
import server/db { Page, Tx }
import server/db_query { column }
import server/http
import server/verbs { Verbs }
import ./access { PlaceViewer, Registrar, Stays }
import ./fields { Instant, Paging }
import ./history { Stay }
import ./pieces
import ./places { Place }
import ./stays { StayView }
import ./time_filter

pub fn add_routes(edit router: http.Router<Text>) {
  router.query("GET /pieces/:id/location", locate)
  router.query("GET /pieces/:id/stays", list_stays)
  router.query("GET /places/:id/contents", list_contents)
}

// `at` is now if it's left out. A blank one is refused, so that it isn't mistaken for now.
data When { at: Instant? = none }
When is http.Query { null_is_none = false }

fn When.instant(self) -> Moment { @at else Clock.now() }

// Every question about an instant goes through here, so their answers agree.
pub fn containing(rows: sql.Rows<Stays>, instant: Moment) -> sql.Rows<StayView> {
  claim if succeeds { db_query.build returned _ }
  claim before db_query.build(_, filter, _, _, _) { finds_stays_at(filter, instant) }

  query = db_query.build("stay", filter_for(instant), [], _ => stays_table(rows))
  query.rows<StayView>()
}

// The condition is a Filter and not SQL, since a proof can't read SQL.
fn filter_for(instant: Moment) -> Filter {
  claim finds_stays_at(result, instant)

  has_arrived = time_filter.compare("arrived_at", :at_most, instant)
  is_open = Filter.is_null(:field(filters.Name { text: "left_at" }))
  leaves_later = time_filter.compare("left_at", :greater, instant)
  :all_of([has_arrived, :any_of([is_open, leaves_later])])
}

// A stay passes the filter exactly when it contains the instant, in the sense of history's claims.
spec fn finds_stays_at(filter: Filter, instant: Moment) -> Bool {
  every stay: Stay {
    filters.meaning(filter, name => column_of(stay, name), (_, _) => none)
      == some(history.contains(stay, instant))
  }
}

// What `stays_table` has in each column of times.
spec fn column_of(stay: Stay, name: filters.Name) -> filters.Value? {
  if name.levels_up > 0 { return none }
  match name.text {
    "arrived_at" => :time(stay.arrived_at)
    "arrived_at_micros" => :int(stay.arrived_at.micros())
    "left_at" => if stay.left_at is some(left) { :time(left) } else { :null }
    "left_at_micros" => if stay.left_at is some(left) { :int(left.micros()) } else { :null }
    else => none
  }
}

data TimedStay is Row { stay: StayView, arrived_at_micros: Int, left_at_micros: Int? }

fn stays_table(rows: sql.Rows<Stays>) -> db_query.Table {
  timed: sql.Rows<TimedStay> = """
    select id, piece_id, place_id, arrived_at, left_at, moved_by, recorded_by, note,
      {time_filter.arrived_at_micros} as arrived_at_micros,
      {time_filter.left_at_micros} as left_at_micros
    from {rows}
    """
  db_query.table(
    timed,
    fields: [
      column("id", :int),
      column("piece_id", :int),
      column("place_id", :int),
      column("arrived_at", :time),
      column("left_at", :time),
      column("moved_by", :text),
      column("recorded_by", :text),
      column("note", :text),
      column("arrived_at_micros", :int),
      column("left_at_micros", :int),
    ],
    rule: filters.everything(),
  )
}

// `place` and `stay` are null if no place is known for that instant.
data Location { at: Moment, place: Place?, stay: StayView? }
Location is Json { writes_null = true }

fn locate(registrar: Registrar, edit tx: Tx, id: Int, when: When) -> Location {
  claim if succeeds { containing returned _ }
  claim before containing(_, instant) { instant == (when.at else instant) }

  _ = pieces.find(registrar, edit tx, id)
  at = when.instant()
  rows = containing(access.stays(registrar), at)
  stay = tx.one<StayView>("select * from {rows} where piece_id = {id}")
    else return Location { at, place: none, stay: none }
  Location { at, place: tx.find<Place>(access.places(registrar), stay.place_id), stay }
}

fn list_stays(registrar: Registrar, edit tx: Tx, id: Int, paging: Paging) -> Page<StayView> {
  _ = pieces.find(registrar, edit tx, id)
  rows = access.stays(registrar).where("piece_id = {id}")
  tx.page<StayView>(rows, "arrived_at, id", paging.page())
}

data PieceInPlace is Row {
  piece_id: Int,
  accession_number: Text,
  title: Text,
  stay_id: Int,
  arrived_at: Moment,
  left_at: Moment?,
}

PieceInPlace is Json { writes_null = true }

fn list_contents(
  viewer: PlaceViewer,
  edit tx: Tx,
  id: Int,
  when: When,
  paging: Paging,
) -> Page<PieceInPlace> {
  claim if succeeds { containing returned _ }
  claim before containing(_, instant) { instant == (when.at else instant) }

  _ = error.found(tx.find<Place>(viewer.places(), id))
  rows: sql.Rows<PieceInPlace> = """
    select piece_id, accession_number, title, stay.id as stay_id, arrived_at, left_at
    from {containing(viewer.stays(), when.instant())} stay
    join {viewer.pieces()} piece on piece.id = stay.piece_id
    where place_id = {id}
    """
  tx.page<PieceInPlace>(rows, "piece_id", paging.page())
}
