// Searching moves. A move is the start of a stay, and comes from the piece's previous stay.
import filters { Filter }
import json { Json }
import sql { Row }
import server/db { Page }
import server/db_query { column }
import server/http
import server/verbs { Verbs }
import ./access { Registrar }
import ./any_case
import ./fields { Instant, Paging }
import ./stays { StayView }
import ./time_filter

pub fn add_routes(edit router: http.Router<Text>) { router.read("GET /moves", search_moves) }

// `id` is that of the stay which it began. `from_place_id` and `left_at` are those of the previous
// stay, even across a gap, and are null for a piece's first.
data Move is Row {
  id: Int,
  piece_id: Int,
  accession_number: Text,
  title: Text,
  from_place_id: Int?,
  left_at: Moment?,
  to_place_id: Int,
  at: Moment,
  moved_by: Text,
  recorded_by: Text,
  note: Text,
}

Move is Json { writes_null = true }

data TimedMove is Row { move: Move, at_micros: Int }

fn by_person(stays: sql.Rows<StayView>, text: Str) -> sql.Rows<StayView> {
  // One character more than a name can have already finds nothing, and a long pattern is slow.
  regex = any_case.regex(text.char_list().first_items(fields.max_name_chars + 1))
  stays.where("moved_by ~ {regex} or recorded_by ~ {regex}")
}

// Returns the stays that began with a move to or from the place, or all of them if none is given.
fn stays_for(registrar: Registrar, place_id: Int?) -> sql.Rows<StayView> {
  id = place_id else return "select * from {access.stays(registrar)}"

  // `arrived_at` is the same in both tables. This one's index has a place's moves in order.
  """
    select id, piece_id, stay.place_id, move_place.arrived_at, left_at, moved_by, recorded_by, note
    from {access.move_places(registrar)} move_place
    join {access.stays(registrar)} stay on stay.id = move_place.stay_id
    where move_place.place_id = {id}
    """
}

fn moves_table(registrar: Registrar, stays: sql.Rows<StayView>) -> db_query.Table {
  // Postgres runs these subqueries only for the moves on the page, which it wouldn't for a join.
  every_stay = access.stays(registrar)
  rows: sql.Rows<TimedMove> = """
    select stay.id, stay.piece_id, piece.accession_number, piece.title,
      (select earlier.place_id from {every_stay} earlier
        where earlier.piece_id = stay.piece_id and earlier.arrived_at < stay.arrived_at
        order by earlier.arrived_at desc limit 1) as from_place_id,
      (select earlier.left_at from {every_stay} earlier
        where earlier.piece_id = stay.piece_id and earlier.arrived_at < stay.arrived_at
        order by earlier.arrived_at desc limit 1) as left_at,
      stay.place_id as to_place_id, stay.arrived_at as at, stay.moved_by, stay.recorded_by, stay.note,
      (extract(epoch from stay.arrived_at) * 1000000)::bigint as at_micros
    from {stays} stay
    join {access.pieces(registrar)} piece on piece.id = stay.piece_id
    """
  db_query.table(
    rows,
    fields: [
      column("id", :int),
      column("piece_id", :int),
      column("accession_number", :text),
      column("title", :text),
      column("from_place_id", :int),
      column("left_at", :time),
      column("to_place_id", :int),
      column("at", :time),
      column("at_micros", :int),
      column("moved_by", :text),
      column("recorded_by", :text),
      column("note", :text),
    ],
    rule: filters.everything(),
  )
}

// A move has to match all of the fields that are given.
data Search is http.Query {
  piece_id: Int? = none,
  place_id: Int? = none,
  person: Text? = none,
  since: Instant? = none,
  before: Instant? = none,
}

fn Search.filter(self) -> Filter {
  var terms = List<Filter>()
  if @piece_id is some(id) { terms.push(filters.compare("piece_id", :equal, :int(id))) }
  if @since is some(at) { terms.push(time_filter.compare("at", :at_least, at)) }
  if @before is some(at) { terms.push(time_filter.compare("at", :less, at)) }

  :all_of(terms)
}

fn search_moves(registrar: Registrar, search: Search, paging: Paging) -> Page<Move> {
  var stays = stays_for(registrar, search.place_id)
  if search.person is some(text) { stays = by_person(stays, text) }

  newest_first = filters.parse_sort("-at,-id")
  query = db_query.build("moves", search.filter(), newest_first, _ => moves_table(registrar, stays))
  query.page<Move>(paging.page())
}
