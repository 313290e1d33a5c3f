// Searching moves. A move is the start of a stay, and comes from the piece's previous stay.
import filters { Filter }
import json { Json }
import sql { Row }
import server/db { Page }
import server/db_query { column }
import server/http
import server/verbs { Verbs }
import ./access { Registrar, Stays }
import ./any_case
import ./fields { Instant, Paging }
import ./time_filter

pub fn add_routes(edit router: http.Router<Text>) { router.read("GET /moves", search_moves) }

// `id` is that of the stay which it began. `from_place_id` and `left_at` are those of the previous
// stay, even across a gap, and are null for a piece's first.
data Move is Row {
  id: Int,
  piece_id: Int,
  accession_number: Text,
  title: Text,
  from_place_id: Int?,
  left_at: Moment?,
  to_place_id: Int,
  at: Moment,
  moved_by: Text,
  recorded_by: Text,
  note: Text,
}

Move is Json { writes_null = true }

data TimedMove is Row { move: Move, at_micros: Int }

fn by_person(stays: sql.Rows<Stays>, text: Str) -> sql.Rows<Stays> {
  // One character more than a name can have already finds nothing, and a long pattern is slow.
  regex = any_case.regex(text.char_list().first_items(fields.max_name_chars + 1))
  stays.where("moved_by ~ {regex} or recorded_by ~ {regex}")
}

fn moves_table(registrar: Registrar, search: Search) -> db_query.Table {
  stays = access.stays(registrar)

  // This changes no result. No index serves "from or to", so without it a search for a place that's
  // seldom used would read every move.
  var candidates = access.stays(registrar)
  if search.place_id is some(id) {
    candidates = candidates.where(
      "piece_id in (select visit.piece_id from {stays} visit where visit.place_id = {id})"
    )
  }

  if search.person is some(text) { candidates = by_person(candidates, text) }

  rows: sql.Rows<TimedMove> = """
    select stay.id, stay.piece_id, piece.accession_number, piece.title,
      previous.place_id as from_place_id, previous.left_at, stay.place_id as to_place_id,
      stay.arrived_at as at, stay.moved_by, stay.recorded_by, stay.note,
      (extract(epoch from stay.arrived_at) * 1000000)::bigint as at_micros
    from {candidates} stay
    join {access.pieces(registrar)} piece on piece.id = stay.piece_id
    left join lateral (
      select place_id, left_at from {stays} earlier
      where earlier.piece_id = stay.piece_id and earlier.arrived_at < stay.arrived_at
      order by earlier.arrived_at desc limit 1) previous on true
    """
  db_query.table(
    rows,
    fields: [
      column("id", :int),
      column("piece_id", :int),
      column("accession_number", :text),
      column("title", :text),
      column("from_place_id", :int),
      column("left_at", :time),
      column("to_place_id", :int),
      column("at", :time),
      column("at_micros", :int),
      column("moved_by", :text),
      column("recorded_by", :text),
      column("note", :text),
    ],
    rule: filters.everything(),
  )
}

// A move has to match all of the fields that are given.
data Search is http.Query {
  piece_id: Int? = none,
  place_id: Int? = none,
  person: Text? = none,
  since: Instant? = none,
  before: Instant? = none,
}

fn Search.filter(self) -> Filter {
  var terms = List<Filter>()
  if @piece_id is some(id) { terms.push(filters.compare("piece_id", :equal, :int(id))) }
  if @place_id is some(id) {
    ends = ["from_place_id", "to_place_id"]
    terms.push(:any_of(ends.map(end => filters.compare(end, :equal, :int(id)))))
  }

  if @since is some(at) { terms.push(time_filter.compare("at", :at_least, at)) }
  if @before is some(at) { terms.push(time_filter.compare("at", :less, at)) }

  :all_of(terms)
}

fn search_moves(registrar: Registrar, search: Search, paging: Paging) -> Page<Move> {
  newest_first = filters.parse_sort("-at,-id")
  query =
    db_query.build("moves", search.filter(), newest_first, _ => moves_table(registrar, search))
  query.page<Move>(paging.page())
}
