// Searching moves. A move is the start of a stay, and comes from the piece's previous stay.
import filters { Filter }
import json { Json }
import sql { Row }
import server/db { Page, PageRequest, Tx }
import server/db_query { column }
import server/http
import server/verbs { Verbs }
import ./access { Registrar }
import ./any_case
import ./fields { Instant, Paging, Sought }
import ./stays { StayView }
import ./time_filter

pub fn add_routes(edit router: http.Router<Text>) { router.query("GET /moves", search_moves) }

// `id` is that of the stay which it began. `from_place_id` and `left_at` are those of the previous
// stay, even across a gap, and are null for a piece's first.
data Move is Row {
  id: Int,
  piece_id: Int,
  accession_number: Text,
  title: Text,
  from_place_id: Int?,
  left_at: Moment?,
  to_place_id: Int,
  at: Moment,
  moved_by: Text,
  recorded_by: Text,
  note: Text,
}

Move is Json { writes_null = true }

// ## The stays to search

// A search is ordered and filtered by `at`. That always equals the stay's `arrived_at`, but how
// it's written decides which index Postgres can use.
data Candidate is Row { stay: StayView, at: Moment }

fn every_candidate(registrar: Registrar) -> sql.Rows<Candidate> {
  "select *, arrived_at as at from {access.stays(registrar)}"
}

// Returns the stays that began with a move to or from the place, or all of them if none is given.
fn by_place(registrar: Registrar, place_id: Int?) -> sql.Rows<Candidate> {
  id = place_id else return every_candidate(registrar)

  // `id` and `at` come from move_place, so that its index can find where a page begins.
  """
    select stay_id as id, piece_id, stay.place_id, stay.arrived_at, left_at,
      moved_by, recorded_by, note, move_place.arrived_at as at
    from {access.move_places(registrar)} move_place
    join {access.stays(registrar)} stay on stay.id = move_place.stay_id
    where move_place.place_id = {id}
    """
}

// Narrows the stays to those that have the text in one of their names.
fn by_person(stays: sql.Rows<Candidate>, text: Str) -> sql.Rows<Candidate> {
  // One character more than a name can have already finds nothing, and a long pattern is slow.
  chars = text.char_list().first_items(fields.max_name_chars + 1)
  (outline, regex) = (any_case.outline(chars), any_case.regex(chars))

  // Adding nothing to the time keeps Postgres from reading the stays in its order. For someone who
  // left long ago, that takes several times as long as reading the whole table and sorting. It's
  // the stay's own time, or Postgres could sort all of a place's moves before it read their names.
  """
    select id, piece_id, place_id, arrived_at, left_at,
      moved_by, recorded_by, note, arrived_at + interval '0' as at
    from {stays} stay
    where ((lower(moved_by collate "C") like {outline} and moved_by ~ {regex})
      or (lower(recorded_by collate "C") like {outline} and recorded_by ~ {regex}))
    """
}

// ## The moves that began them

data TimedMove is Row { move: Move, at_micros: Int }

// Of the rows called `earlier`, this picks the piece's last one before `stay`, even across a gap.
const just_before_stay: Sql = """
  earlier.piece_id = stay.piece_id and earlier.arrived_at < stay.at
  order by earlier.arrived_at desc limit 1
  """

fn moves_table(registrar: Registrar, stays: sql.Rows<Candidate>) -> db_query.Table {
  // Postgres runs these subqueries only for the moves on the page, which it wouldn't for a join.
  every_stay = access.stays(registrar)
  rows: sql.Rows<TimedMove> = """
    select stay.id, stay.piece_id, piece.accession_number, piece.title,
      (select earlier.place_id from {every_stay} earlier where {just_before_stay}) as from_place_id,
      (select earlier.left_at from {every_stay} earlier where {just_before_stay}) as left_at,
      stay.place_id as to_place_id, stay.at, stay.moved_by, stay.recorded_by, stay.note,
      {time_filter.arrived_at_micros} as at_micros
    from {stays} stay
    join {access.pieces(registrar)} piece on piece.id = stay.piece_id
    """
  db_query.table(
    rows,
    fields: [
      column("id", :int),
      column("piece_id", :int),
      column("accession_number", :text),
      column("title", :text),
      column("from_place_id", :int),
      column("left_at", :time),
      column("to_place_id", :int),
      column("at", :time),
      column("at_micros", :int),
      column("moved_by", :text),
      column("recorded_by", :text),
      column("note", :text),
    ],
    rule: filters.everything(),
  )
}

// ## Answering a search

// A move has to match all of the fields that are given. A blank one is refused.
data Search {
  piece_id: Int? = none,
  place_id: Int? = none,
  person: Sought? = none,
  since: Instant? = none,
  before: Instant? = none,
}

Search is http.Query { null_is_none = false }

fn Search.filter(self) -> Filter {
  var terms = List<Filter>()
  if @piece_id is some(id) { terms.push(filters.compare("piece_id", :equal, :int(id))) }
  if @since is some(at) { terms.push(time_filter.compare("at", :at_least, at)) }
  if @before is some(at) {
    terms.push(time_filter.compare("at", :less, at))

    // This changes no result, but lets a time in the year 0 use an index.
    terms.push(time_filter.compare("at", :less, max(at, time_filter.start_of_year_one)))
  }

  :all_of(terms)
}

fn Search.among(self, registrar: Registrar, stays: sql.Rows<Candidate>) -> db_query.Query {
  newest_first = filters.parse_sort("-at,-id")
  db_query.build("moves", @filter(), newest_first, _ => moves_table(registrar, stays))
}

fn search_moves(registrar: Registrar, edit tx: Tx, search: Search, paging: Paging) -> Page<Move> {
  wanted = paging.page()
  person = search.person else return search.page_by_index<Move>(registrar, edit tx, wanted)

  // No index finds part of a name.
  search.page_from_first_look(registrar, edit tx, person, wanted)
    else search.page_from_full_scan(registrar, edit tx, person, wanted)
}

// This ignores `person`. An index serves each of the other fields.
fn Search.page_by_index<R: Row + Owned>(
  self,
  registrar: Registrar,
  edit tx: Tx,
  wanted: PageRequest,
) -> Page<R> {
  @among(registrar, by_place(registrar, @place_id)).page_in<R>(edit tx, wanted)
}

const first_look_moves = 5_000

data Listed is Row { id: Int }

// A busy person's page is among the next few thousand moves, so this reads only those. It returns
// none if the rest could change the page.
fn Search.page_from_first_look(
  self,
  registrar: Registrar,
  edit tx: Tx,
  person: Str,
  wanted: PageRequest,
) -> Page<Move>? {
  first_look = PageRequest { after: wanted.after, limit: first_look_moves }
  nearest = @page_by_index<Listed>(registrar, edit tx, first_look)
  near = every_candidate(registrar).where("id = any({nearest.items.map(each => each.id)})")
  found = @among(registrar, by_person(near, person)).page_in<Move>(edit tx, wanted)
  if found.next is not none or nearest.next is none { found } else { none }
}

fn Search.page_from_full_scan(
  self,
  registrar: Registrar,
  edit tx: Tx,
  person: Str,
  wanted: PageRequest,
) -> Page<Move> {
  stays = by_person(by_place(registrar, @place_id), person)
  @among(registrar, stays).page_in<Move>(edit tx, wanted)
}
