// Compares the service with a model, which is a calendar of where each piece is on each day. Two
// registrars and a courier change two pieces. The model uses none of the service's types or code.
import json { Json }
import keys { KeyChecks }
import server/scenarios { TestClient }
import server/test_db
import ./dates { day }
import ./paperwork { SentForm, SentStay, send_form, try_correct }
import ./scenes { SentTrip, with_gallery }

with scenarios
with Keys, KeyChecks = scenes.fake_keys()

// ## What's generated

type Day = Int where 0 <= it <= 6
type Room = Int where 0 <= it <= 3
type Work = Int where 0 <= it <= 1
type Desk = admin | rita
type Remark = crated | torn

table Mover | full_name: Str {
  bo        | "Bo Lind"
  crew      | "RITA'S crew"
}

// `to` is the first day that the piece is gone.
data Visit { room: Room, from: Day, to: Day?, mover: Mover?, remark: Remark? }
data Patch { room: Room?, from: Day?, to: Day??, mover: Mover?, remark: Remark? }

// A Pick chooses one of the stays that the piece has at the time.
type Pick = Int where 0 <= it <= 3
type Edit = add(Visit) | amend(Pick, Patch) | remove(Pick)

// The accession numbers on a form. No piece has the number X.
table Listing | numbers: Str {
  first       | "1921.4"
  second      | "1987.12"
  both        | "1921.4 1987.12"
  backwards   | "1987.12 1921.4"
  stray       | "1987.12 X 1921.4"
}

data Paper { listing: Listing, visit: Visit, from_room: Room? }

// A move has no end, so its `to` is ignored.
type Step =
  | move(Desk, Work, Visit)
  | arrive(Day, Remark?)
  | correct(Desk, Work, Edit)
  | correct_two(Desk, Work, Edit, Edit)
  | form(Desk, Paper)

table Word | typed: Str {
  in_mover | "LIND"
  in_both  | "rita"
  courier  | "cleo"
  admin    | "dmi"
}

data Question {
  work: Work? = none,
  room: Room? = none,
  word: Word? = none,
  since: Day? = none,
  before: Day? = none,
}

// ## The model

// A stay. Its id is 0 until the service has chosen one.
data Entry is Json {
  id: Int,
  piece_id: Int,
  place_id: Int,
  arrived_at: Moment,
  left_at: Moment?,
  moved_by: Text,
  recorded_by: Text,
  note: Text,
}

data Replaced { before: List<Entry>, after: List<Entry> }
data Record is Json { piece_id: Int, reason: Text, corrected_by: Text, stays: Replaced }

data Model { entries: List<Entry> = [], records: List<Record> = [] }

const much_later = day(99)

fn Entry.is_on(self, date: Moment) -> Bool { @arrived_at <= date < (@left_at else much_later) }

fn entries_on(entries: [Entry], piece: Int, date: Moment) -> List<Entry> {
  entries.filter(entry => entry.piece_id == piece and entry.is_on(date))
}

fn is_possible(entries: [Entry], piece: Int) -> Bool {
  has_time = entries.all(entry => entry.is_on(entry.arrived_at))
  has_time and [0, 1, 2, 3, 4, 5, 6].all(n => entries_on(entries, piece, day(n)).size <= 1)
}

fn in_order(entries: [Entry]) -> List<Entry> { entries.sorted_by(entry => entry.arrived_at) }

// ## Taking each step in both

// The courier, cleo, takes the second piece to the last room, on a trip that begins on day 2. The
// last two rooms are borrowers.
data World {
  desks: List<TestClient>,
  courier: TestClient,
  trip: Int,
  pieces: List<Int>,
  rooms: List<Int>,
}

fn with_world(scene: fn(World)) {
  with_gallery(g => {
    (_, rita) = scenes.add_person(g.desk, "rita", "registrar")
    (id, courier) = scenes.add_person(g.desk, "cleo", "courier")
    lent = scenes.add_piece(g.desk, "1987.12")
    scene(World {
      desks: [g.desk, rita],
      courier,
      trip: scenes.add_trip(g.desk, SentTrip { ..g.trip(id, day(2)), piece_id: lent }),
      pieces: [g.piece, lent],
      rooms: [g.hall, g.vault, scenes.add_place(g.desk, "Lake Museum", "loan"), g.borrower],
    })
  })
}

// It's over if the piece was at its borrower on one day of the trip, and wasn't on the next, or was
// at either borrower on one day of it, and at home on a later one.
fn World.is_trip_over(self, model: Model) -> Bool {
  rooms = [2, 3, 4, 5, 6].map(n => {
    @rooms.find(try entries_on(model.entries, @pieces[1], day(n)).first()?.place_id)
  })

  [0, 1, 2, 3].any(at => {
    has_left = rooms[at] == 3 and rooms[at + 1] != 3
    has_left or rooms[at] is some(2 | 3) and rooms[at..].any(later => later is some(0 | 1))
  })
}

// A move or an arrival. A field that's none isn't sent.
data SentMove is Json { place_id: Int? = none, at: Moment, moved_by: Text? = none, note: Text? }

fn World.sent_for(self, patch: Patch) -> SentStay {
  SentStay {
    place_id: patch.room.map(room => @rooms[room]),
    arrived_at: patch.from.map(n => day(n)),
    left_at: if patch.to is some(to) { some(to.map(n => day(n))) } else { none },
    moved_by: patch.mover.map(mover => Text(mover.full_name)),
    note: patch.remark.map(remark => Text(remark.name)),
  }
}

fn World.entry_for(self, name: Str, work: Work, visit: Visit) -> Entry {
  Entry {
    id: 0,
    piece_id: @pieces[work],
    place_id: @rooms[visit.room],
    arrived_at: day(visit.from),
    left_at: visit.to.map(n => day(n)),
    moved_by: visit.mover?.full_name else name,
    recorded_by: name,
    note: visit.remark?.name else "",
  }
}

fn Visit.as_patch(self) -> Patch {
  Patch { room: @room, from: @from, to: @to.map(n => some(n)), mover: @mover, remark: @remark }
}

fn Entry.apply(edit self, sent: SentStay) {
  if sent.place_id is some(place_id) { @place_id = place_id }
  if sent.arrived_at is some(arrived_at) { @arrived_at = arrived_at }
  if sent.left_at is some(left_at) { @left_at = left_at }
  if sent.moved_by is some(moved_by) { @moved_by = moved_by }
  if sent.note is some(note) { @note = note }
}

fn World.take(self, edit model: Model, step: Step) {
  match step {
    :move(desk, work, visit) => {
      SentStay { place_id, moved_by, note, .. } = @sent_for(visit.as_patch())
      sent = SentMove { place_id, at: day(visit.from), moved_by, note }
      reply = @desks[Int(desk)].post("/pieces/{@pieces[work]}/moves", json.encode(sent))
      model.expect_move(@entry_for(desk.name, work, Visit { ..visit, to: none }), reply)
    }
    :arrive(n, remark) => {
      sent = SentMove { at: day(n), note: remark.map(each_remark => Text(each_remark.name)) }
      reply = @courier.post("/trips/{@trip}/arrival", json.encode(sent))
      visit = Visit { room: 3, from: n, to: none, mover: none, remark }
      if @is_trip_over(model) {
        expect reply.status() == 404
      } else if n < 2 {
        expect reply.status() == 400
      } else {
        model.expect_move(@entry_for("cleo", 1, visit), reply)
      }
    }
    :correct(desk, work, only) => @try_correction(edit model, desk, work, [only])
    :correct_two(desk, work, first, second) =>
      @try_correction(edit model, desk, work, [first, second])
    :form(desk, paper) => @try_form(edit model, desk, paper)
  }
}

fn Model.expect_move(edit self, next: Entry, reply: scenarios.Reply) {
  var entries = copy @entries, goes_elsewhere = true
  for edit entry in entries {
    if entry.piece_id == next.piece_id and entry.left_at is none {
      entry.left_at = next.arrived_at
      goes_elsewhere = entry.place_id != next.place_id
    }
  }

  is_allowed = goes_elsewhere and is_possible(entries + [next], next.piece_id)
  expect reply.status() == if is_allowed { 201 } else { 409 }
  if not is_allowed { return }

  saved = Entry { ..next, id: reply.int_at("id") }
  expect json.decode<Entry>(reply.body) == saved
  @entries = entries + [saved]
}

fn World.try_correction(self, edit model: Model, desk: Desk, work: Work, edits: [Edit]) {
  piece_id = @pieces[work]
  var add = List<SentStay>(), amend = List<SentStay>(), remove = List<Int>()
  var untouched = model.entries.filter(entry => entry.piece_id == piece_id)
  var before = List<Entry>(), after = List<Entry>()
  for each_edit in edits {
    match each_edit {
      :add(visit) => {
        add.push(@sent_for(visit.as_patch()))
        after.push(@entry_for(desk.name, work, visit))
      }
      :amend(pick, patch) => if not untouched.is_empty() {
        var entry = untouched.remove(pick % untouched.size)
        before.push(entry)
        amend.push(SentStay { ..@sent_for(patch), id: entry.id })
        entry.apply(@sent_for(patch))
        after.push(entry)
      }
      :remove(pick) => if not untouched.is_empty() {
        entry = untouched.remove(pick % untouched.size)
        before.push(entry)
        remove.push(entry.id)
      }
    }
  }

  reason = "Form {model.records.size}"
  reply = try_correct(@desks[Int(desk)], piece_id, amend, add, remove, reason)
  is_empty = before.is_empty() and after.is_empty()
  is_allowed = is_possible(untouched + after, piece_id)
  expect reply.status() == if is_empty { 400 } else if is_allowed { 201 } else { 409 }
  if reply.status() != 201 { return }

  stays = Replaced { before: in_order(before), after: in_order(after) }
  record = Record { piece_id, reason, corrected_by: desk.name, stays }
  model.expect_record(record, json.decode<Record>(reply.body))
}

// The new stays take their ids from the record that the service made.
fn Model.expect_record(edit self, expected: Record, made: Record) {
  var record = copy expected
  for at, edit entry in record.stays.after {
    if entry.id == 0 { entry.id = made.stays.after[at].id }
  }

  expect made == record
  @entries = @entries.filter(entry => not record.stays.before.has(entry)) + record.stays.after
  @records.push(record)
}

data InTheWay is Json { accession_number: Text, code: Text }
data Records is Json { corrections: List<Record> }
type Fit = fits(Replaced) | refused(Text)

// `visit` is the stay that the form describes, which ends at its `until`.
fn Model.fit(self, visit: Entry, from_place_id: Int?) -> Fit {
  here = entries_on(@entries, visit.piece_id, visit.arrived_at)
  days = [0, 1, 2, 3, 4, 5, 6].map(n => day(n)).filter(date => date > visit.arrived_at)
  end = days.filter(date => entries_on(@entries, visit.piece_id, date) != here).min()

  if here.any(entry => entry.place_id == visit.place_id) { return :refused("already_there") }
  is_too_long = visit.left_at is some(until) and until > (end else much_later)
  if is_too_long or here.any(entry => entry.arrived_at == visit.arrived_at) {
    return :refused("crosses_move")
  }

  if from_place_id is some(from) and here.any(entry => entry.place_id != from) {
    return :refused("not_from_there")
  }

  var after = here.map(entry => Entry { ..copy entry, left_at: visit.arrived_at })
  after.push(Entry { ..copy visit, left_at: visit.left_at else end })
  if here.first() is some(entry) and visit.left_at is some(until) and entry.is_on(until) {
    after.push(Entry { ..copy visit, place_id: entry.place_id, arrived_at: until, left_at: end })
  }

  :fits(Replaced { before: here, after })
}

fn World.try_form(self, edit model: Model, desk: Desk, paper: Paper) {
  given = @sent_for(paper.visit.as_patch())
  sent = SentForm {
    reason: "Form {model.records.size}",
    accession_numbers: paper.listing.numbers.words().map(number => Text(number)),
    place_id: @rooms[paper.visit.room],
    at: day(paper.visit.from),
    until: paper.visit.to.map(n => day(n)),
    from_place_id: paper.from_room.map(room => @rooms[room]),
    moved_by: given.moved_by,
    note: given.note,
  }

  reply = send_form(@desks[Int(desk)], sent)
  if sent.until is some(until) and until <= sent.at {
    expect reply.status() == 400
    return
  }

  var records = List<Record>(), in_the_way = List<InTheWay>()
  for accession_number in sent.accession_numbers {
    if accession_number == "X" {
      in_the_way.push(InTheWay { accession_number, code: "no_such_piece" })
      continue
    }

    visit = @entry_for(desk.name, if accession_number == "1921.4" { 0 } else { 1 }, paper.visit)
    match model.fit(visit, sent.from_place_id) {
      :fits(stays) => records.push(Record {
        piece_id: visit.piece_id,
        reason: sent.reason,
        corrected_by: desk.name,
        stays,
      })
      :refused(code) => in_the_way.push(InTheWay { accession_number, code })
    }
  }

  if not in_the_way.is_empty() {
    expect reply.status() == 409 and reply.json_at("pieces") == json.encode(in_the_way)
    return
  }

  expect reply.status() == 201
  made = json.decode<Records>(reply.body).corrections
  expect made.size == records.size
  for at, record in records { model.expect_record(record, made[at]) }
}

// ## Asking both

data Listed<T> { items: List<T>, next: Text? = none }
Listed<T: Json> is Json

// The pages are short, so that most lists have several.
fn World.every_item<T: Json + Owned + Copy>(self, path: Str, query: Str = "") -> List<T> {
  var items = List<T>(), after = ""
  loop {
    page = json.decode<Listed<T>>(@desks[0].get("{path}?limit=3&after={after}&{query}").body)
    after = page.next else return items + page.items
    items += page.items
  }
}

data PlaceId { id: Int }
data Located is Json { at: Moment, place: PlaceId?, stay: Entry? }
data Present is Json { piece_id: Int, stay_id: Int, arrived_at: Moment, left_at: Moment? }

fn World.expect_same_as(self, model: Model) {
  for piece in @pieces {
    entries = model.entries.filter(entry => entry.piece_id == piece)
    expect @every_item<Entry>("/pieces/{piece}/stays") == in_order(entries)
    records = model.records.filter(record => record.piece_id == piece)
    expect @every_item<Record>("/pieces/{piece}/corrections") == records
  }

  for n in -1..=6 { @expect_same_on(model, day(n)) }
  expect test_db.rows("select * from move_place order by stay_id, place_id")
    == test_db.rows("select * from current_move_place order by stay_id, place_id")

  seen = @courier.get("/trips/{@trip}/location")
  if @is_trip_over(model) {
    expect seen.status() == 404
    return
  }

  now = entries_on(model.entries, @pieces[1], day(98)).first()
  expect seen.json_at("since")
    == if now is some(entry) { json.encode(entry.arrived_at) } else { "null" }
}

fn World.expect_same_on(self, model: Model, date: Moment) {
  for piece in @pieces {
    stay = entries_on(model.entries, piece, date).first().map(entry => copy entry)
    expect json.decode<Located>(@desks[0].get("/pieces/{piece}/location?at={date}").body)
      == Located { at: date, place: stay.map(entry => PlaceId { id: entry.place_id }), stay }
  }

  for room in @rooms {
    here = model.entries.filter(entry => entry.place_id == room and entry.is_on(date))
    expected = here.sorted_by(entry => entry.piece_id).map(entry => Present {
      piece_id: entry.piece_id,
      stay_id: entry.id,
      arrived_at: entry.arrived_at,
      left_at: entry.left_at,
    })

    expect @every_item<Present>("/places/{room}/contents", "at={date}") == expected
    if room == @rooms[3] { @expect_courier_list(model, date, expected) }
  }
}

// Of all that was at the borrower, the courier gets their own piece, until their trip is over.
fn World.expect_courier_list(self, model: Model, date: Moment, present: [Present]) {
  reply = @courier.get("/places/{@rooms[3]}/contents?at={date}")
  if @is_trip_over(model) {
    expect reply.status() == 403
    return
  }

  expect json.decode<Listed<Present>>(reply.body)
    == Listed { items: present.filter(item => item.piece_id == @pieces[1]) }
}

data Found is Json {
  id: Int,
  piece_id: Int,
  accession_number: Text,
  from_place_id: Int?,
  left_at: Moment?,
  to_place_id: Int,
  at: Moment,
  moved_by: Text,
  recorded_by: Text,
  note: Text,
}

// Returns the piece's stay on the last day before this one began that its place is known.
fn Model.previous(self, entry: Entry) -> Entry? {
  for days_back in 1..=6 {
    date = entry.arrived_at - 24h * days_back
    if entries_on(@entries, entry.piece_id, date).first() is some(found) { return found }
  }

  none
}

// Returns every move, newest first.
fn World.moves_in(self, model: Model) -> List<Found> {
  moves = model.entries.map(entry => Found {
    id: entry.id,
    piece_id: entry.piece_id,
    accession_number: if entry.piece_id == @pieces[0] { "1921.4" } else { "1987.12" },
    from_place_id: model.previous(entry)?.place_id,
    left_at: model.previous(entry)?.left_at,
    to_place_id: entry.place_id,
    at: entry.arrived_at,
    moved_by: entry.moved_by,
    recorded_by: entry.recorded_by,
    note: entry.note,
  })

  moves.sorted_by(found => (found.at, found.id)).reversed()
}

fn World.expect_same_search(self, model: Model, question: Question) {
  var moves = @moves_in(model), terms = List<Text>()
  if question.work is some(work) {
    terms.push("piece_id={@pieces[work]}")
    moves.retain(found => found.piece_id == @pieces[work])
  }

  if question.room is some(room) {
    terms.push("place_id={@rooms[room]}")
    moves.retain(found => found.from_place_id == @rooms[room] or found.to_place_id == @rooms[room])
  }

  if question.word is some(word) {
    terms.push("person={word.typed}")
    part = word.typed.lower_ascii()
    moves.retain(found => "{found.moved_by} {found.recorded_by}".lower_ascii().contains(part))
  }

  if question.since is some(n) {
    terms.push("since={day(n)}")
    moves.retain(found => found.at >= day(n))
  }

  if question.before is some(n) {
    terms.push("before={day(n)}")
    moves.retain(found => found.at < day(n))
  }

  expect @every_item<Found>("/moves", terms.join("&")) == moves
}

// Generated questions mostly have several terms, and so find little.
fn plain_questions() -> List<Question> {
  var questions: List<Question> = [
    Question {},
    Question { work: 0 },
    Question { work: 1 },
    Question { since: 3 },
    Question { before: 3 },
  ]
  for room in 0..=3 { questions.push(Question { room }) }
  questions + Word.all.map(word => Question { word })
}

test "moves, corrections, forms and searches agree with a calendar" (
  steps: [Step; 24],
  questions: [Question; 6],
) {
  set_time_limit(5m)
  with_world(world => {
    var model = Model {}
    for at, step in steps {
      world.take(edit model, step)
      if at % 6 == 5 { world.expect_same_as(model) }
    }

    for question in plain_questions() + questions { world.expect_same_search(model, question) }
  })
}

// Few generated corrections are accepted, so this tries each way to change one of three stays.
test "searches agree with the calendar after any stay is added, removed or moved in time" {
  set_time_limit(5m)
  (kind, pick, from) = (each(0..3), each(0..3), each(0..=6))
  with_world(world => {
    var model = Model {}
    for room in 0..3 {
      visit = Visit { room, from: 2 * room + 1, to: 2 * room + 2, mover: none, remark: none }
      world.take(edit model, :correct(:admin, 0, :add(visit)))
    }

    visit = Visit { room: 3, from, to: Day.of(from + 1), mover: none, remark: none }
    patch = Patch { ..visit.as_patch(), to: some(visit.to) }
    changes: List<Edit> = [:add(visit), :remove(pick), :amend(pick, patch)]
    world.take(edit model, :correct(:admin, 0, changes[kind]))
    world.expect_same_search(model, Question {})
    for room in 0..=3 { world.expect_same_search(model, Question { room }) }
  })
}

// The first piece has two stays that meet, a gap, and an open stay. The second is with its
// borrower, and then nowhere known. So the forms begin and end at each edge of a stay or a gap, and
// inside one.
test "a form for any span of days agrees with the calendar" {
  set_time_limit(5m)
  (from, to) = (each(0..=6), each(1..=7))
  if to <= from { return }

  with_world(world => {
    var model = Model {}
    history: List<(Work, Room, Day, Day?)> = [
      (0, 0, 0, 2),
      (0, 1, 2, 3),
      (0, 0, 5, none),
      (1, 3, 1, 5),
    ]
    for (work, room, first, last) in history {
      stay = Visit { room, from: first, to: last, mover: :bo, remark: :crated }
      world.take(edit model, :correct(:admin, work, :add(stay)))
    }

    visit = Visit { room: 2, from, to: Day.of(to), mover: none, remark: :torn }
    papers = [
      Paper { listing: :stray, visit: Visit { ..visit, room: 0 }, from_room: 1 },
      Paper { listing: :backwards, visit, from_room: 0 },
      Paper { listing: :first, visit, from_room: none },
      Paper { listing: :second, visit, from_room: 3 },
    ]
    for paper in papers { world.take(edit model, :form(:rita, paper)) }

    world.expect_same_as(model)
    for room in 0..=3 { world.expect_same_search(model, Question { room }) }
  })
}
