// Correcting a piece's past, as when a paper form turns up late. Each correction is kept, with the
// stays as they were before it.
import error
import json { Json }
import sql { Row }
import server/db { Page, Tx }
import server/http { Created }
import server/row
import server/row_ids { Id }
import server/verbs { Verbs }
import ./access { Corrections, Registrar }
import ./accounts
import ./fields { Instant, Name, Note, Paging }
import ./history { Changes, History, Stay }
import ./pieces
import ./places
import ./stays { Difference }

pub fn add_routes(edit router: http.Router<Text>) {
  router.change("POST /pieces/:id/corrections", correct)
  router.query("GET /pieces/:id/corrections", list_corrections)
}

data NewCorrection is Json {
  reason: Name,
  amend: List<Amendment> = [],
  add: List<Addition> = [],
  remove: List<Int> = [],
}

// A field that's left out stays as it is. A `left_at` of null reopens the stay.
data Amendment {
  id: Int,
  place_id: Int? = none,
  arrived_at: Instant? = none,
  left_at: Instant?? = none,
  moved_by: Name? = none,
  note: Note? = none,
}

Amendment is Json { null_is_none = false }

// `now` has each field that the amendment gives, and the rest of `was`.
spec fn is_amended(was: Stay, given: Amendment, now: Stay) -> Bool {
  now.recorded_by == was.recorded_by
    and now.place_id == (given.place_id else was.place_id)
    and now.arrived_at == (given.arrived_at else was.arrived_at)
    and now.left_at == (if given.left_at is some(left_at) { left_at } else { was.left_at })
    and now.moved_by == (given.moved_by else was.moved_by)
    and now.note == (given.note else was.note)
}

fn Amendment.applied_to(self, stay: Stay) -> Stay {
  Stay {
    place_id: @place_id else stay.place_id,
    arrived_at: @arrived_at else stay.arrived_at,
    left_at: if @left_at is some(given) { given } else { stay.left_at },
    moved_by: @moved_by else stay.moved_by,
    recorded_by: stay.recorded_by,
    note: @note else stay.note,
  }
}

data Addition is Json {
  place_id: Int,
  arrived_at: Instant,
  left_at: Instant? = none,
  moved_by: Name? = none,
  note: Note = "",
}

spec fn is_added(given: Addition, recorded_by: Str, stay: Stay) -> Bool {
  stay.recorded_by == recorded_by
    and stay.place_id == given.place_id
    and stay.arrived_at == given.arrived_at
    and stay.left_at == given.left_at
    and stay.moved_by == (given.moved_by else recorded_by)
    and stay.note == given.note
}

fn Addition.to_stay(self, recorded_by: Str) -> Stay {
  Stay {
    place_id: @place_id,
    arrived_at: @arrived_at,
    left_at: @left_at,
    moved_by: @moved_by else recorded_by,
    recorded_by,
    note: @note,
  }
}

pub data Correction is Json, Row {
  id: Id<Corrections>,
  piece_id: Int,
  reason: Text,
  corrected_by: Text,
  corrected_at: Moment,
  stays: json.AsText<Difference>,
}

// These stays are part of the correction's own row, so its reply can be repeated once they're gone.
pub Correction is row_ids.Searchable { skip stays }

fn correct(registrar: Registrar, edit tx: Tx, id: Int, new: NewCorrection) -> Created<Correction> {
  // The changes that are made are those of this request, once it has been checked.
  claim before NewCorrection.changes_to(given, _, _, name) {
    given == new
      and NewCorrection.check(new) returned _
      and (last accounts.name_of(_, registrar.id) returned found and found == name)
  }

  // They're worked out from the history that they're then made to.
  claim before History.correct(corrected, changes) {
    last NewCorrection.changes_to(_, seen, _, _) returned wanted
      and identical(wanted, changes)
      and identical(seen, corrected)
  }

  // It corrects this piece once, and saves what that replaced, signed with the caller's name.
  claim before stays.correct(_, _, piece_id, _) { piece_id == id and stays.correct never called }
  claim if succeeds { stays.correct returned _ and keep_record returned _ }
  claim before keep_record(_, _, piece_id, reason, name, difference) {
    piece_id == id
      and reason == new.reason
      and (last accounts.name_of(_, registrar.id) returned found and found == name)
      and (last stays.correct returned made and made == difference)
  }

  _ = pieces.find(registrar, edit tx, id)
  new.check()
  place_ids = new.amend.filter_map(each => each.place_id) + new.add.map(each => each.place_id)
  for place_id in Set.of(place_ids) { places.check_exists(registrar, edit tx, place_id) }

  name = accounts.name_of(edit tx, registrar.id)
  var new_ids = List<Int>()
  for _ in new.add { new_ids.push(stays.new_id(edit tx)) }

  difference =
    stays.correct(registrar, edit tx, id, stored => new.changes_to(stored, new_ids, name))
  Created(keep_record(registrar, edit tx, id, new.reason, name, difference))
}

pub fn keep_record(
  registrar: Registrar,
  edit tx: Tx,
  piece_id: Int,
  reason: Str,
  name: Str,
  difference: Difference,
) -> Correction {
  row.required(tx.execute_one<Correction>("""
    insert into {access.corrections(registrar)} (piece_id, reason, corrected_by, corrected_at, stays)
    values ({piece_id}, {reason}, {name}, {Clock.now()}, {json.AsText(difference)}) returning *
    """))
}

fn NewCorrection.check(self) {
  named = @amend.map(each => each.id) + @remove
  error.check(named.size + @add.size > 0, "a correction has to amend, add or remove a stay")
  error.check(Set.of(named).size == named.size, "a correction can name each stay only once")

  for amendment in @amend {
    if amendment.arrived_at is some(at) { fields.check_has_happened("arrived_at", at) }
    if amendment.left_at is some(some(at)) { fields.check_has_happened("left_at", at) }
  }

  for addition in @add {
    fields.check_has_happened("arrived_at", addition.arrived_at)
    if addition.left_at is some(at) { fields.check_has_happened("left_at", at) }
  }
}

// `new_ids` has an unused id for each addition.
fn NewCorrection.changes_to(self, stored: History, new_ids: [Int], recorded_by: Str) -> Changes {
  require new_ids.size == @add.size

  claim succeeds
    == (@amend.all(each => stored.stays.has(each.id)) and @remove.all(id => stored.stays.has(id)))

  // Each change is one that was asked for.
  claim if succeeds {
    every id, change in result {
      if change is some(stay) {
        is_new = any at, given in @add { new_ids[at] == id and is_added(given, recorded_by, stay) }
        is_new or any given in @amend {
          given.id == id and stored.stays.get(id) is some(was) and is_amended(was, given, stay)
        }
      } else {
        @remove.has(id)
      }
    }
  }

  // No stay that it names is left out.
  claim if succeeds {
    new_ids.all(id => result.has(id))
      and @amend.all(each => result.has(each.id))
      and @remove.all(id => result.has(id))
  }

  var changes = Changes()
  for at, addition in @add { changes[new_ids[at]] = addition.to_stay(recorded_by) }
  for amendment in @amend {
    changes[amendment.id] = amendment.applied_to(stay_in(stored, amendment.id))
  }

  for id in @remove {
    _ = stay_in(stored, id)
    changes[id] = none
  }

  changes
}

fn stay_in(stored: History, id: Int) -> Stay {
  stored.stays.get(id) else fail error.conflict("this piece has no stay {id}", code: "no_such_stay")
}

const full_page_bytes = 1 << 20

data Listed is Row { id: Int }

// A record has every stay that its correction named, and may be many megabytes. So records are
// loaded one at a time, and a page ends early once it's full.
fn list_corrections(
  registrar: Registrar,
  edit tx: Tx,
  id: Int,
  paging: Paging,
) -> Page<Correction> {
  _ = pieces.find(registrar, edit tx, id)
  rows = access.corrections(registrar).where("piece_id = {id}")
  ids: sql.Rows<Listed> = "select id from {rows}"
  wanted = paging.page()
  listed = tx.page<Listed>(ids, "id", wanted)

  var items = List<Correction>(), bytes = 0
  for entry in listed.items {
    if bytes >= full_page_bytes {
      shorter = db.PageRequest { after: wanted.after, limit: items.size }
      return Page { items, next: tx.page<Listed>(ids, "id", shorter).next }
    }

    record = row.required(tx.find<Correction>(rows, entry.id))
    bytes += json.encode(record).size
    items.push(record)
  }

  Page { items, next: listed.next }
}
