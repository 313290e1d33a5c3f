// Correcting a piece's past, as when a paper form turns up late. Each correction is kept, with the
// stays as they were before it.
import error
import json { Json }
import sql { Row }
import server/db { Page, Tx }
import server/http { Created }
import server/row
import server/row_ids { Id }
import server/verbs { Verbs }
import ./access { Corrections, Registrar }
import ./fields { Instant, Name, Note, Paging }
import ./history { Changes, History, Stay }
import ./pieces
import ./places
import ./stays { Difference }

pub fn add_routes(edit router: http.Router<Text>) {
  router.change("POST /pieces/:id/corrections", correct)
  router.query("GET /pieces/:id/corrections", list_corrections)
}

data NewCorrection is Json {
  reason: Name,
  amend: List<Amendment> = [],
  add: List<Addition> = [],
  remove: List<Int> = [],
}

// A field that's left out stays as it is. A `left_at` of null reopens the stay.
data Amendment {
  id: Int,
  place_id: Int? = none,
  arrived_at: Instant? = none,
  left_at: Instant?? = none,
  moved_by: Name? = none,
  note: Note? = none,
}

Amendment is Json { null_is_none = false }

fn Amendment.applied_to(self, stay: Stay) -> Stay {
  Stay {
    place_id: @place_id else stay.place_id,
    arrived_at: @arrived_at else stay.arrived_at,
    left_at: if @left_at is some(given) { given } else { stay.left_at },
    moved_by: @moved_by else stay.moved_by,
    recorded_by: stay.recorded_by,
    note: @note else stay.note,
  }
}

data Addition is Json {
  place_id: Int,
  arrived_at: Instant,
  left_at: Instant? = none,
  moved_by: Name? = none,
  note: Note = "",
}

fn Addition.to_stay(self, recorded_by: Str) -> Stay {
  Stay {
    place_id: @place_id,
    arrived_at: @arrived_at,
    left_at: @left_at,
    moved_by: @moved_by else recorded_by,
    recorded_by,
    note: @note,
  }
}

data Correction is Json, Row {
  id: Id<Corrections>,
  piece_id: Int,
  reason: Text,
  corrected_by: Text,
  corrected_at: Moment,
  stays: json.AsText<Difference>,
}

// These stays are part of the correction's own row, so its reply can be repeated once they're gone.
Correction is row_ids.Searchable { skip stays }

fn correct(registrar: Registrar, edit tx: Tx, id: Int, new: NewCorrection) -> Created<Correction> {
  _ = pieces.find(registrar, edit tx, id)
  new.check()
  place_ids = new.amend.filter_map(each => each.place_id) + new.add.map(each => each.place_id)
  for place_id in Set.of(place_ids) { places.check_exists(registrar, edit tx, place_id) }

  name = access.name_of(edit tx, registrar.id)
  var added = Changes()
  for addition in new.add { added[stays.new_id(edit tx)] = addition.to_stay(name) }

  difference = stays.correct(registrar, edit tx, id, stored => new.changes_to(stored, added))
  Created(row.required(tx.execute_one<Correction>("""
    insert into {access.corrections(registrar)} (piece_id, reason, corrected_by, corrected_at, stays)
    values ({id}, {new.reason}, {name}, {Clock.now()}, {json.AsText(difference)}) returning *
    """)))
}

fn NewCorrection.check(self) {
  named = @amend.map(each => each.id) + @remove
  error.check(named.size + @add.size > 0, "a correction has to amend, add or remove a stay")
  error.check(Set.of(named).size == named.size, "a correction can name each stay only once")

  for amendment in @amend {
    if amendment.arrived_at is some(at) { fields.check_has_happened("arrived_at", at) }
    if amendment.left_at is some(some(at)) { fields.check_has_happened("left_at", at) }
  }

  for addition in @add {
    fields.check_has_happened("arrived_at", addition.arrived_at)
    if addition.left_at is some(at) { fields.check_has_happened("left_at", at) }
  }
}

fn NewCorrection.changes_to(self, stored: History, added: Changes) -> Changes {
  var changes = copy added
  for amendment in @amend {
    changes[amendment.id] = amendment.applied_to(stay_in(stored, amendment.id))
  }

  for id in @remove {
    _ = stay_in(stored, id)
    changes[id] = none
  }

  changes
}

fn stay_in(stored: History, id: Int) -> Stay {
  stored.stays.get(id) else fail error.conflict("this piece has no stay {id}", code: "no_such_stay")
}

fn list_corrections(
  registrar: Registrar,
  edit tx: Tx,
  id: Int,
  paging: Paging,
) -> Page<Correction> {
  _ = pieces.find(registrar, edit tx, id)
  rows = access.corrections(registrar).where("piece_id = {id}")
  tx.page<Correction>(rows, "id", paging.page())
}
