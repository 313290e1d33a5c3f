// What a paper form does to one piece's history. Nothing here knows about HTTP or the database.
import json { Json }
import ./history { Changes, History, Stay, contains, is_sound }

// The form's own stay begins at `at`. Without `until`, it lasts as long as it can.
pub data Form {
  place_id: Int,
  at: Moment,
  until: Moment?,
  from_place_id: Int?,
  moved_by: Text,
  recorded_by: Text,
  note: Text,
} where if until is some(end) { at < end }

// Why a form doesn't fit a piece. If several apply, the first is given.
pub type Obstacle = no_such_piece | already_there | crosses_move | not_from_there
pub Obstacle is Json

// Unused ids, for the stay in the form's place and for the one that follows if the piece goes back.
pub data NewIds { there: Int, back: Int }

// ## The terms of the claims
// These are written apart from the code, and don't look for the stay or the gap that `at` is in.

pub spec fn is_in(stored: History, place_id: Int, instant: Moment) -> Bool {
  any _, stay in stored.stays { stay.place_id == place_id and contains(stay, instant) }
}

// The piece arrived somewhere or left, later than `from` and earlier than `to`, if there is one.
spec fn moved_between(stored: History, from: Moment, to: Moment?) -> Bool {
  any _, stay in stored.stays {
    is_between(from, stay.arrived_at, to)
      or stay.left_at is some(left) and is_between(from, left, to)
  }
}

spec fn is_between(from: Moment, instant: Moment, to: Moment?) -> Bool {
  from < instant and not (to is some(end) and end <= instant)
}

pub spec fn first_obstacle(stored: History, form: Form) -> Obstacle? {
  if is_in(stored, form.place_id, form.at) { return :already_there }
  if any _, stay in stored.stays { stay.arrived_at == form.at } { return :crosses_move }
  if form.until is not none and moved_between(stored, form.at, form.until) { return :crosses_move }

  is_elsewhere = form.from_place_id is some(from)
    and any _, stay in stored.stays { contains(stay, form.at) and stay.place_id != from }
  if is_elsewhere { :not_from_there } else { none }
}

pub spec fn is_signed(form: Form, stay: Stay) -> Bool {
  stay.moved_by == form.moved_by and stay.recorded_by == form.recorded_by and stay.note == form.note
}

// The stay is the one that the form describes. Without `until`, it lasts until the piece next
// moved.
pub spec fn is_visit(stored: History, form: Form, visit: Stay) -> Bool {
  ends_at_next_move = not moved_between(stored, form.at, visit.left_at)
    and if visit.left_at is some(end) {
      any _, stay in stored.stays { stay.arrived_at == end or stay.left_at == some(end) }
    }

  visit.place_id == form.place_id
    and visit.arrived_at == form.at
    and if form.until is none { ends_at_next_move } else { visit.left_at == form.until }
}

pub spec fn differs_only_during(visit: Stay, was: History, now: History) -> Bool {
  every place_id: Int, instant: Moment {
    contains(visit, instant) or is_in(now, place_id, instant) == is_in(was, place_id, instant)
  }
}

// ## Fitting a form to a history

// The stay or the gap that an instant falls in. A gap has no `stay_id`.
data Span { stay_id: Int?, end: Moment? }

fn span_at(stored: History, instant: Moment) -> Span {
  claim if result.stay_id is some(id) {
    stored.stays.get(id) is some(stay) and contains(stay, instant) and result.end == stay.left_at
  }

  claim if result.stay_id is none {
    every _, stay in stored.stays {
      not contains(stay, instant) and not is_between(instant, stay.arrived_at, result.end)
    }
  }

  claim if result.stay_id is none and result.end is some(end) {
    instant < end and any _, stay in stored.stays { stay.arrived_at == end }
  }

  var next_arrival: Moment? = none
  for id, stay in stored.stays {
    if stay.arrived_at > instant {
      next_arrival = min(stay.arrived_at, next_arrival else stay.arrived_at)
    } else if not stay.has_ended_by(instant) {
      return Span { stay_id: id, end: stay.left_at }
    }
  }

  Span { stay_id: none, end: next_arrival }
}

// Returns the correction that enters the form, or fails with what's in the way.
pub fn Form.changes_to(self, stored: History, ids: NewIds) -> Changes {
  require ids.there != ids.back
    and not stored.stays.has(ids.there)
    and not stored.stays.has(ids.back)

  claim if is_sound(stored) { succeeds == (first_obstacle(stored, self) is none) }
  claim if is_sound(stored) and fails Obstacle(obstacle) {
    first_obstacle(stored, self) == some(obstacle)
  }

  // The history takes the correction, which adds the form's stay and moves the piece at no other
  // time.
  claim if is_sound(stored) and succeeds { is_sound(stored.changed_by(result)) }
  claim if is_sound(stored) and succeeds {
    result.get(ids.there) is some(some(visit)) and is_visit(stored, self, visit)
  }

  claim if is_sound(stored) and succeeds and result.get(ids.there) is some(some(visit)) {
    differs_only_during(visit, stored, stored.changed_by(result))
  }

  span = span_at(stored, @at)
  if span.stay_id is some(id) {
    was = stored.stays[id]
    if was.place_id == @place_id { fail Obstacle.already_there }
    if was.arrived_at == @at { fail Obstacle.crosses_move }
  }

  if @until is some(until) and span.end is some(end) and until > end { fail Obstacle.crosses_move }

  var changes = Changes()
  changes[ids.there] = @new_stay(@place_id, @at, @until else span.end)
  id = span.stay_id else return changes

  was = stored.stays[id]
  if @from_place_id is some(from) and from != was.place_id { fail Obstacle.not_from_there }
  changes[id] = Stay { ..was, left_at: @at }
  if @until is some(until) and not was.has_ended_by(until) {
    changes[ids.back] = @new_stay(was.place_id, until, was.left_at)
  }

  changes
}

fn Form.new_stay(self, place_id: Int, arrived_at: Moment, left_at: Moment?) -> Stay {
  Stay {
    place_id,
    arrived_at,
    left_at,
    moved_by: @moved_by,
    recorded_by: @recorded_by,
    note: @note,
  }
}
