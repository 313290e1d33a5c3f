// What a paper form does to one piece's history. Nothing here knows about HTTP or the database.
import json { Json }
import ./history { Changes, History, Stay }

// The form's own stay begins at `at`. Without `until`, it lasts as long as it can.
pub data Form {
  place_id: Int,
  at: Moment,
  until: Moment?,
  from_place_id: Int?,
  moved_by: Text,
  recorded_by: Text,
  note: Text,
} where if until is some(end) { at < end }

// Why a form doesn't fit a piece. If several apply, the first is given.
pub type Obstacle = no_such_piece | already_there | crosses_move | not_from_there
pub Obstacle is Json

// Unused ids, for the stay in the form's place and for the one that follows if the piece goes back.
pub data NewIds { there: Int, back: Int }

// The stay or the gap that an instant falls in. A gap has no `stay_id`.
data Span { stay_id: Int?, end: Moment? }

fn span_at(stored: History, instant: Moment) -> Span {
  var next_arrival: Moment? = none
  for id, stay in stored.stays {
    if stay.arrived_at > instant {
      next_arrival = min(stay.arrived_at, next_arrival else stay.arrived_at)
    } else if not stay.has_ended_by(instant) {
      return Span { stay_id: id, end: stay.left_at }
    }
  }

  Span { stay_id: none, end: next_arrival }
}

// Returns the correction that enters the form, or fails with what's in the way.
pub fn Form.changes_to(self, stored: History, ids: NewIds) -> Changes {
  require ids.there != ids.back
    and not stored.stays.has(ids.there)
    and not stored.stays.has(ids.back)

  span = span_at(stored, @at)
  if span.stay_id is some(id) {
    was = stored.stays[id]
    if was.place_id == @place_id { fail Obstacle.already_there }
    if was.arrived_at == @at { fail Obstacle.crosses_move }
  }

  if @until is some(until) and span.end is some(end) and until > end { fail Obstacle.crosses_move }

  var changes = Changes()
  changes[ids.there] = @new_stay(@place_id, @at, @until else span.end)
  id = span.stay_id else return changes

  was = stored.stays[id]
  if @from_place_id is some(from) and from != was.place_id { fail Obstacle.not_from_there }
  changes[id] = Stay { ..was, left_at: @at }
  if @until is some(until) and not was.has_ended_by(until) {
    changes[ids.back] = @new_stay(was.place_id, until, was.left_at)
  }

  changes
}

fn Form.new_stay(self, place_id: Int, arrived_at: Moment, left_at: Moment?) -> Stay {
  Stay {
    place_id,
    arrived_at,
    left_at,
    moved_by: @moved_by,
    recorded_by: @recorded_by,
    note: @note,
  }
}
