// One piece's history, and the two ways in which it can change. Nothing here knows about HTTP or
// the database.
import sql { Row }

// A move to a place, and the time that the piece then spent there. It includes `arrived_at` but not
// `left_at`, so at the instant of a move the piece is in its new place. It's open, with no
// `left_at`, while the piece is still there.
pub data Stay is Row {
  place_id: Int,
  arrived_at: Moment,
  left_at: Moment?,
  moved_by: Text,
  recorded_by: Text,
  note: Text,
}

// A piece's stays, by their ids.
pub data History { stays: Map<Int, Stay> = Map() }

pub type Refusal =
  | already_there(Int)     // A move is to the place of this open stay.
  | before_last_move(Int)  // A move isn't after all that this stay records.

// ## The terms of the claims
// These are written apart from the code, so that a slip there makes a proof fail.

pub spec fn contains(stay: Stay, instant: Moment) -> Bool {
  stay.arrived_at <= instant and not (stay.left_at is some(left) and left <= instant)
}

// If two stays share any instant, they share the start of one of them. So this says that none do,
// as `never_in_two_places` shows.
pub spec fn is_sound(history: History) -> Bool {
  every id, stay in history.stays {
    contains(stay, stay.arrived_at) and every other_id, other in history.stays {
      id == other_id or not contains(other, stay.arrived_at)
    }
  }
}

pub proof fn never_in_two_places(history: History, instant: Moment) {
  require is_sound(history)
  claim every id, stay in history.stays {
    every other_id, other in history.stays {
      if contains(stay, instant) and contains(other, instant) { id == other_id }
    }
  }
}

// ## Recording a move

// Ends the piece's open stay, if it has one, and adds `next` under a new id.
pub fn History.record_move(edit self, id: Int, next: Stay) {
  require not @stays.has(id)
  require next.left_at is none

  claim if is_sound(old self) { is_sound(self) }
  claim if fails { identical(self, old self) }

  // It's accepted exactly when it's later than all that's recorded, and goes somewhere else.
  claim succeeds == every _, stay in (old self).stays {
    stay.arrived_at < next.arrived_at and match stay.left_at {
      some(left) => left <= next.arrived_at
      none => stay.place_id != next.place_id
    }
  }

  claim if succeeds { @stays.get(id) == some(next) }
  claim every other: Int {
    other == id or @stays.has(other) == (old self).stays.has(other)
  }

  // Each earlier stay keeps its place, and every instant that it had before the move.
  claim every other, was in (old self).stays {
    @stays.get(other) is some(now) and now.place_id == was.place_id and every instant: Moment {
      if instant < next.arrived_at { contains(now, instant) == contains(was, instant) }
    }
  }

  for other, stay in @stays {
    if stay.arrived_at >= next.arrived_at { fail Refusal.before_last_move(other) }
    match stay.left_at {
      some(left) => if left > next.arrived_at { fail Refusal.before_last_move(other) }
      none => if stay.place_id == next.place_id { fail Refusal.already_there(other) }
    }
  }

  for _, edit stay in @stays {
    if stay.left_at is none { stay.left_at = next.arrived_at }
  }

  @stays[id] = next
}
