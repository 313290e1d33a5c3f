// One piece's history, and the two ways in which it can change. Nothing here knows about HTTP or
// the database.
import sql { Row }

// A move to a place, and the time that the piece then spent there. It includes `arrived_at` but not
// `left_at`, so at the instant of a move the piece is in its new place. It's open, with no
// `left_at`, while the piece is still there.
pub data Stay is Row {
  place_id: Int,
  arrived_at: Moment,
  left_at: Moment?,
  moved_by: Text,
  recorded_by: Text,
  note: Text,
}

// A piece's stays, by their ids.
pub data History { stays: Map<Int, Stay> = Map() }

pub type Refusal =
  | no_time(Moment)        // The stay that begins then would end before it began, or as it began.
  | two_places(Moment)     // Two stays would contain this instant.
  | already_there(Int)     // A move is to the place of this open stay.
  | before_last_move(Int)  // A move isn't after all that's recorded, and this is the latest stay.

// ## The terms of the claims
// These are written apart from the code, so that a slip there makes a proof fail.

pub spec fn contains(stay: Stay, instant: Moment) -> Bool {
  stay.arrived_at <= instant and not (stay.left_at is some(left) and left <= instant)
}

// If two stays share any instant, they share the start of one of them. So this says that none do,
// as `never_in_two_places` shows.
pub spec fn is_sound(history: History) -> Bool {
  every id, stay in history.stays {
    contains(stay, stay.arrived_at) and every other_id, other in history.stays {
      id == other_id or not contains(other, stay.arrived_at)
    }
  }
}

pub proof fn never_in_two_places(history: History, instant: Moment) {
  require is_sound(history)
  claim every id, stay in history.stays {
    every other_id, other in history.stays {
      if contains(stay, instant) and contains(other, instant) { id == other_id }
    }
  }
}

// ## Recording a move

// Ends the piece's open stay, if it has one, and adds `next` under a new id.
pub fn History.record_move(edit self, id: Int, next: Stay) {
  require not @stays.has(id)
  require next.left_at is none

  claim if is_sound(old self) { is_sound(self) }
  claim if fails { identical(self, old self) }

  // It's accepted exactly when it's later than all that's recorded, and goes somewhere else.
  claim succeeds == every _, stay in (old self).stays {
    stay.arrived_at < next.arrived_at and match stay.left_at {
      some(left) => left <= next.arrived_at
      none => stay.place_id != next.place_id
    }
  }

  claim if succeeds { @stays.get(id) == some(next) }
  claim every other: Int {
    other == id or @stays.has(other) == (old self).stays.has(other)
  }

  // Each earlier stay keeps its place, and every instant that it had before the move.
  claim every other, was in (old self).stays {
    @stays.get(other) is some(now) and now.place_id == was.place_id and every instant: Moment {
      if instant < next.arrived_at { contains(now, instant) == contains(was, instant) }
    }
  }

  // It rewrites nothing that was recorded. All that it does to an earlier stay is end an open one.
  claim if succeeds {
    every other, was in (old self).stays {
      @stays.get(other) == some(Stay { ..was, left_at: was.left_at else next.arrived_at })
    }
  }

  // A courier can try one date after another, so a refusal mustn't say which stay a date was in.
  claim if fails Refusal.before_last_move(named) {
    @stays.get(named) is some(latest)
      and every _, stay in @stays { stay.arrived_at <= latest.arrived_at }
  }

  for other, stay in @stays {
    if stay.arrived_at >= next.arrived_at { fail Refusal.before_last_move(@latest_id()) }
    match stay.left_at {
      some(left) => if left > next.arrived_at { fail Refusal.before_last_move(@latest_id()) }
      none => if stay.place_id == next.place_id { fail Refusal.already_there(other) }
    }
  }

  for _, edit stay in @stays {
    if stay.left_at is none { stay.left_at = next.arrived_at }
  }

  @stays[id] = next
}

fn History.latest_id(self) -> Int {
  entries = @stays.entry_list()
  latest = entries.max_by(entry => entry.value.arrived_at) else panic("the piece has a stay")
  latest.key
}

// ## Correcting the past

// Returns what's wrong with the history, if anything is. Sorting keeps this quick for a long one.
pub fn History.fault(self) -> Refusal? {
  claim (result is none) == is_sound(self)

  in_order = @stays.entry_list().sorted_by(entry => entry.value.arrived_at)
  for at, entry in in_order {
    invariant every i in 0..at {
      contains(in_order[i].value, in_order[i].value.arrived_at) and every j in 0..i {
        in_order[j].value.left_at is some(left) and left <= in_order[i].value.arrived_at
      }
    }

    if entry.value.has_ended_by(entry.value.arrived_at) { return :no_time(entry.value.arrived_at) }
    if at > 0 and not in_order[at - 1].value.has_ended_by(entry.value.arrived_at) {
      return :two_places(entry.value.arrived_at)
    }
  }

  none
}

pub fn Stay.has_ended_by(self, instant: Moment) -> Bool {
  @left_at is some(left) and left <= instant
}

// What each stay that a correction names is to become. None removes it.
pub type Changes = Map<Int, Stay?>

// Returns the history as it would be after these changes, whether or not that's sound.
pub fn History.changed_by(self, changes: Changes) -> History {
  claim every id: Int {
    result.stays.get(id) == if changes.get(id) is some(change) { change } else { @stays.get(id) }
  }

  var stays = copy @stays
  for id, change in changes {
    match change {
      some(stay) => stays[id] = stay
      none => _ = stays.swap_remove(id)
    }
  }

  History { stays }
}

// Makes all of the changes or none. They're judged together, since correcting the time of one move
// changes both the stay that it ended and the one that it began.
pub fn History.correct(edit self, changes: Changes) {
  claim succeeds == is_sound((old self).changed_by(changes))
  claim if succeeds { is_sound(self) and self == (old self).changed_by(changes) }
  claim if fails { identical(self, old self) }

  corrected = @changed_by(changes)
  if corrected.fault() is some(refusal) { fail refusal }
  self = corrected
}
