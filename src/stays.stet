// The stored histories. Every write to one goes through `update` or `enter_form`, which lock each
// piece's stays as a group, so two desks that change the same piece take turns.
import error
import json { Json }
import sql { Row }
import server/db { Tx }
import server/db_group
import server/row_ids { Id }
import ./access { Registrar, Stays }
import ./form_rules { Form, NewIds, Obstacle }
import ./history { Changes, History, Refusal, Stay }

// A stay as replies show it.
pub data StayView is Row {
  id: Id<Stays>,
  piece_id: Int,
  place_id: Int,
  arrived_at: Moment,
  left_at: Moment?,
  moved_by: Text,
  recorded_by: Text,
  note: Text,
}

pub StayView is Json { writes_null = true }

// The view has every field of the stay, as it is.
pub spec fn shows(view: StayView, stay: Stay) -> Bool {
  stay == Stay {
    place_id: view.place_id,
    arrived_at: view.arrived_at,
    left_at: view.left_at,
    moved_by: view.moved_by,
    recorded_by: view.recorded_by,
    note: view.note,
  }
}

spec fn lists(views: [StayView], id: Int, stay: Stay) -> Bool {
  any view in views { view.id == Id<Stays>(id) and shows(view, stay) }
}

fn view_of(piece_id: Int, id: Int, stay: Stay) -> StayView {
  claim result.piece_id == piece_id and result.id == Id<Stays>(id) and shows(result, stay)

  Stay { place_id, arrived_at, left_at, moved_by, recorded_by, note } = stay
  StayView {
    id: Id<Stays>(id),
    piece_id,
    place_id,
    arrived_at,
    left_at,
    moved_by,
    recorded_by,
    note,
  }
}

pub fn new_id(edit tx: Tx) -> Int { db_group.next_id(edit tx, "stay (id)") }

pub fn record_move(edit tx: Tx, piece_id: Int, next: Stay) -> StayView {
  claim before update(_, changed, _) { changed == piece_id }
  claim before History.record_move(_, _, added) { added == next }
  claim if succeeds { History.record_move returned _ }
  claim if succeeds { result.piece_id == piece_id and shows(result, next) }

  // No record of a move's difference is kept, so it has to replace nothing, and add just this stay.
  claim if succeeds { update.calls.size == 1 }
  claim if succeeds {
    last update returned made and made.before.is_empty() and made.after == [result]
  }

  id = new_id(edit tx)
  added = view_of(piece_id, id, next)
  _ = update(edit tx, piece_id, stored => {
    stored.record_move(id, next)
    Difference { before: [], after: [added] }
  })

  added
}

// The stays that a correction named, as they were and as it left them. It's saved as JSON.
pub data Difference { before: List<StayView>, after: List<StayView> }
pub Difference is Json { is_saved = true }

// `changes_to` is given the history as it is once it's locked.
pub fn correct(
  _: Registrar,
  edit tx: Tx,
  piece_id: Int,
  changes_to: pure fn(History) -> Changes fails error.Error,
) -> Difference {
  claim before update(_, changed, _) { changed == piece_id }
  claim before make_changes(_, shown, _) { shown == piece_id }
  claim if succeeds { last make_changes returned made and made == result }
  claim if succeeds {
    update.calls.size == 1 and (last update returned kept and kept == result)
  }

  update(edit tx, piece_id, stored => {
    changes = changes_to(stored)
    make_changes(edit stored, piece_id, changes)
  })
}

pub type Outcome = made(Difference) | refused(Obstacle)

// Corrects each piece that the form fits, and returns every piece's outcome by its id. If any was
// refused, the caller has to roll back the others. All of the locks are taken first, and together,
// so the pieces' order can't cause a deadlock.
pub fn enter_form(_: Registrar, edit tx: Tx, piece_ids: [Int], form: Form) -> Map<Int, Outcome> {
  claim before apply_form(_, _, applied) { applied == form }

  var targets = List<Target>()
  for piece_id in piece_ids {
    targets.push(Target { piece_id, ids: NewIds { there: new_id(edit tx), back: new_id(edit tx) } })
  }

  outcomes = db_group.update_each(
    edit tx,
    targets,
    History {},
    (stored, groups, target) => groups.add(
      key_of(target.piece_id),
      edit stored,
      declare_tables,
      is_valid,
    ),
    (stored, target) => (target.piece_id, apply_form(edit stored, target, form)),
  ) catch Refusal(refusal) {
    fail error_for(refusal)
  }

  Map.of_pairs(outcomes)
}

data Target { piece_id: Int, ids: NewIds }

fn apply_form(edit stored: History, target: Target, form: Form) -> Outcome {
  // It's refused exactly when something is in the way, and then changes nothing.
  claim if history.is_sound(old stored) {
    succeeds and match result {
      :made(_) => form_rules.first_obstacle(old stored, form) is none
      :refused(obstacle) => form_rules.first_obstacle(old stored, form) == some(obstacle)
    }
  }

  claim if fails or result is :refused(_) { identical(stored, old stored) }

  // It removes no move, and leaves each one's time, place, names and note.
  claim every id, was in (old stored).stays {
    stored.stays.get(id) is some(now) and now == Stay { ..was, left_at: now.left_at }
  }

  // It adds the stay that the form describes, and changes where the piece was at no other time.
  claim if history.is_sound(old stored) and succeeds and result is :made(_) {
    stored.stays.get(target.ids.there) is some(visit)
      and form_rules.is_visit(old stored, form, visit)
      and form_rules.differs_only_during(visit, old stored, stored)
  }

  claim every id, stay in stored.stays {
    (old stored).stays.has(id) or form_rules.is_signed(form, stay)
  }

  // What it returns is the record of what it did, from the function that checks that.
  claim if succeeds and result is :made(difference) {
    last keep_rules returned kept and kept == difference
  }

  changes = form.changes_to(stored, target.ids) catch obstacle { return :refused(obstacle) }
  :made(keep_rules(edit stored, same => make_changes(edit same, target.piece_id, changes)))
}

fn make_changes(edit stored: History, piece_id: Int, changes: Changes) -> Difference {
  claim if succeeds { History.correct returned _ }
  claim if succeeds {
    is_excerpt(result.before, piece_id, old stored, changes.keys())
      and is_excerpt(result.after, piece_id, stored, changes.keys())
  }

  // It changes no stay without returning what that was.
  claim every id, was in (old stored).stays {
    stored.stays.get(id) == some(was) or succeeds and lists(result.before, id, was)
  }

  before = views_of(piece_id, stored, changes.keys())
  stored.correct(changes)
  Difference { before, after: views_of(piece_id, stored, changes.keys()) }
}

// The views show each stay of the history that has one of these ids, and nothing else.
spec fn is_excerpt(views: [StayView], piece_id: Int, stored: History, ids: [Int]) -> Bool {
  has_all = every id in ids {
    if stored.stays.get(id) is some(stay) { lists(views, id, stay) }
  }

  has_all and every view in views {
    view.piece_id == piece_id and any id in ids {
      view.id == Id<Stays>(id) and stored.stays.get(id) is some(stay) and shows(view, stay)
    }
  }
}

// Returns those of the stays that the history has, in order of time.
fn views_of(piece_id: Int, stored: History, ids: [Int]) -> List<StayView> {
  claim is_excerpt(result, piece_id, stored, ids)

  views = ids.filter_map(id => view_of(piece_id, id, try stored.stays.get(id)))
  views.sorted_by(view => view.arrived_at)
}

// A change returns the stays that it replaced, and what it put in their place.
type Change = pure fn(edit History) -> Difference fails Refusal | error.Error

fn update(edit tx: Tx, piece_id: Int, change: Change) -> Difference {
  claim if succeeds { last keep_rules returned kept and kept == result }

  key = key_of(piece_id)
  (answer, _) = db_group.update(edit tx, key, History {}, declare_tables, is_valid, stored => {
    keep_rules(edit stored, change)
  }) catch Refusal(refusal) {
    fail error_for(refusal)
  }

  answer
}

fn key_of(piece_id: Int) -> db_group.Key { db_group.key(["{piece_id}"]) }

fn declare_tables(edit stored: History, edit tables: db_group.Tables) {
  tables.rows("stay (piece_id, id)", edit stored.stays)
}

fn is_valid(stored: History) -> Bool { stored.fault() is none }

// These are proved for each change that the program passes, including any that's added later.
fn keep_rules(edit stored: History, change: Change) -> Difference {
  claim if succeeds and history.is_sound(old stored) { history.is_sound(stored) }

  // Nothing that was recorded is lost. A stay is left as it was, or it's ended by the piece's next
  // move, or it's returned to be kept.
  claim if succeeds {
    every id, was in (old stored).stays {
      stored.stays.get(id) == some(was)
        or is_ended_by_move(stored, id, was)
        or lists(result.before, id, was)
    }
  }

  // What it returns is what it did. Each stay that it says it wrote is in the history, and each
  // that it says it replaced is gone, unless it was written again.
  claim if succeeds {
    every view in result.after {
      stored.stays.get(view.id.value) is some(stay) and shows(view, stay)
    }
  }

  claim if succeeds {
    every view in result.before {
      stored.stays.get(view.id.value) is none or result.after.any(now => now.id == view.id)
    }
  }

  // It adds no stay without saying so.
  claim if succeeds {
    every id, stay in stored.stays { (old stored).stays.has(id) or lists(result.after, id, stay) }
  }

  change(edit stored)
}

spec fn is_ended_by_move(stored: History, id: Int, was: Stay) -> Bool {
  was.left_at is none and any _, next in stored.stays {
    stored.stays.get(id) == some(Stay { ..was, left_at: next.arrived_at })
  }
}

fn error_for(refusal: Refusal) -> error.Error {
  match refusal {
    :no_time(start) =>
      error.conflict("the stay from {start} has to end after it begins", code: "no_time")
    :two_places(instant) =>
      error.conflict("the piece would be in two places at {instant}", code: "two_places")
    :already_there(id) =>
      error.conflict("the piece is already there, in stay {id}", code: "already_there")
    :before_last_move(id) => error.conflict(
      "that time isn't after stay {id}, so a registrar has to enter the move as a correction",
      code: "before_last_move",
    )
  }
}
