// The stored histories. Every write to one goes through `update`, which locks the piece's stays as
// a group, so two desks that change the same piece take turns.
import error
import json { Json }
import sql { Row }
import server/db { Tx }
import server/db_group
import server/row_ids { Id }
import ./access { Registrar, Stays }
import ./history { Changes, History, Refusal, Stay }

// A stay as replies show it.
pub data StayView is Row {
  id: Id<Stays>,
  piece_id: Int,
  place_id: Int,
  arrived_at: Moment,
  left_at: Moment?,
  moved_by: Text,
  recorded_by: Text,
  note: Text,
}

pub StayView is Json { writes_null = true }

fn view_of(piece_id: Int, id: Int, stay: Stay) -> StayView {
  Stay { place_id, arrived_at, left_at, moved_by, recorded_by, note } = stay
  StayView {
    id: Id<Stays>(id),
    piece_id,
    place_id,
    arrived_at,
    left_at,
    moved_by,
    recorded_by,
    note,
  }
}

pub fn new_id(edit tx: Tx) -> Int { db_group.next_id(edit tx, "stay (id)") }

pub fn record_move(edit tx: Tx, piece_id: Int, next: Stay) -> StayView {
  id = new_id(edit tx)
  update(edit tx, piece_id, stored => stored.record_move(id, next))
  view_of(piece_id, id, next)
}

// The stays that a correction named, as they were and as it left them. It's saved as JSON.
pub data Difference { before: List<StayView>, after: List<StayView> }
pub Difference is Json { is_saved = true }

// `changes_to` is given the history as it is once it's locked.
pub fn correct(
  _: Registrar,
  edit tx: Tx,
  piece_id: Int,
  changes_to: pure fn(History) -> Changes fails error.Error,
) -> Difference {
  update(edit tx, piece_id, stored => {
    changes = changes_to(stored)
    before = views_of(piece_id, stored, changes.keys())
    stored.correct(changes)
    Difference { before, after: views_of(piece_id, stored, changes.keys()) }
  })
}

// Returns those of the stays that the history has, in order of time.
fn views_of(piece_id: Int, stored: History, ids: [Int]) -> List<StayView> {
  views = ids.filter_map(id => view_of(piece_id, id, try stored.stays.get(id)))
  views.sorted_by(view => view.arrived_at)
}

type Change<T> = pure fn(edit History) -> T fails Refusal | error.Error

fn update<T: Owned>(edit tx: Tx, piece_id: Int, change: Change<T>) -> T {
  key = db_group.key(["{piece_id}"])
  (answer, _) = db_group.update(edit tx, key, History {}, declare_tables, is_valid, stored => {
    keep_sound(edit stored, change)
  }) catch Refusal(refusal) {
    fail error_for(refusal)
  }

  answer
}

fn declare_tables(edit stored: History, edit tables: db_group.Tables) {
  tables.rows("stay (piece_id, id)", edit stored.stays)
}

fn is_valid(stored: History) -> Bool { stored.fault() is none }

// This is proved for each change that the program passes, including any that's added later.
fn keep_sound<T: Owned>(edit stored: History, change: Change<T>) -> T {
  claim if succeeds and history.is_sound(old stored) { history.is_sound(stored) }

  change(edit stored)
}

fn error_for(refusal: Refusal) -> error.Error {
  match refusal {
    :no_time(start) =>
      error.conflict("the stay from {start} has to end after it begins", code: "no_time")
    :two_places(instant) =>
      error.conflict("the piece would be in two places at {instant}", code: "two_places")
    :already_there(id) =>
      error.conflict("the piece is already there, in stay {id}", code: "already_there")
    :before_last_move(id) => error.conflict(
      "that time isn't after stay {id}, so a registrar has to enter the move as a correction",
      code: "before_last_move",
    )
  }
}
