// Recording a move as it happens, or soon after.
import json { Json }
import server/db { Tx }
import server/http { Created }
import server/verbs { Verbs }
import ./access { Registrar }
import ./accounts
import ./fields { Instant, Name, Note }
import ./history { Stay }
import ./pieces
import ./places
import ./stays { StayView }

pub fn add_routes(edit router: http.Router<Text>) {
  router.change("POST /pieces/:id/moves", record_move)
}

// If they're left out, `at` is now, and `moved_by` is the caller.
data NewMove is Json { place_id: Int, at: Instant? = none, moved_by: Name? = none, note: Note = "" }

fn record_move(registrar: Registrar, edit tx: Tx, id: Int, new: NewMove) -> Created<StayView> {
  claim if succeeds { stays.record_move returned _ }

  // It records the move that was sent, for this piece, signed with the caller's name.
  claim before stays.record_move(_, piece_id, next) {
    piece_id == id
      and next.place_id == new.place_id
      and next.note == new.note
      and next.arrived_at == (new.at else next.arrived_at)
      and next.moved_by == (new.moved_by else next.recorded_by)
      and (last accounts.name_of(_, registrar.id) returned name and next.recorded_by == name)
  }

  _ = pieces.find(registrar, edit tx, id)
  places.check_exists(registrar, edit tx, new.place_id)
  arrived_at = new.at else Clock.now()
  fields.check_has_happened("at", arrived_at)

  recorded_by = accounts.name_of(edit tx, registrar.id)
  next = Stay {
    place_id: new.place_id,
    arrived_at,
    left_at: none,
    moved_by: new.moved_by else recorded_by,
    recorded_by,
    note: new.note,
  }

  Created(stays.record_move(edit tx, id, next))
}
