const vault = 10
const lab = 20
const hall = 30
const new_ids = NewIds { there: 8, back: 9 }

fn hour(n: Int) -> Moment { Moment.epoch() + 1h * n }

fn stay(place_id: Int, from: Int, to: Int? = none) -> Stay {
  Stay {
    place_id,
    arrived_at: hour(from),
    left_at: to.map(n => hour(n)),
    moved_by: "Bo",
    recorded_by: "admin",
    note: "crated",
  }
}

fn new_stay(place_id: Int, from: Int, to: Int? = none) -> Stay {
  Stay { ..stay(place_id, from, to), moved_by: "Ann", recorded_by: "rita", note: "cleaning" }
}

fn form(place_id: Int, at: Int, until: Int? = none, from_place_id: Int? = none) -> Form {
  Form {
    place_id,
    at: hour(at),
    until: until.map(n => hour(n)),
    from_place_id,
    moved_by: "Ann",
    recorded_by: "rita",
    note: "cleaning",
  }
}

// Stay 2 comes first, since nothing keeps a history in order of time. Hours 6 to 10 are a gap.
fn with_gap() -> History {
  History { stays: Map.of_pairs([(2, stay(hall, 10)), (1, stay(vault, 0, 6))]) }
}

fn changes_for(given: Form) -> Changes { given.changes_to(with_gap(), new_ids) }

fn changes_of(pairs: [(Int, Stay?)]) -> Changes { Map.of_pairs(pairs) }

test "a form cuts a stay short, and the piece goes back if there's time left" {
  expect changes_for(form(lab, 2, 4))
    == changes_of([(1, stay(vault, 0, 2)), (8, new_stay(lab, 2, 4)), (9, new_stay(vault, 4, 6))])
  expect changes_for(form(lab, 12, 14))
    == changes_of([(2, stay(hall, 10, 12)), (8, new_stay(lab, 12, 14)), (9, new_stay(hall, 14))])
}

test "a form can take the rest of a stay" {
  expect changes_for(form(lab, 2, each(none, 6)))
    == changes_of([(1, stay(vault, 0, 2)), (8, new_stay(lab, 2, 6))])
  expect changes_for(form(lab, 12)) == changes_of([(2, stay(hall, 10, 12)), (8, new_stay(lab, 12))])
}

test "a form in a gap adds one stay, and isn't contradicted or joined to its neighbors" {
  expect changes_for(form(vault, 6, 8, lab)) == changes_of([(8, new_stay(vault, 6, 8))])
  expect changes_for(form(hall, 7, each(none, 10))) == changes_of([(8, new_stay(hall, 7, 10))])
  expect changes_for(form(lab, -3)) == changes_of([(8, new_stay(lab, -3, 0))])
  expect form(lab, 1).changes_to(History {}, new_ids) == changes_of([(8, new_stay(lab, 1))])
}

test "a form that doesn't fit gets the first obstacle that applies" {
  expect changes_for(form(vault, each(0, 2), 99, lab)) fails Obstacle.already_there
  expect changes_for(form(lab, 0, 1, hall)) fails Obstacle.crosses_move
  expect changes_for(form(lab, 2, 7, hall)) fails Obstacle.crosses_move
  expect changes_for(form(lab, 6, 11)) fails Obstacle.crosses_move
  expect changes_for(form(lab, 2, 6, hall)) fails Obstacle.not_from_there
}
