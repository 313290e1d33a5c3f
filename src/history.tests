fn hour(n: Int) -> Moment { Moment.epoch() + 1h * n }

fn stay(place_id: Int, from: Int, to: Int? = none) -> Stay {
  Stay {
    place_id,
    arrived_at: hour(from),
    left_at: to.map(n => hour(n)),
    moved_by: "Ann",
    recorded_by: "ann",
    note: "",
  }
}

fn history_of(stays: [(Int, Stay)]) -> History { History { stays: Map.of_pairs(stays) } }

test "a move ends the open stay" {
  var history = History {}
  history.record_move(1, stay(10, 0))
  history.record_move(2, stay(20, 5))
  expect history == history_of([(1, stay(10, 0, 5)), (2, stay(20, 5))])
}

test "a move can follow a stay that has ended, with or without a gap" {
  from = each(5, 8)
  var history = history_of([(1, stay(10, 0, 5))])
  history.record_move(2, stay(10, from))
  expect history == history_of([(1, stay(10, 0, 5)), (2, stay(10, from))])
}

test "a move that isn't after the last one is refused" {
  var history = history_of([(1, stay(10, 0, 5)), (2, stay(20, 5))])
  expect history.record_move(3, stay(30, each(-1, 0, 3, 5))) fails Refusal.before_last_move(_)
  expect history.record_move(3, stay(20, 6)) fails Refusal.already_there(2)
}
