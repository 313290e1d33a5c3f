fn hour(n: Int) -> Moment { Moment.epoch() + 1h * n }

fn stay(place_id: Int, from: Int, to: Int? = none) -> Stay {
  Stay {
    place_id,
    arrived_at: hour(from),
    left_at: to.map(n => hour(n)),
    moved_by: "Ann",
    recorded_by: "ann",
    note: "",
  }
}

fn history_of(stays: [(Int, Stay)]) -> History { History { stays: Map.of_pairs(stays) } }

test "a move ends the open stay" {
  var history = History {}
  history.record_move(1, stay(10, 0))
  history.record_move(2, stay(20, 5))
  expect history == history_of([(1, stay(10, 0, 5)), (2, stay(20, 5))])
}

test "a move leaves the names and the note of the stay that it ends" {
  first = Stay { ..stay(10, 0), moved_by: "Bo", recorded_by: "rita", note: "Crate 7" }
  var history = history_of([(1, first)])
  history.record_move(2, Stay { ..stay(20, 5), note: "Unpacked" })
  expect history.stays[1] == Stay { ..first, left_at: hour(5) }
}

test "a move can follow a stay that has ended, with or without a gap" {
  from = each(5, 8)
  var history = history_of([(1, stay(10, 0, 5))])
  history.record_move(2, stay(10, from))
  expect history == history_of([(1, stay(10, 0, 5)), (2, stay(10, from))])
}

test "a move that isn't after the last one is refused" {
  var history = history_of([(1, stay(10, 0, 5)), (2, stay(20, 5))])
  expect history.record_move(3, stay(30, each(-1, 0, 3, 5))) fails Refusal.before_last_move(2)
  expect history.record_move(3, stay(20, 6)) fails Refusal.already_there(2)
}

fn two_rooms() -> History { history_of([(1, stay(10, 0, 5)), (2, stay(20, 5))]) }

fn changes_of(pairs: [(Int, Stay?)]) -> Changes { Map.of_pairs(pairs) }

test "the time of a move is corrected on both of its sides at once" {
  var history = two_rooms()
  expect history.correct(changes_of([(2, stay(20, 4))])) fails Refusal.two_places(_)
  expect history == two_rooms()
  expect history.changed_by(changes_of([(2, stay(20, 4))])).fault() == :two_places(hour(4))

  history.correct(changes_of([(1, stay(10, 0, 4)), (2, stay(20, 4))]))
  expect history == history_of([(1, stay(10, 0, 4)), (2, stay(20, 4))])
}

test "a correction can remove a stay, and reopen the one before it" {
  var history = two_rooms()
  history.correct(changes_of([(1, stay(10, 0)), (2, none)]))
  expect history == history_of([(1, stay(10, 0))])
}

test "a stay can't end before it begins, or as it does" {
  var history = two_rooms()
  expect history.correct(changes_of([(1, stay(10, 0, each(-1, 0)))])) fails Refusal.no_time(_)
}

// This tries ties, unsorted stays and several open ones, and counts the places hour by hour.
test "three stays are accepted exactly when no hour has two of them" {
  var spans = List<(Int, Int?)>()
  for from in 0..4 {
    spans.push((from, none))
    for to in from + 1..=4 { spans.push((from, to)) }
  }

  for a in spans {
    for b in spans {
      for c in spans {
        is_doubled =
          [0, 1, 2, 3, 4].any(n => { [a, b, c].count(((from, to)) => from <= n < (to else 5)) > 1 })
        history =
          history_of([(1, stay(1, a.0, a.1)), (2, stay(2, b.0, b.1)), (3, stay(3, c.0, c.1))])
        expect (history.fault() is not none) == is_doubled
      }
    }
  }
}
