// Compares the service with a model, which is a calendar of where the piece is on each day.
import json
import keys { KeyChecks }
import server/scenarios { Reply }
import ./scenes { Gallery, day, with_gallery }

with scenarios
with Keys, KeyChecks = scenes.fake_keys()

type Day = Int where 0 <= it <= 6
type Room = Int where 0 <= it <= 2
type Pick = Int where 0 <= it <= 3

// `to` is the first day that the piece is gone.
data Visit { room: Room, from: Day, to: Day? }

// A Pick chooses one of the stays that there are at the time.
type Edit = add(Visit) | amend(Pick, Visit) | remove(Pick)
type Step = move(Room, Day) | correct(Edit) | correct_two(Edit, Edit)

type Model = Map<Int, Visit>

fn rooms_on(model: Model, n: Int) -> List<Room> {
  model.values().filter(visit => visit.from <= n < (visit.to else 99)).map(visit => visit.room)
}

fn is_possible(model: Model) -> Bool {
  has_time = model.all((_, visit) => visit.from < (visit.to else 99))
  has_time and [0, 1, 2, 3, 4, 5, 6].all(n => rooms_on(model, n).size <= 1)
}

fn Gallery.room(self, room: Room) -> Int { [@hall, @vault, @lab][room] }

fn Gallery.try_move(self, edit model: Model, room: Room, n: Day) {
  var next = copy model
  for _, edit visit in next {
    if visit.to is none { visit.to = n }
  }

  next[-1] = Visit { room, from: n, to: none }
  goes_elsewhere = not rooms_on(model, 98).has(room)
  reply = scenes.move(@desk, @piece, @room(room), day(n))
  expect reply.status() == if is_possible(next) and goes_elsewhere { 201 } else { 409 }
  if reply.status() == 201 { model = @with_stored_ids(next) }
}

fn Gallery.members_of(self, visit: Visit) -> Text {
  left_at = if visit.to is some(to) { json.encode(day(to)) } else { "null" }
  "\"place_id\":{@room(visit.room)},\"arrived_at\":\"{day(visit.from)}\",\"left_at\":{left_at}"
}

fn Gallery.try_correction(self, edit model: Model, edits: [Edit]) {
  var next = copy model, unused = model.keys()
  var added = List<Text>(), amended = List<Text>(), removed = List<Int>()
  for at, each_edit in edits {
    match each_edit {
      :add(visit) => {
        next[-1 - at] = visit
        added.push("\{{@members_of(visit)}}")
      }
      :amend(pick, visit) => if not unused.is_empty() {
        id = unused.remove(pick % unused.size)
        next[id] = visit
        amended.push("\{\"id\":{id},{@members_of(visit)}}")
      }
      :remove(pick) => if not unused.is_empty() {
        id = unused.remove(pick % unused.size)
        _ = next.swap_remove(id)
        removed.push(id)
      }
    }
  }

  reply = @desk.post(
    "/pieces/{@piece}/corrections",
    """
      \{"reason":"Late form","add":[{added.join(",")}],"amend":[{amended.join(",")}],
      "remove":{json.encode(removed)}}
      """,
  )
  is_empty = added.is_empty() and amended.is_empty() and removed.is_empty()
  expect reply.status() == if is_empty { 400 } else if is_possible(next) { 201 } else { 409 }
  if reply.status() == 201 { model = @with_stored_ids(next) }
}

// The service chooses the ids, and lists the stays in order of time.
fn Gallery.with_stored_ids(self, model: Model) -> Model {
  ids = scenes.listed(@desk.get("/pieces/{@piece}/stays"), "id")
  visits = model.values().sorted_by(visit => visit.from)
  expect ids.size == visits.size
  Map.of_pairs(List.filled_by(ids.size, i => (ids[i], visits[i])))
}

test "moves and corrections agree with a calendar" (steps: [Step; 12]) {
  set_time_limit(5m)
  with_gallery(g => {
    var model = Model()
    for at, step in steps {
      match step {
        :move(room, n) => g.try_move(edit model, room, n)
        :correct(only) => g.try_correction(edit model, [only])
        :correct_two(first, second) => g.try_correction(edit model, [first, second])
      }

      if at % 4 == 3 { g.expect_same_as(model) }
    }
  })
}

fn Gallery.expect_same_as(self, model: Model) {
  for n in -1..=6 {
    place = rooms_on(model, n).first().map(room => @room(room))
    expect scenes.place_at(@desk, @piece, day(n)) == place
    expect (scenes.pieces_in(@desk, @hall, day(n)) == [@piece]) == (place == @hall)
  }
}
