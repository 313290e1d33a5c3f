// Corrections and forms as tests send them. These are written apart from the service's own types,
// so they can hold what it should refuse. A field that's none isn't sent.
import json { Json }
import server/scenarios { Reply, TestClient }

// An addition, or with an `id`, an amendment. A `left_at` of `some(none)` is sent as null.
pub data SentStay is Json {
  id: Int? = none,
  place_id: Int? = none,
  arrived_at: Moment? = none,
  left_at: Moment?? = none,
  moved_by: Text? = none,
  note: Text? = none,
}

pub fn addition(place_id: Int, from: Moment, to: Moment? = none) -> SentStay {
  SentStay { place_id, arrived_at: from, left_at: to.map(end => some(end)) }
}

pub fn ending(id: Int, at: Moment) -> SentStay { SentStay { id, left_at: at } }
pub fn reopening(id: Int) -> SentStay { SentStay { id, left_at: some(none) } }

pub data SentCorrection is Json {
  reason: Text,
  amend: List<SentStay>?,
  add: List<SentStay>?,
  remove: List<Int>?,
}

pub fn try_correct(
  client: TestClient,
  piece: Int,
  amend: List<SentStay>? = none,
  add: List<SentStay>? = none,
  remove: List<Int>? = none,
  reason: Str = "Late form",
) -> Reply {
  sent = SentCorrection { reason, amend, add, remove }
  client.post("/pieces/{piece}/corrections", json.encode(sent))
}

pub data SentForm is Json {
  reason: Text = "Form 112",
  accession_numbers: List<Text>,
  place_id: Int,
  at: Moment,
  until: Moment? = none,
  from_place_id: Int? = none,
  moved_by: Text? = none,
  note: Text? = none,
}

// `numbers` has a space between each accession number and the next.
pub fn form(numbers: Str, place_id: Int, at: Moment, until: Moment? = none) -> SentForm {
  SentForm { accession_numbers: numbers.words().map(number => Text(number)), place_id, at, until }
}

pub fn send_form(client: TestClient, sent: SentForm) -> Reply {
  client.post("/forms", json.encode(sent))
}
