// Entering a paper form as it's written. It's kept as one correction for each of its pieces.
import error
import json { Json }
import server/db { Tx }
import server/http
import server/row_ids
import server/verbs { Verbs }
import ./access { Registrar }
import ./accounts
import ./corrections { Correction }
import ./fields { Instant, Name, Note, Storable }
import ./form_rules { Form, Obstacle }
import ./pieces
import ./places
import ./stays { Difference }

pub fn add_routes(edit router: http.Router<Text>) {
  // A form's longest texts come to 1.3 MB, if each character is sent as a pair of escapes.
  router.with(http.Options { max_body: 2 << 20 }, group => group.change("POST /forms", enter))
}

type AccessionNumbers = List<Storable>
  where 1 <= it.size <= 200, "has to have 1 to 200 numbers",
    Set.of(it).size == it.size, "can't have a number twice"

// `moved_by` is the caller if it's left out.
data NewForm is Json {
  reason: Name,
  accession_numbers: AccessionNumbers,
  place_id: Int,
  at: Instant,
  until: Instant? = none,
  from_place_id: Int? = none,
  moved_by: Name? = none,
  note: Note = "",
}

fn NewForm.check(self, registrar: Registrar, edit tx: Tx) {
  places.check_exists(registrar, edit tx, @place_id)
  if @from_place_id is some(id) { places.check_exists(registrar, edit tx, id, "from_place_id") }

  fields.check_has_happened("at", @at)
  if @until is some(until) {
    fields.check_has_happened("until", until)
    if until <= @at {
      fail error.with_field(error.bad_request("has to be after `at`"), "until")
    }
  }
}

spec fn is_as_sent(given: NewForm, name: Str, form: Form) -> Bool {
  form.recorded_by == name
    and form.place_id == given.place_id
    and form.at == given.at
    and form.until == given.until
    and form.from_place_id == given.from_place_id
    and form.moved_by == (given.moved_by else name)
    and form.note == given.note
}

fn NewForm.signed_by(self, name: Str) -> Form {
  Form {
    place_id: @place_id,
    at: @at,
    until: @until,
    from_place_id: @from_place_id,
    moved_by: @moved_by else name,
    recorded_by: name,
    note: @note,
  }
}

data Entered is Json { corrections: List<Correction> }

data PieceInTheWay { accession_number: Text, code: Obstacle }

data Refused is Json {
  error: Text = "the form doesn't fit all of its pieces, so none of it was entered",
  code: Text = "form_refused",
  pieces: List<PieceInTheWay>,
}

// A refusal is never kept for a retry, so it needn't say which rows it shows.
Refused is row_ids.Searchable {
  skip error
  skip code
  skip pieces
}

// A refusal is a reply, since an error can't list the pieces. The library rolls back a change that
// replies with a 409, which undoes the pieces that did fit.
type Answer = entered(Entered) | refused(Refused)

Answer is http.Reply {
  fn respond(take self) -> http.Response {
    match self {
      :entered(entered) => http.json(201, json.encode(entered))
      :refused(refused) => http.json(409, json.encode(refused))
    }
  }
}

fn enter(registrar: Registrar, edit tx: Tx, new: NewForm) -> Answer {
  // The form that's entered is the one that was sent, once it has been checked.
  claim before stays.enter_form(_, _, _, form) {
    NewForm.check(new, _, _) returned _
      and stays.enter_form never called
      and (last accounts.name_of(_, registrar.id) returned name and is_as_sent(new, name, form))
  }

  claim before corrections.keep_record(_, _, _, reason, name, _) {
    reason == new.reason
      and (last accounts.name_of(_, registrar.id) returned found and found == name)
  }

  // It's only said to be entered if it has as many corrections as pieces.
  claim if succeeds and result is :entered(entered) {
    entered.corrections.size == new.accession_numbers.size
  }

  new.check(registrar, edit tx)
  name = accounts.name_of(edit tx, registrar.id)
  ids = pieces.ids_by_number(registrar, edit tx, new.accession_numbers)
  outcomes = stays.enter_form(registrar, edit tx, ids.values(), new.signed_by(name))

  var made = List<(Int, Difference)>(), in_the_way = List<PieceInTheWay>()
  for accession_number in new.accession_numbers {
    id = ids.get(accession_number) else {
      in_the_way.push(PieceInTheWay { accession_number, code: :no_such_piece })
      continue
    }

    match outcomes[id] {
      :made(difference) => made.push((id, difference))
      :refused(code) => in_the_way.push(PieceInTheWay { accession_number, code })
    }
  }

  if not in_the_way.is_empty() { return :refused(Refused { pieces: in_the_way }) }

  var records = List<Correction>()
  for (id, difference) in made {
    records.push(corrections.keep_record(registrar, edit tx, id, new.reason, name, difference))
  }

  :entered(Entered { corrections: records })
}
