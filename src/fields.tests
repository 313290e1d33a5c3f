import json
import keys { KeyChecks }
import sql
import server/scenarios
import ./dates { day, feb_1 }
import ./paperwork { SentCorrection, SentForm, SentStay, addition, form, send_form, try_correct }
import ./pieces
import ./places
import ./scenes { everything_stored, log_in, move, try_add_piece, try_add_place, with_server }

with scenarios
with Keys, KeyChecks = scenes.fake_keys()

fn expect_refused(reply: scenarios.Reply, field: Str) {
  expect reply.status() == 400 and reply.text_at("field") == field
}

// ## A new accession number or place name
// These lists are written out, so that the tests don't rely on the tables that the code uses.

// Unicode's White_Space characters.
const white_space = "\t\n\u{b}\u{c}\r \u{85}\u{a0}\u{1680}\u{2000}\u{2001}\u{2002}\u{2003}\u{2004}"
  + "\u{2005}\u{2006}\u{2007}\u{2008}\u{2009}\u{200a}\u{2028}\u{2029}\u{202f}\u{205f}\u{3000}"

// Unicode's Cc, and then its Default_Ignorable_Code_Point.
fn is_listed_as_invisible(c: Char) -> Bool {
  match Int(c) {
    0..=0x1f | 0x7f..=0x9f => true
    0xad | 0x34f | 0x61c | 0x115f..=0x1160 | 0x17b4..=0x17b5 | 0x180b..=0x180f => true
    0x200b..=0x200f | 0x202a..=0x202e | 0x2060..=0x206f | 0x3164 | 0xfe00..=0xfe0f => true
    0xfeff | 0xffa0 | 0xfff0..=0xfff8 | 0x1bca0..=0x1bca3 | 0x1d173..=0x1d17a => true
    0xe0000..=0xe0fff => true
    else => false
  }
}

test "a stray space or an invisible character doesn't make a second piece or place" {
  scenes.with_gallery(g => {
    for number in ["1921.4 ", "1921.4\u{200b}", "\u{feff}1921.4", "1921.\u{ad}4", "1921.\t4"] {
      expect_refused(try_add_piece(g.desk, number), "accession_number")
    }

    for name in ["\u{a0}Vault", "Vault\u{200e}"] {
      expect_refused(try_add_place(g.desk, name), "name")
    }

    expect try_add_place(g.desk, "Va\u{200c}ult").status() == 201
    expect try_add_piece(g.desk, "1921.4 a").status() == 201
  })
}

test "letters that only look alike make two pieces" {
  scenes.with_gallery(g => {
    for number in ["1921.4a", "1921.4\u{430}"] {
      expect try_add_piece(g.desk, number).status() == 201
    }
  })
}

test "a name that has to be unique may have white space inside it, and none at an end" {
  (path, field, other, value) =
    each(("/pieces", "accession_number", "title", " Study "), ("/places", "name", "kind", "lab"))
  with_server(() => {
    admin = log_in("admin")
    var accepted = 0
    for space in white_space.chars {
      for name in ["{space}A1", "A1{space}", "{space}A1{space}", "{space}"] {
        reply = admin.post(path, json.object().put(field, name).put(other, value).finish())
        expect reply.status() == 400 and reply.text_at("field") == field
      }

      // A tab or a line break is also a control, which no accession number may have.
      inside = json.object().put(field, "A{space}1").put(other, value).finish()
      if path == "/pieces" and is_listed_as_invisible(space) {
        expect_refused(admin.post(path, inside), field)
      } else {
        expect admin.post(path, inside).text_at(field) == "A{space}1"
        accepted += 1
      }
    }

    expect admin.get(path).int_at("items.size") == accepted
  })
}

test "a new accession number may have any character that can be seen, and no other" {
  set_time_limit(5m)
  for code in 0..=0x10ffff {
    c = Char.of(u32(code)) else continue
    is_visible = not is_listed_as_invisible(c)
    expect pieces.accepts_number("1921.{c}4") == is_visible

    may_be_at_end = is_visible and not white_space.contains("{c}")
    for number in ["{c}1921.4", "1921.4{c}"] {
      expect pieces.accepts_number(number) == may_be_at_end
    }
  }
}

test "a new place's name may begin and end with any character that can be seen, and no other" {
  set_time_limit(5m)
  for code in 0..=0x10ffff {
    c = Char.of(u32(code)) else continue
    expect places.accepts_name("Va{c}ult") == (code != 0)

    may_be_at_end = not is_listed_as_invisible(c) and not white_space.contains("{c}")
    for name in ["{c}Vault", "Vault{c}", "{c}"] {
      expect places.accepts_name(name) == may_be_at_end
    }
  }
}

test "a name that has to be unique has up to 500 characters, like any other" {
  with_server(() => {
    admin = log_in("admin")
    for (size, status) in [(500, 201), (501, 400)] {
      body = json.object().put("name", "é".repeat(size)).put("kind", "lab").finish()
      expect admin.post("/places", body).status() == status
    }
  })
}

// ## A stored name that would now be refused

const spaced_names: Sql = """
  insert into place (name, kind) values (' Harbor Museum', 'loan');
  insert into piece (accession_number, title) values ('1921.4', 'Study'), ('1921.4 ', 'Study')
  """

test "a stored name with a space at an end works as any other" {
  scenes.with_old_server(spaced_names, () => {
    desk = log_in("admin")
    expect scenes.listed(desk.get("/pieces?accession_number=1921.4%20"), "id") == [2]
    expect move(desk, 2, 1, day(1)).status() == 201
    expect desk.get("/pieces/2/location").text_at("place.name") == " Harbor Museum"
    for path in ["/places/1/contents", "/moves"] {
      expect desk.get(path).text_at("items.0.accession_number") == "1921.4 "
    }
  })
}

const invisible_names: Sql = """
  insert into place (name, kind) values ('Vault\u{200e}', 'storage');
  insert into piece (accession_number, title) values ('1921.4\u{200b}', 'Study'), ('1921.\t4', 'Study')
  """

test "a stored name with an invisible character works as any other" {
  scenes.with_old_server(invisible_names, () => {
    desk = log_in("admin")
    sent = SentForm { accession_numbers: ["1921.4\u{200b}", "1921.\t4"], place_id: 1, at: day(1) }
    expect send_form(desk, sent).status() == 201
    expect scenes.pieces_in(desk, 1, day(1)) == [1, 2]
    expect desk.get("/pieces/1/location").text_at("place.name") == "Vault\u{200e}"

    expect try_add_piece(desk, "1921.4").int_at("id") == 3
    expect scenes.listed(desk.get("/pieces?accession_number=1921.4%E2%80%8B"), "id") == [1]
    expect scenes.listed(desk.get("/pieces?accession_number=1921.4"), "id") == [3]
  })
}

// ## NULs

test "a NUL gets 400 and its field, even if the change wouldn't fit the history" {
  scenes.with_gallery(g => {
    _ = move(g.desk, g.piece, g.vault, day(1))
    misfit = form("1921.4", g.vault, day(4))
    expect_refused(send_form(g.desk, SentForm { ..copy misfit, reason: "Form\u{0}" }), "reason")
    expect send_form(g.desk, misfit).text_at("code") == "form_refused"
    expect_refused(send_form(g.desk, form("1921.4\u{0}", g.vault, day(4))), "accession_numbers[0]")

    path = "/pieces/{g.piece}"
    again = json.object().put("place_id", g.vault).put("note", "\u{0}").finish()
    expect_refused(g.desk.post("{path}/moves", again), "note")
    correction = try_correct(g.desk, g.piece, add: [addition(g.hall, feb_1)], reason: "Form\u{0}")
    expect_refused(correction, "reason")

    expect g.desk.get("{path}/stays").int_at("items.size") == 1
    expect g.desk.get("{path}/corrections").int_at("items.size") == 0
  })
}

// Returns each text in some JSON, after its field's name, as in "add[0].note".
fn texts_in(node: json.Node, field: Str = "") -> List<(Text, Text)> {
  var texts = List<(Text, Text)>()
  match node.value() {
    :text(text) => texts.push((field, text))
    :list(items) => for at, item in items.list() { texts += texts_in(item, "{field}[{at}]") }
    :object(members) => for member in members {
      texts += texts_in(member.value, "{field}.{member.name}".trim_prefix("."))
    }
    else => {}
  }

  texts
}

// Each request has every field. The piece is in the vault from day 3, and the hall from day 5.
test "a NUL in any text of any change to a history gets 400 and its field" {
  (which, fits) = (each(0..4), each(false, true))
  scenes.with_gallery(g => {
    _ = (move(g.desk, g.piece, g.vault, day(3)), move(g.desk, g.piece, g.hall, day(5)))
    own_id = g.desk.get("/accounts").text_at("items.0.id")
    _ = scenes.add_trip(g.desk, g.trip(own_id, day(1)))

    at = day(if fits { 7 } else { 3 })
    (moved_by, note) = ("Bo Lind", "Torn")
    arrival = json.object().put("at", at).put("note", note)
    a_move =
      json.object().put("place_id", g.lab).put("at", at).put("moved_by", moved_by).put("note", note)
    amended = SentStay {
      ..addition(g.hall, day(2), day(4)),
      id: 1,
      moved_by: "Al Roe",
      note: "Crated",
    }

    added = SentStay { ..addition(g.lab, at, day(9)), moved_by, note }
    correction = SentCorrection { reason: "Ledger", amend: [amended], add: [added], remove: [2] }
    paper = SentForm {
      ..form("1987.12 1921.4", g.lab, at, day(9)),
      from_place_id: g.hall,
      moved_by,
      note,
    }

    _ = scenes.add_piece(g.desk, "1987.12")
    changes: List<(Text, Text, Int)> = [
      ("/pieces/1/moves", a_move.finish(), 3),
      ("/trips/1/arrival", arrival.finish(), 2),
      ("/pieces/1/corrections", json.encode(correction), 9),
      ("/forms", json.encode(paper), 7),
    ]

    (path, body, text_count) = changes[which]
    texts = texts_in(json.parse(body).root())
    expect texts.size == text_count
    stored = everything_stored()
    for (field, text) in texts {
      for spoiled in ["\u{0}{text}", "{text[..1]}\u{0}{text[1..]}", "{text}\u{0}"] {
        expect_refused(
          g.desk.post(path, body.replace(json.quote(text), json.quote(spoiled))),
          field,
        )
      }
    }

    expect everything_stored() == stored
    expect g.desk.post(path, body).status() == if fits { 201 } else { 409 }
  })
}

test "a NUL in a new piece, place or trip gets 400 and its field too" {
  scenes.with_gallery(g => {
    expect_refused(g.desk.post("/pieces", `{"accession_number":"A","title":"A\u0000B"}`), "title")
    expect_refused(try_add_place(g.desk, "A\u{0}B"), "name")
    expect_refused(scenes.try_add_trip(g.desk, g.trip("A\u{0}B", day(1), day(2))), "courier_id")
  })
}
