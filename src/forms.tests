import keys { KeyChecks }
import sql
import tasks
import server/scenarios { Reply, TestClient, anonymous }
import server/test_db
import ./dates {
  jan_1, feb_1, feb_10, mar_1, mar_3, mar_4, mar_5, apr_1, apr_3, apr_5, jun_1, jun_2, jul_1, jul_2,
  jul_3,
}
import ./paperwork { SentForm, SentStay, ending, form, send_form, try_correct }
import ./scenes { Gallery, everything_stored, move, place_at }

with scenarios
with Keys, KeyChecks = scenes.fake_keys()

// The scene is also given a registrar, rita. The gallery's own desk is the admin's.
fn with_rita(scene: fn(Gallery, TestClient)) {
  scenes.with_gallery(g => {
    (_, rita) = scenes.add_person(g.desk, "rita", "registrar")
    scene(g, rita)
  })
}

// A usual piece is in the vault from January 1, and in the hall from June 1.
fn Gallery.add_usual(self, number: Str) -> Int {
  piece = scenes.add_piece(@desk, number)
  first = json.object().put("place_id", @vault).put("at", jan_1)
  body = first.put("moved_by", "Bo Lind").put("note", "crated").finish()
  expect @desk.post("/pieces/{piece}/moves", body).status() == 201
  expect move(@desk, piece, @hall, jun_1).status() == 201
  piece
}

// Returns a refusal's pieces, as in "A crosses_move, X no_such_piece".
fn in_the_way(reply: Reply) -> Text {
  expect reply.status() == 409 and reply.text_at("code") == "form_refused"
  listed = List.filled_by(reply.int_at("pieces.size"), i => {
    "{reply.text_at("pieces.{i}.accession_number")} {reply.text_at("pieces.{i}.code")}"
  })

  listed.join(", ")
}

test "a form puts a visit to the lab in the middle of a stay, as one correction" {
  with_rita((g, rita) => {
    piece = g.add_usual("A")
    was = g.desk.get("/pieces/{piece}/stays")
    sent = SentForm {
      ..form("A", g.lab, mar_3, mar_5),
      from_place_id: g.vault,
      moved_by: "Ann Roe",
      note: "cleaning",
    }

    keyed = rita.with_header("idempotency-key", "form 112")
    reply = send_form(keyed, sent)
    expect reply.status() == 201 and reply.int_at("corrections.size") == 1
    expect g.stays_of(piece) == [
      (g.vault, jan_1, mar_3),
      (g.lab, mar_3, mar_5),
      (g.vault, mar_5, jun_1),
      (g.hall, jun_1, none),
    ]

    now = g.desk.get("/pieces/{piece}/stays")
    expect now.json_at("items.0") == was.json_at("items.0").replace("{jun_1}", "{mar_3}")
    expect now.json_at("items.3") == was.json_at("items.1")
    expect test_db.rows("select moved_by, note, recorded_by from stay order by arrived_at limit 3")
      == [
        ["Bo Lind", "crated", "admin"],
        ["Ann Roe", "cleaning", "rita"],
        ["Ann Roe", "cleaning", "rita"],
      ]

    kept = g.desk.get("/pieces/{piece}/corrections")
    expect kept.json_at("items") == reply.json_at("corrections")
    expect kept.text_at("items.0.reason") == "Form 112"
      and kept.text_at("items.0.corrected_by") == "rita"
    expect kept.json_at("items.0.stays.before") == "[{was.json_at("items.0")}]"
    first_three = List.filled_by(3, i => now.json_at("items.{i}"))
    expect kept.json_at("items.0.stays.after") == "[{first_three.join(",")}]"

    expect scenes.pieces_in(g.desk, g.lab, mar_4) == [piece]
    expect g.desk.get("/moves?person=ann+roe").int_at("items.size") == 2

    stored = everything_stored()
    repeat = send_form(keyed, sent)
    expect repeat.status() == 201 and repeat.body == reply.body
    expect in_the_way(send_form(rita, sent)) == "A already_there"
    expect everything_stored() == stored
  })
}

test "stays that meet in one place aren't joined, so another form can go between them" {
  with_rita((g, rita) => {
    piece = g.add_usual("A")
    expect send_form(rita, form("A", g.hall, mar_3)).status() == 201
    expect g.stays_of(piece)
      == [(g.vault, jan_1, mar_3), (g.hall, mar_3, jun_1), (g.hall, jun_1, none)]

    expect send_form(rita, form("A", g.vault, mar_5)).status() == 201
    expect g.stays_of(piece) == [
      (g.vault, jan_1, mar_3),
      (g.hall, mar_3, mar_5),
      (g.vault, mar_5, jun_1),
      (g.hall, jun_1, none),
    ]

    plain = move(rita, piece, g.lab, apr_1)
    expect plain.status() == 409 and plain.text_at("code") == "before_last_move"
  })
}

test "a form can reach the next move, and can't cross it" {
  with_rita((g, rita) => {
    (a, _, c) = (g.add_usual("A"), g.add_usual("B"), g.add_usual("C"))
    expect send_form(rita, form("A", g.lab, mar_3, jun_1)).status() == 201
    expect g.stays_of(a) == [(g.vault, jan_1, mar_3), (g.lab, mar_3, jun_1), (g.hall, jun_1, none)]

    for until in [jun_1 + 1us, jun_2] {
      expect in_the_way(send_form(rita, form("B", g.lab, mar_3, until))) == "B crosses_move"
    }

    expect in_the_way(send_form(rita, form("B", g.lab, jun_1))) == "B crosses_move"
    expect in_the_way(send_form(rita, form("B", g.hall, jun_1))) == "B already_there"

    expect send_form(rita, form("C", g.lab, jul_1, jul_3)).status() == 201
    expect g.stays_of(c) == [
      (g.vault, jan_1, jun_1),
      (g.hall, jun_1, jul_1),
      (g.lab, jul_1, jul_3),
      (g.hall, jul_3, none),
    ]
  })
}

test "a form fills part of a gap, or the rest of it" {
  with_rita((g, rita) => {
    piece = g.add_usual("A")
    expect try_correct(g.desk, piece, amend: [ending(1, feb_1)]).status() == 201

    reply = send_form(rita, SentForm { ..form("A", g.lab, feb_1, feb_10), from_place_id: g.hall })
    expect reply.status() == 201 and reply.json_at("corrections.0.stays.before") == "[]"
    expect place_at(g.desk, piece, feb_10) is none

    expect in_the_way(send_form(rita, form("A", g.vault, mar_1, jun_2))) == "A crosses_move"
    expect send_form(rita, form("A 1921.4", g.vault, mar_1)).status() == 201
    expect g.stays_of(piece) == [
      (g.vault, jan_1, feb_1),
      (g.lab, feb_1, feb_10),
      (g.vault, mar_1, jun_1),
      (g.hall, jun_1, none),
    ]
    expect g.stays_of(g.piece) == [(g.vault, mar_1, none)]
  })
}

test "a form that doesn't fit lists every piece in its way, and changes none" {
  with_rita((g, rita) => {
    a = g.add_usual("A")
    [b, c, d] = ["B", "C", "D"].map(number => scenes.add_piece(g.desk, number)) else panic("three")
    for (piece, place, at) in [
      (b, g.lab, jan_1),
      (c, g.hall, jan_1),
      (d, g.vault, jan_1),
      (d, g.hall, mar_4),
    ] {
      expect move(g.desk, piece, place, at).status() == 201
    }

    stored = everything_stored()
    keyed = rita.with_header("idempotency-key", "form 112")
    for client in [rita, keyed, keyed] {
      reply = send_form(client, SentForm {
        ..form("D A X C B", g.lab, mar_3, mar_5),
        from_place_id: g.vault,
      })

      expect in_the_way(reply)
        == "D crosses_move, X no_such_piece, C not_from_there, B already_there"
      expect everything_stored() == stored
    }

    // The refusal didn't use up the key.
    reply = send_form(keyed, form("C A", g.lab, mar_3, mar_5))
    expect reply.status() == 201 and reply.int_at("corrections.size") == 2
    expect reply.int_at("corrections.0.piece_id") == c
      and reply.int_at("corrections.1.piece_id") == a
    expect place_at(g.desk, c, mar_5) == g.hall and place_at(g.desk, a, mar_5) == g.vault
  })
}

test "only a registrar can send a form" {
  with_rita((g, rita) => {
    (id, cleo) = scenes.add_person(g.desk, "cleo", "courier")
    _ = scenes.add_trip(g.desk, g.trip(id, mar_1))
    sent = form("1921.4", g.borrower, mar_3)
    statuses = [anonymous(), cleo, rita].map(client => send_form(client, sent).status())
    expect statuses == [401, 403, 201]
  })
}

fn numbers(count: Int) -> Text { List.filled_by(count, n => "N{n}").join(" ") }

test "a bad field is named, before any piece is looked at" {
  with_rita((g, rita) => {
    (good, tomorrow) = (form("X", g.lab, mar_3), Clock.now() + 24h)
    bad = [
      (form("X", g.lab, mar_3, mar_3), "until"),
      (form("X", g.lab, mar_3, mar_1), "until"),
      (form("", g.lab, mar_3), "accession_numbers"),
      (form(numbers(201), g.lab, mar_3), "accession_numbers"),
      (form("1921.4 X 1921.4", 999, mar_3), "accession_numbers"),
      (form("X", 999, tomorrow), "place_id"),
      (SentForm { ..copy good, from_place_id: 999 }, "from_place_id"),
      (SentForm { ..copy good, reason: " " }, "reason"),
      (SentForm { ..copy good, reason: "r".repeat(501) }, "reason"),
      (SentForm { ..copy good, moved_by: "" }, "moved_by"),
      (SentForm { ..copy good, moved_by: "m".repeat(501) }, "moved_by"),
      (SentForm { ..copy good, note: "n".repeat(4_001) }, "note"),
    ]
    for (sent, field) in bad {
      reply = send_form(rita, sent)
      expect reply.status() == 400 and reply.text_at("field") == field
    }

    early = [
      (form("X", g.lab, tomorrow), "at"),
      (form("X", g.lab, tomorrow, mar_3), "at"),
      (form("X", g.lab, mar_3, tomorrow), "until"),
    ]
    for (sent, field) in early {
      reply = send_form(rita, sent)
      expect reply.status() == 400
      expect reply.text_at("code") == "future" and reply.text_at("field") == field
    }

    expect send_form(rita, form(numbers(200), g.lab, mar_3)).int_at("pieces.size") == 200
  })
}

const odd_numbers: Sql = """
  insert into place (name, kind) values ('Lab', 'lab');
  insert into piece (accession_number, title)
  values ('1921.a', 'Study'), ('1921.a ', 'Study'), ('NULL', 'Study'), ('a,"b"\\', 'Study')
  """

test "accession numbers are matched exactly" {
  scenes.with_old_server(odd_numbers, () => {
    desk = scenes.log_in("admin")
    for number in ["1921.A", " 1921.a", "1921", "1921.%", "", "9".repeat(501)] {
      reply = send_form(desk, SentForm { accession_numbers: [number], place_id: 1, at: mar_3 })
      expect in_the_way(reply) == "{number} no_such_piece"
    }

    accession_numbers: List<Text> = ["1921.a ", `a,"b"\`, "NULL", "1921.a"]
    reply = send_form(desk, SentForm { accession_numbers, place_id: 1, at: mar_3 })
    expect List.filled_by(4, i => reply.int_at("corrections.{i}.piece_id")) == [2, 4, 3, 1]
  })
}

// ## Races and failures

// Returns how many stays and how many corrections each piece has, apart from the gallery's own.
fn counts() -> List<List<Text?>> {
  test_db.rows("""
    select (select count(*) from stay where piece_id = piece.id),
      (select count(*) from correction where piece_id = piece.id)
    from piece where accession_number <> '1921.4'
    """)
}

test "a retry of a form whose reply was too large to keep is told that it's done" {
  set_time_limit(5m)
  with_rita((g, rita) => {
    listed = numbers(200)
    for number in listed.words() {
      _ = move(rita, scenes.add_piece(rita, number), g.vault, jan_1)
    }

    keyed = rita.with_header("idempotency-key", "form 112")
    sent = SentForm { ..form(listed, g.lab, mar_3, mar_5), note: "n".repeat(4_000) }
    expect send_form(keyed, sent).status() == 201
    repeat = send_form(keyed, sent)
    expect repeat.status() == 409 and repeat.text_at("code") == "already_done"
    expect counts() == List.filled(200, ["3", "1"])
  })
}

// Sends two forms at once, with the pieces in opposite orders. The first is for March 3 to 5.
fn Gallery.race(self, rita: TestClient, listed: Str, at: Moment, until: Moment) -> List<Int> {
  backwards = listed.words().list().reversed().join(" ")
  both = [form(listed, @lab, mar_3, mar_5), form(backwards, @lab, at, until)]
  tasks.map_index(2, i => send_form(rita, both[i]).status()).sorted()
}

test "two forms for the same fifty pieces, in opposite orders, take turns" {
  set_time_limit(5m)
  with_rita((g, rita) => {
    listed = numbers(50)
    for number in listed.words() { _ = g.add_usual(number) }
    if each(true, false) {
      expect g.race(rita, listed, apr_3, apr_5) == [201, 201]
      expect counts() == List.filled(50, ["6", "2"])
    } else {
      expect g.race(rita, listed, mar_3, mar_5) == [201, 409]
      expect counts() == List.filled(50, ["4", "1"])
    }
  })
}

test "of two forms for the same days, one is entered, however they interleave" {
  set_time_limit(5m)
  with_rita((g, rita) => {
    _ = (g.add_usual("A"), g.add_usual("B"))
    expect simulate(only: [], () => g.race(rita, "A B", mar_3, mar_5)) == [201, 409]
    expect counts() == [["4", "1"], ["4", "1"]]
  })
}

test "a form, a move and a correction of the same stays take turns" {
  set_time_limit(5m)
  with_rita((g, rita) => {
    (a, b) = (g.add_usual("A"), g.add_usual("B"))
    statuses = simulate(only: [], () => tasks.map_index(3, i => match i {
      0 => send_form(rita, form("A B", g.lab, jul_1, jul_3)).status()
      1 => move(g.desk, b, g.vault, jul_2).status()
      else => try_correct(g.desk, a, amend: [SentStay { id: 2, note: "Torn" }]).status()
    }))

    // The move is dated during the form's visit, so only the first of those two is made.
    expect statuses == [201, 409, 201] or statuses == [409, 201, 201]
    expect counts()
      == if statuses[0] == 201 { [["4", "2"], ["4", "1"]] } else { [["2", "1"], ["3", "0"]] }
    expect g.desk.get("/pieces/{a}/stays").text_at("items.1.note") == "Torn"
  })
}

test "a form is entered for all of its pieces or none, whatever fails, and a retry enters it once" {
  set_time_limit(5m)
  with_rita((g, rita) => {
    _ = (g.add_usual("A"), g.add_usual("B"))
    untouched = everything_stored()
    entered: List<List<Text?>> = [["4", "1"], ["4", "1"]]
    (keyed, sent) =
      (rita.with_header("idempotency-key", "form 112"), form("A B", g.lab, mar_3, mar_5))
    reply = simulate(() => send_form(keyed, sent))
    expect counts() == entered or everything_stored() == untouched and reply.end is not :status(201)

    expect send_form(keyed, sent).status() == 201
    expect counts() == entered
  })
}
