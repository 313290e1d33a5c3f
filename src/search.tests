import keys { KeyChecks }
import unicode
import server/scenarios
import ./dates { day, feb_1, mar_1, mar_3, apr_1, jun_1 }
import ./paperwork { ending, try_correct }
import ./scenes { Gallery, move, with_gallery }

with scenarios
with Keys, KeyChecks = scenes.fake_keys()

// Moves 1 to 3 take the piece through the vault, the hall and the lab. Move 4 is another piece's.
fn with_moves(scene: fn(Gallery)) {
  with_gallery(g => {
    _ = move(g.desk, g.piece, g.vault, day(1))
    by_hand = json.object().put("place_id", g.hall).put("at", day(2)).put("moved_by", "Bo Lind")
    _ = g.desk.post("/pieces/{g.piece}/moves", by_hand.finish())
    _ = move(g.desk, g.piece, g.lab, day(3))
    _ = move(g.desk, scenes.add_piece(g.desk, "1987.12"), g.vault, day(2))
    scene(g)
  })
}

fn Gallery.found(self, query: Str) -> List<Int> { scenes.listed(@desk.get("/moves?{query}"), "id") }

test "moves are found by piece, room, person and time, newest first" {
  with_moves(g => {
    expect g.found("") == [3, 4, 2, 1]
    expect g.found("piece_id={g.piece}") == [3, 2, 1]
    expect g.found("place_id={g.hall}") == [3, 2] and g.found("place_id={g.borrower}") == []
    expect g.found("person=bo+lind") == [2] and g.found("person=admin") == [3, 4, 2, 1]
    expect g.found("since={day(2)}&before={day(3)}") == [4, 2]
    expect g.found("piece_id={g.piece}&place_id={g.vault}&person=Lind") == [2]
  })
}

test "a person's name is only ever text" {
  with_moves(g => {
    for name in ["%25", "B_", "'+or+1=1--", "%5C"] { expect g.found("person={name}") == [] }
    expect g.desk.get("/moves?person=%00").status() == 400
  })
}

// Records a move by each of these people, so that the first one's is move 1.
fn with_movers(names: [Text], scene: fn(Gallery)) {
  with_gallery(g => {
    for at, name in names {
      body = json.object().put("place_id", [g.hall, g.lab][at % 2]).put("moved_by", name)
      expect g.desk.post("/pieces/{g.piece}/moves", body.put("at", day(at)).finish()).status()
        == 201
    }

    scene(g)
  })
}

fn Gallery.found_by(self, person: Str) -> List<Int> { @found("person={person.percent_encode()}") }

test "a search ignores case in any alphabet, but not accents" {
  with_movers(["Émile Roux", "Ольга Белова"], g => {
    expect g.found_by("émile") == [1] and g.found_by("ÉMILE") == [1] and g.found_by("emile") == []
    expect g.found_by("ольга") == [2]
  })
}

test "an accent that's a separate mark is found only when it's typed that way" {
  with_movers(["E\u{301}mile Roux"], g => {
    expect g.found_by("\u{e9}mile") == []
    expect g.found_by("e\u{301}mile") == [1] and g.found_by("roux") == [1]
  })
}

fn is_paired_capital(c: Char) -> Bool {
  unicode.lower_char(c) != c and unicode.upper_char(unicode.lower_char(c)) == c
}

test "every letter that has a capital and a small form is found by the other" {
  var capitals = List<Text>()
  for code in u32(0)..0x20000 {
    if Char.of(code) is some(c) and is_paired_capital(c) { capitals.push("{c}") }
  }

  expect capitals.size > 1_400
  names = capitals.chunks(500).map(letters => letters.join(""))
  with_movers(names + names.map(name => unicode.lower_simple(name)), g => {
    for at, name in names {
      both = [names.size + at + 1, at + 1]
      expect g.found_by(name) == both and g.found_by(unicode.lower_simple(name)) == both
    }
  })
}

// Letters that differ by case or by an accent, and signs that mean something in a pattern.
const signs: List<Text> = [
  "e",
  "E",
  "é",
  "É",
  "è",
  "ё",
  "Ё",
  "σ",
  "ς",
  "Σ",
  "k",
  "\u{212a}",
  "ß",
  "ẞ",
  "İ",
  "ı",
  "𐐀",
  "𐐨",
  "芳",
  "%",
  "_",
  "\\",
  ".",
  "*",
  "[",
  "]",
  "^",
  "(",
  "|",
  "-",
  "\n",
]

test "a search finds just the names that have its text, once both are case folded" {
  set_time_limit(5m)
  names = signs.map(sign => "Z{sign}é") + signs.map(sign => "Z{sign}{sign}")
  with_movers(names, g => {
    for text in names + signs + signs.map(sign => "z{sign}É") {
      var expected = List<Int>()
      for at, name in reverse names {
        if unicode.fold_simple(name).contains(unicode.fold_simple(text)) { expected.push(at + 1) }
      }

      expect g.found_by(text) == expected
    }
  })
}

test "the person who recorded a move is found in any case too" {
  with_gallery(g => {
    (_, olga) = scenes.add_person(g.desk, "Ольга", "registrar")
    body = json.object().put("place_id", g.hall).put("moved_by", "Bo Lind").finish()
    expect olga.post("/pieces/{g.piece}/moves", body).status() == 201
    expect g.found_by("оЛЬГА") == [1] and g.found_by("LindОльга") == []
  })
}

test "a text that's longer than any name finds nothing" {
  with_movers(["é".repeat(500)], g => {
    expect g.found_by("É".repeat(500)) == [1]
    expect g.found_by("É".repeat(501)) == [] and g.found_by("É".repeat(5_000)) == []
  })
}

test "a move says where it came from, even across a gap" {
  with_moves(g => {
    latest = "/moves?limit=1"
    expect g.desk.get(latest).int_at("items.0.from_place_id") == g.hall
    _ = try_correct(g.desk, g.piece, remove: [2])
    expect g.desk.get(latest).int_at("items.0.from_place_id") == g.vault
    expect g.desk.get(latest).int_at("items.0.to_place_id") == g.lab
  })
}

test "a room's moves show a piece that left at 9:00, and reached the next at 9:30" {
  with_gallery(g => {
    nine = mar_3 + 9h
    _ = move(g.desk, g.piece, g.vault, day(1))
    _ = move(g.desk, g.piece, g.lab, nine + 30m)
    _ = try_correct(g.desk, g.piece, amend: [ending(1, nine)])

    found = g.desk.get("/moves?piece_id={g.piece}&place_id={g.vault}")
    expect scenes.listed(found, "to_place_id") == [g.lab, g.vault]
    expect found.int_at("items.0.from_place_id") == g.vault
    expect found.text_at("items.0.left_at") == "2020-03-03T09:00:00.000Z"
    expect found.text_at("items.0.at") == "2020-03-03T09:30:00.000Z"
    expect found.text_at("items.1.at") == "2020-01-01T00:00:00.000Z"
    expect found.json_at("items.1.from_place_id") == "null"
    expect found.json_at("items.1.left_at") == "null"
    expect scenes.place_at(g.desk, g.piece, nine + 15m) is none
  })
}

test "a piece that left a room is found there only once it has arrived elsewhere, and by that time" {
  with_gallery(g => {
    _ = move(g.desk, g.piece, g.vault, day(1))
    expect try_correct(g.desk, g.piece, amend: [ending(1, mar_1)]).status() == 201
    expect g.found("place_id={g.vault}") == [1]

    _ = move(g.desk, g.piece, g.lab, jun_1)
    query = "place_id={g.vault}&since={feb_1}"
    found = g.desk.get("/moves?{query}")
    expect scenes.listed(found, "id") == [2] and found.int_at("items.0.from_place_id") == g.vault
    expect found.text_at("items.0.left_at") == "{mar_1}"
    expect g.found("{query}&before={apr_1}") == []
  })
}

test "a page can end between two moves at the same instant" {
  with_moves(g => {
    next = g.desk.get("/moves?limit=2").text_at("next")
    expect g.found("after={next}") == [2, 1]
  })
}

test "moves in the year 0 are found by time, and listed a page at a time" {
  with_gallery(g => {
    times = ["0000-01-01T00:00:00Z", "0000-12-31T23:59:59.999999Z", "0001-01-01T00:00:00Z"]
    for at, place in [g.vault, g.hall, g.lab] {
      body = json.object().put("place_id", place).put("at", times[at]).finish()
      expect g.desk.post("/pieces/{g.piece}/moves", body).status() == 201
    }

    expect times.map(at => g.found("since={at}")) == [[3, 2, 1], [3, 2], [3]]
    expect times.map(at => g.found("before={at}")) == [[], [1], [2, 1]]
    expect g.found("since=9999-12-31T23:59:59.999999Z") == []
    expect g.found("after={g.desk.get("/moves?limit=2").text_at("next")}") == [1]
  })
}

const old_records: Sql = """
  insert into place (name, kind) values ('Vault', 'storage'), ('Lab', 'lab');
  insert into piece (accession_number, title) values ('1921.4', 'Harbor at Dusk');
  insert into stay (piece_id, place_id, arrived_at, left_at, moved_by, recorded_by, note) values
    (1, 1, '2020-01-01Z', '2020-03-03 09:00Z', 'admin', 'admin', ''),
    (1, 2, '2020-03-03 09:30Z', null, 'Émile Roux', 'admin', '')
  """

test "moves from before there was an index of places are found by place and by person" {
  scenes.with_old_server(old_records, () => {
    desk = scenes.log_in("admin")
    found = ["place_id=1", "place_id=2", "person=%C3%A9mile"].map(
      query => scenes.listed(desk.get("/moves?{query}"), "id")
    )
    expect found == [[2, 1], [2], [2]]
  })
}

// Moves 1 to 9,000 are an hour apart, and go to each room in turn. A search by person looks first
// at those from 4,001 on, or for the vault, at its own from 1,501 on.
const many_records: Sql = """
  insert into place (name, kind) values ('Vault', 'storage'), ('Lab', 'lab'), ('Hall', 'gallery');
  insert into piece (accession_number, title) values ('1921.4', 'Harbor at Dusk');
  insert into stay (piece_id, place_id, arrived_at, left_at, moved_by, recorded_by, note)
  select 1, 1 + n % 3, at, at + interval '1 hour',
    case when n in (1, 2, 3, 3999, 4000, 4001, 4002, 9000) then 'Émile Roux' else 'Bo' end, 'admin', ''
  from generate_series(1, 9000) n, lateral (select timestamptz '2020-01-01Z' + n * interval '1 hour' as at) time
  order by n
  """

test "a search by person finds each move once, however many others come between" {
  set_time_limit(5m)
  cases: List<(Str, List<Int>)> = [
    ("person=roux", [9_000, 4_002, 4_001, 4_000, 3_999, 3, 2, 1]),
    ("person=roux&place_id=1", [9_000, 4_002, 4_000, 3_999, 3]),
    (
      "person=roux&since={day(1) + 2h}&before={day(1) + 9_000h}",
      [4_002, 4_001, 4_000, 3_999, 3, 2],
    ),
  ]
  scenes.with_old_server(many_records, () => {
    desk = scenes.log_in("admin")
    for (query, expected) in cases {
      for limit in [1, 2, 3, 200] {
        var found = List<Int>(), after = ""
        loop {
          page = desk.get("/moves?{query}&limit={limit}&after={after}")
          found += scenes.listed(page, "id")
          if not page.contains(`"next"`) { break }

          expect page.int_at("items.size") == limit
          after = page.text_at("next")
        }

        expect found == expected
      }
    }
  })
}
