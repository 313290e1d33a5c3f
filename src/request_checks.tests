import json
import keys { KeyChecks }
import server/scenarios { Reply, anonymous }
import server/test_db
import ./dates { day, mar_1 }
import ./scenes { move, with_gallery }

with scenarios
with Keys, KeyChecks = scenes.fake_keys()

fn expect_unknown(reply: Reply, field: Str) {
  expect reply.status() == 400
  expect reply.text_at("code") == "unknown_name" and reply.text_at("field") == field
}

test "a misspelled question is refused, and changes nothing" {
  with_gallery(g => {
    misspelled = "/places/{g.vault}/contents?date=2020-01-05T00:00:00Z"
    expect_unknown(g.desk.get(misspelled), "date")
    expect anonymous().get(misspelled).status() == 401
    expect_unknown(g.desk.get("/moves?room=3"), "room")

    body = json.object().put("place_id", g.lab).finish()
    expect_unknown(g.desk.post("/pieces/{g.piece}/moves?at=2020-02-01T00:00:00Z", body), "at")
    expect test_db.rows("select id from stay").is_empty()
  })
}

test "a route takes all of its fields together, and the health check takes any" {
  with_gallery(g => {
    other = scenes.add_piece(g.desk, "1987.12")
    for piece in [g.piece, other] { _ = move(g.desk, piece, g.vault, day(1)) }
    contents = "/places/{g.vault}/contents?at={day(5)}&limit=1"
    second = g.desk.get("{contents}&after={g.desk.get(contents).text_at("next")}")
    expect scenes.listed(second, "piece_id") == [other]
    expect anonymous().get("/healthz?x=1").status() == 200
  })
}

// Every route but the health check, with the fields that README.md gives its query.
const routes: [(Str, Str, Str)] = [
  ("POST", "/login", ""),
  ("POST", "/join", ""),
  ("POST", "/password", ""),
  ("POST", "/logout", ""),
  ("GET", "/accounts", "after limit"),
  ("POST", "/accounts", ""),
  ("POST", "/accounts/nobody/disable", ""),
  ("POST", "/accounts/nobody/enable", ""),
  ("POST", "/accounts/nobody/reset", ""),
  ("GET", "/places", "after limit"),
  ("POST", "/places", ""),
  ("GET", "/places/1/contents", "at after limit"),
  ("GET", "/pieces", "accession_number after limit"),
  ("POST", "/pieces", ""),
  ("GET", "/pieces/1", ""),
  ("GET", "/pieces/1/location", "at"),
  ("GET", "/pieces/1/stays", "after limit"),
  ("POST", "/pieces/1/moves", ""),
  ("GET", "/pieces/1/corrections", "after limit"),
  ("POST", "/pieces/1/corrections", ""),
  ("POST", "/forms", ""),
  ("GET", "/moves", "piece_id place_id person since before after limit"),
  ("GET", "/trips", "after limit"),
  ("POST", "/trips", ""),
  ("DELETE", "/trips/1", ""),
  ("GET", "/trips/1/location", ""),
  ("POST", "/trips/1/arrival", ""),
]

// A field that's sent twice is refused when it's read, which shows that it wasn't ignored.
test "every route reads each field of its query, or refuses it" {
  set_time_limit(5m)
  names = Set.of(routes.flat_map(route => route.2.words().map(name => Text(name))) + ["id", "AT"])
  with_gallery(g => {
    for (method, path, taken) in routes {
      for name in names {
        reply = g.desk.call(method, "{path}?{name}=1&{name}=1", "")
        expect reply.status() == 400 and reply.text_at("field") == name
        expect reply.contains("unknown_name") == not taken.words().has(name)
      }
    }
  })
}

test "a stranger or a courier who may not use a route is told that first" {
  with_gallery(g => {
    (id, cleo) = scenes.add_person(g.desk, "cleo", "courier")
    expect cleo.post("/trips/1/arrival?date=1", "").status() == 400
    expect cleo.get("/trips/1/location?date=1").status() == 400
    expect cleo.call("GET", "/trips/1/location", `{"date":1}`).status() == 400

    _ = scenes.add_trip(g.desk, g.trip(id, day(1)))
    for (method, path, _) in routes {
      for client in [anonymous(), cleo] {
        if path == "/logout" and client.name == "cleo" { continue }
        usual = client.call(method, path, "").status()
        for (query, body) in [("?date=1", ""), ("", `{"date":1}`), ("", "[]")] {
          expect client.call(method, "{path}{query}", body).status()
            == if usual is 401 | 403 { usual } else { 400 }
        }
      }
    }
  })
}

test "a field is known by its decoded name, wherever it comes and whatever its value" {
  with_gallery(g => {
    unknown = [
      ("date", "date"),
      ("date=", "date"),
      ("limit=1&&date=1", "date"),
      ("d%61te=1", "date"),
      ("limit[]=1", "limit[]"),
      ("+limit=1", " limit"),
      ("?limit=1", "?limit"),
      ("%ff=1", "\u{fffd}"),
    ]
    for (query, name) in unknown { expect_unknown(g.desk.get("/places?{query}"), name) }
    expect g.desk.get("/places?=1").text_at("code") == "unknown_name"

    for query in ["l%69mit=1", "&limit=1&"] {
      expect g.desk.get("/places?{query}").int_at("items.size") == 1
    }

    expect g.desk.get("/places?").status() == 200
    expect g.desk.call("HEAD", "/places?limit=1", "").status() == 200
    expect g.desk.call("HEAD", "/places?date=1", "").status() == 400
  })
}

test "a blank filter is refused, and a blank `after` is the first page" {
  with_gallery(g => {
    _ = move(g.desk, g.piece, g.vault, day(1))
    filters = [("/moves", "piece_id place_id person since before"), ("/pieces", "accession_number")]
    for (path, names) in filters {
      for name in names.words() {
        for query in ["{name}=", "{name}", "after=&{name}=&limit=1"] {
          reply = g.desk.get("{path}?{query}")
          expect reply.status() == 400 and reply.text_at("field") == name
        }
      }

      expect g.desk.get("{path}?after=").int_at("items.size") == 1
    }
  })
}

test "a filter that's only a space isn't blank" {
  with_gallery(g => {
    _ = move(g.desk, g.piece, g.vault, day(1))
    for path in ["/moves?person=%20", "/pieces?accession_number=%20"] {
      expect g.desk.get(path).int_at("items.size") == 0
    }
  })
}

// ## A body for a route that takes none

test "a question in a body is refused, after the caller and the query are checked" {
  with_gallery(g => {
    (_, cleo) = scenes.add_person(g.desk, "cleo", "courier")
    question = `{"at": "2020-02-01T00:00:00Z"}`
    for path in ["/pieces/{g.piece}/location", "/places/{g.vault}/contents"] {
      expect_unknown(g.desk.call("GET", path, question), "at")
      expect anonymous().call("GET", path, question).status() == 401
      expect cleo.call("GET", path, question).status() == 403
      expect_unknown(g.desk.call("GET", "{path}?when=now", question), "when")
      for (body, status) in [("[]", 400), ("at=now", 400), (`{}`, 200)] {
        expect g.desk.call("GET", path, body).status() == status
      }
    }

    expect anonymous().call("GET", "/healthz", `{"x": 1}`).status() == 200
  })
}

test "a change with a field that it doesn't take isn't made" {
  with_gallery(g => {
    (id, cleo) = scenes.add_person(g.desk, "cleo", "courier")
    trip = scenes.add_trip(g.desk, g.trip(id, mar_1))
    expect_unknown(g.desk.call("DELETE", "/trips/{trip}", `{"dry_run": true}`), "dry_run")
    for action in ["disable", "reset"] {
      expect_unknown(g.desk.post("/accounts/{id}/{action}", `{"x": 1}`), "x")
    }

    expect_unknown(cleo.post("/logout", `{"everywhere": true}`), "everywhere")
    expect scenes.listed(cleo.get("/trips"), "id") == [trip]
    expect cleo.post("/logout", `{}`).status() == 204
    expect g.desk.post("/logout", "").status() == 204
  })
}

// The fields that README.md gives each route's body.
fn body_fields(method: Str, path: Str) -> Str {
  match "{method} {path}" {
    "POST /login" => "name password"
    "POST /join" => "code password"
    "POST /password" => "old_password new_password"
    "POST /accounts" => "name role"
    "POST /places" => "name kind"
    "POST /pieces" => "accession_number title"
    "POST /pieces/1/moves" => "place_id at moved_by note"
    "POST /pieces/1/corrections" => "reason amend add remove"
    "POST /forms" => "reason accession_numbers place_id at until from_place_id moved_by note"
    "POST /trips" => "courier_id piece_id place_id starts_at ends_at"
    "POST /trips/1/arrival" => "at note"
    else => ""
  }
}

// The desk is the courier of trip 1, so it can use every route.
fn with_every_route(scene: fn(scenarios.TestClient)) {
  with_gallery(g => {
    id = g.desk.get("/accounts").text_at("items.0.id")
    expect scenes.add_trip(g.desk, g.trip(id, day(1))) == 1
    scene(g.desk)
  })
}

// No field can be `true`, so one that's read is refused too.
test "every route reads each field of its body, or refuses it" {
  set_time_limit(5m)
  known = routes.flat_map(route => body_fields(route.0, route.1).words().map(name => Text(name)))
  with_every_route(desk => {
    for (method, path, _) in routes {
      for name in Set.of(known + ["limit", "id"]) {
        reply = desk.call(method, path, json.object().put(name, true).finish())
        expect reply.status() == 400 and reply.text_at("field") == name
        expect reply.contains("unknown_name") == not body_fields(method, path).words().has(name)
      }
    }
  })
}

test "every route names a body's first unknown field, and refuses a body that isn't an object" {
  set_time_limit(5m)
  others = ["[]", "null", `""`, "0", " ", "x=1", `{`, `{}{}`, `{"x":1`, "\u{feff}\{}"]
  with_every_route(desk => {
    for (method, path, _) in routes {
      for body in [`{"z":null,"a":1}`, `{"z":1,"z":1}`] {
        expect_unknown(desk.call(method, path, body), "z")
      }

      // Where the library reads the body, it gives a name as it was written.
      escaped = if body_fields(method, path).is_empty() { "z" } else { `\u007a` }
      expect_unknown(desk.call(method, path, `{"\u007a":{}}`), escaped)

      expect_unknown(desk.with_slow_body(2s).call(method, path, `{"z":1}`), "z")
      for body in others {
        reply = desk.call(method, path, body)
        expect reply.status() == 400 and not reply.contains("unknown_name")
      }

      expect desk.call(method, path, "z=1", :form).status() == 400
      if method == "GET" { expect desk.call("HEAD", path, `{"z":1}`).status() == 400 }
    }
  })
}

test "an object with no fields is as good as no body" {
  with_every_route(desk => {
    for (method, path, _) in routes {
      if method == "GET" { expect desk.call(method, path, " \{ }\n").status() == 200 }
    }

    (id, _) = scenes.add_person(desk, "cleo", "courier")
    for (action, status) in [("disable", 204), ("enable", 204), ("reset", 200)] {
      expect desk.post("/accounts/{id}/{action}", `{}`).status() == status
    }

    expect desk.call("DELETE", "/trips/1", `{}`).status() == 204
  })
}

test "a body is refused before a path's id or a query's values are read" {
  with_gallery(g => {
    for route in ["/pieces/ID/location", "/places/ID/contents"] {
      for (id, query) in [("999", ""), ("harbor", ""), ("1", "?at="), ("1", "?at=soon")] {
        expect_unknown(g.desk.call("GET", route.replace("ID", id) + query, `{"z":1}`), "z")
      }
    }
  })
}

test "a body that's too large is refused after the caller and the query are checked" {
  with_gallery(g => {
    (_, cleo) = scenes.add_person(g.desk, "cleo", "courier")
    body = " ".repeat(65_537)
    for path in ["/pieces/{g.piece}/location", "/places/{g.vault}/contents"] {
      expect anonymous().call("GET", path, body).status() == 401
      expect cleo.call("GET", path, body).status() == 403
      expect_unknown(g.desk.call("GET", "{path}?when=now", body), "when")
      expect g.desk.call("GET", path, body).status() == 413
    }
  })
}
