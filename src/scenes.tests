// Helpers for tests that run the real server beside an empty database, on a simulated network and
// clock. The clock starts on 2027-03-01, just after 09:00 UTC.
import json { Json }
import keys { FakeKeys }
import sql
import server/db { Schema }
import server/scenarios { Reply, TestClient, anonymous, as_user }
import server/test_db
import ./database
import ./main

pub fn password_of(name: Str) -> Text { "the password of {name}" }

// The test database accepts any client, so its password is empty.
pub fn fake_keys() -> FakeKeys { FakeKeys.with_keys([("DATABASE_URL", "".bytes)]) }

pub const settings: [Str] = ["ADMIN_NAME=admin", "ADMIN_PASSWORD=the password of admin"]

pub fn with_server(scene: fn()) {
  test_db.run(main.main, database.Migrations.steps, settings: settings, scene)
}

// Starts on a database that has these rows, and only the migrations up to create_trip.
pub fn with_old_server(rows: Sql, scene: fn()) {
  test_db.run(
    main.main,
    database.Migrations.steps[..15],
    settings: settings,
    inserts: [rows],
    scene,
  )
}

pub fn try_log_in(name: Str, password: Str) -> Reply {
  anonymous().post("/login", json.object().put("name", name).put("password", password).finish())
}

pub fn log_in(name: Str) -> TestClient {
  as_user(name).with_login(try_log_in(name, password_of(name)))
}

pub fn try_add_place(client: TestClient, name: Str, kind: Str = "gallery") -> Reply {
  client.post("/places", json.object().put("name", name).put("kind", kind).finish())
}

pub fn add_place(client: TestClient, name: Str, kind: Str = "gallery") -> Int {
  try_add_place(client, name, kind).int_at("id")
}

pub fn try_add_piece(client: TestClient, number: Str) -> Reply {
  body = json.object().put("accession_number", number).put("title", "Study {number}").finish()
  client.post("/pieces", body)
}

pub fn add_piece(client: TestClient, number: Str) -> Int {
  try_add_piece(client, number).int_at("id")
}

// A signed-in registrar, one piece that has no history yet, and a place of each kind.
pub data Gallery { desk: TestClient, piece: Int, hall: Int, vault: Int, lab: Int, borrower: Int }

pub fn new_gallery() -> Gallery {
  desk = log_in("admin")
  Gallery {
    desk,
    piece: add_piece(desk, "1921.4"),
    hall: add_place(desk, "East Hall"),
    vault: add_place(desk, "Vault", "storage"),
    lab: add_place(desk, "Conservation", "lab"),
    borrower: add_place(desk, "Harbor Museum", "loan"),
  }
}

pub fn with_gallery(scene: fn(Gallery)) { with_server(() => scene(new_gallery())) }

pub fn move(client: TestClient, piece: Int, place: Int, at: Moment) -> Reply {
  body = json.object().put("place_id", place).put("at", at).finish()
  client.post("/pieces/{piece}/moves", body)
}

pub fn place_at(client: TestClient, piece: Int, at: Moment) -> Int? {
  reply = client.get("/pieces/{piece}/location?at={at}")
  if reply.json_at("stay") == "null" { none } else { reply.int_at("place.id") }
}

pub fn pieces_in(client: TestClient, place: Int, at: Moment) -> List<Int> {
  listed(client.get("/places/{place}/contents?at={at}"), "piece_id")
}

data Shown { place_id: Int, arrived_at: Moment, left_at: Moment? }
data ShownPage is Json { items: List<Shown> }

pub fn Gallery.stays_of(self, piece: Int) -> List<(Int, Moment, Moment?)> {
  page = json.decode<ShownPage>(@desk.get("/pieces/{piece}/stays").body)
  page.items.map(stay => (stay.place_id, stay.arrived_at, stay.left_at))
}

// Returns one field of each of a page's items.
pub fn listed(page: Reply, field: Str) -> List<Int> {
  List.filled_by(page.int_at("items.size"), i => page.int_at("items.{i}.{field}"))
}

pub fn try_add_account(by: TestClient, name: Str, role: Str) -> Reply {
  by.post("/accounts", json.object().put("name", name).put("role", role).finish())
}

pub fn try_join(code: Str, password: Str) -> Reply {
  anonymous().post("/join", json.object().put("code", code).put("password", password).finish())
}

// Returns the new account's id, and a client that's signed in to it.
pub fn add_person(by: TestClient, name: Str, role: Str) -> (Text, TestClient) {
  added = try_add_account(by, name, role)
  expect try_join(added.text_at("code"), password_of(name)).status() == 204
  (added.text_at("id"), log_in(name))
}

pub data SentTrip is Json {
  courier_id: Text,
  piece_id: Int,
  place_id: Int,
  starts_at: Moment,
  ends_at: Moment,
}

// A trip with the gallery's piece, to its borrower. Unless it's given an end, it lasts until
// tomorrow.
pub fn Gallery.trip(self, courier_id: Str, starts_at: Moment, ends_at: Moment? = none) -> SentTrip {
  SentTrip {
    courier_id,
    piece_id: @piece,
    place_id: @borrower,
    starts_at,
    ends_at: ends_at else (Clock.now() + 24h),
  }
}

pub fn try_add_trip(client: TestClient, trip: SentTrip) -> Reply {
  client.post("/trips", json.encode(trip))
}

pub fn add_trip(client: TestClient, trip: SentTrip) -> Int {
  try_add_trip(client, trip).int_at("id")
}

pub fn arrive(courier: TestClient, trip: Int, at: Moment) -> Reply {
  courier.post("/trips/{trip}/arrival", json.object().put("at", at).finish())
}

pub fn expect_no_access(courier: TestClient, trip: Int) {
  expect courier.get("/trips/{trip}/location").status() == 404
  expect courier.post("/trips/{trip}/arrival", `{}`).status() == 404
}

pub fn everything_stored() -> List<List<Text?>> {
  test_db.rows("select * from stay order by id")
    + test_db.rows("select * from correction order by id")
}
