// The fields that each route takes in its query, and whether it takes a body. The library ignores
// any other field of a query, and a body that no handler reads, which would answer one question as
// if it were another. So they're refused here, before the route runs.
import error
import json
import url
import server/http

pub const max_body = 65_536

// These are the fields of the handler's `http.Query` inputs. A route that isn't listed takes none.
fn fields_of(route: Str) -> [Str] {
  match route {
    "GET /accounts" | "GET /places" | "GET /trips" => ["after", "limit"]
    "GET /pieces/:id/stays" | "GET /pieces/:id/corrections" => ["after", "limit"]
    "GET /pieces" => ["accession_number", "after", "limit"]
    "GET /pieces/:id/location" => ["at"]
    "GET /places/:id/contents" => ["at", "after", "limit"]
    "GET /moves" => ["piece_id", "place_id", "person", "since", "before", "after", "limit"]
    else => []
  }
}

// These handlers read their body, so the library checks its fields. Any other route takes none.
const routes_with_body: [Str] = [
  "POST /login",
  "POST /join",
  "POST /password",
  "POST /accounts",
  "POST /places",
  "POST /pieces",
  "POST /pieces/:id/moves",
  "POST /pieces/:id/corrections",
  "POST /forms",
  "POST /trips",
  "POST /trips/:id/arrival",
]

fn unknown_field(route: Str, target: Str) -> Text? {
  (_, query) = target.cut('?')
  url.parse_query(try query).first_where(field => not fields_of(route).has(field.name))?.name
}

pub fn check_fields(route: Str, request: http.Request) {
  if unknown_field(route, request.target()) is some(field) { fail refusal(field) }
}

// An object with no fields counts as no body, since some clients always send one.
fn check_no_body(body: [u8]) {
  if body.is_empty() { return }

  options = json.Options { from_request: true, allow_duplicates: true, keep_deeper_raw: true }
  names = json.parse_with(body, options).root().entries().map(field => Text(field.name)) catch _ {
    fail error.bad_request("this route takes no body")
  }

  if names.first() is some(field) { fail refusal(field) }
}

fn refusal(field: Str) -> error.Error {
  error.with_field(error.bad_request("isn't a known field", code: "unknown_name"), field)
}

// This route's 403 depends on a courier's trips, which an order can't look up. So its query is
// checked by access.PlaceViewer, after that, and then its body by its handler's first input.
pub const contents_route = "GET /places/:id/contents"

// The library gives a GET no input for its body, so this reads it from the request.
pub data NoBody {}

pub NoBody is http.Input {
  source = :request

  fn read(request: http.Request, _name: Str) -> NoBody {
    check_no_body(request.any_sent().body())
    NoBody {}
  }
}

// The library's usual order, with two more refusals after those for who is calling.
pub data KnownFieldsOnly {}

pub KnownFieldsOnly is http.Order<Text> {
  fn answer(self, edit arrived: http.Arrived<Text>, steps: http.OrderSteps<Text>) -> http.Response {
    arrived.require_path()
    route = arrived.require_route()
    method = if route.method == "HEAD" { "GET" } else { route.method }
    name = "{method} {arrived.pattern(route)}"
    if name == contents_route { return arrived.run(steps, route) }

    if unknown_field(name, arrived.request().target()) is some(field) {
      arrived.require_caller()
      fail refusal(field)
    }

    if arrived.request().has_body() and not routes_with_body.has(name) {
      arrived.require_caller()
      arrived.read_body(steps, max_body)
      check_no_body(arrived.body())
    }

    arrived.run(steps, route)
  }
}
