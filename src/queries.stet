// The fields that each route takes in its query. The library ignores any others, which would answer
// a misspelled question as if it were another. So they're refused here, before the route runs.
import error
import url
import server/http

// These are the fields of the handler's `http.Query` inputs. A route that isn't listed takes none.
fn fields_of(route: Str) -> [Str] {
  match route {
    "GET /accounts" | "GET /places" | "GET /trips" => ["after", "limit"]
    "GET /pieces/:id/stays" | "GET /pieces/:id/corrections" => ["after", "limit"]
    "GET /pieces" => ["accession_number", "after", "limit"]
    "GET /pieces/:id/location" => ["at"]
    "GET /places/:id/contents" => ["at", "after", "limit"]
    "GET /moves" => ["piece_id", "place_id", "person", "since", "before", "after", "limit"]
    else => []
  }
}

fn unknown_field(route: Str, target: Str) -> Text? {
  (_, query) = target.cut('?')
  url.parse_query(try query).first_where(field => not fields_of(route).has(field.name))?.name
}

pub fn check_fields(route: Str, request: http.Request) {
  if unknown_field(route, request.target()) is some(field) { fail refusal(field) }
}

fn refusal(field: Str) -> error.Error {
  error.with_field(error.bad_request("isn't a known field", code: "unknown_name"), field)
}

// This route's 403 depends on a courier's trips, which an order can't look up. So its fields are
// checked by access.PlaceViewer, after that.
pub const contents_route = "GET /places/:id/contents"

// The library's usual order, with one more refusal after those for who is calling.
pub data KnownFieldsOnly {}

pub KnownFieldsOnly is http.Order<Text> {
  fn answer(self, edit arrived: http.Arrived<Text>, steps: http.OrderSteps<Text>) -> http.Response {
    arrived.require_path()
    route = arrived.require_route()
    method = if route.method == "HEAD" { "GET" } else { route.method }
    name = "{method} {arrived.pattern(route)}"
    if name != contents_route and unknown_field(name, arrived.request().target()) is some(field) {
      arrived.require_caller()
      fail refusal(field)
    }

    arrived.run(steps, route)
  }
}
