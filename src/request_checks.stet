// What each route takes in its query and its body. The library ignores any other field of a query,
// and a body that no handler reads, which would answer one question as if it were another. So
// they're refused here, before the handler runs.
//
// Every route refuses in the same order: a caller with 401 or 403, then a query's first unknown
// field, then a body that's too large, and then one that the route doesn't take.
import error
import json
import url
import server/http

data Inputs {
  // The fields of the handler's `http.Query` inputs.
  query: [Str] = [],

  // The handler reads its body, so the library checks the fields of that.
  has_body: Bool = false,

  // The route's 403 depends on the database, which an order can't read. So its caller's `admit`
  // decides that first, and then calls `check_admitted`.
  is_checked_on_admission: Bool = false,
}

// A route that isn't listed takes nothing.
fn inputs_of(method: Str, pattern: Str) -> Inputs {
  match "{if method == "HEAD" { "GET" } else { method }} {pattern}" {
    "GET /accounts" => Inputs { query: ["after", "limit"] }
    "GET /places" => Inputs { query: ["after", "limit"] }
    "GET /places/:id/contents" => Inputs {
      query: ["at", "after", "limit"],
      is_checked_on_admission: true,
    }
    "GET /pieces" => Inputs { query: ["accession_number", "after", "limit"] }
    "GET /pieces/:id/location" => Inputs { query: ["at"] }
    "GET /pieces/:id/stays" => Inputs { query: ["after", "limit"] }
    "GET /pieces/:id/corrections" => Inputs { query: ["after", "limit"] }
    "GET /moves" => Inputs {
      query: ["piece_id", "place_id", "person", "since", "before", "after", "limit"],
    }
    "GET /trips" => Inputs { query: ["after", "limit"] }
    "POST /login" => Inputs { has_body: true }
    "POST /join" => Inputs { has_body: true }
    "POST /password" => Inputs { has_body: true }
    "POST /accounts" => Inputs { has_body: true }
    "POST /places" => Inputs { has_body: true }
    "POST /pieces" => Inputs { has_body: true }
    "POST /pieces/:id/moves" => Inputs { has_body: true }
    "POST /pieces/:id/corrections" => Inputs { has_body: true }
    "POST /forms" => Inputs { has_body: true }
    "POST /trips" => Inputs { has_body: true }
    "POST /trips/:id/arrival" => Inputs { has_body: true }
    else => Inputs {}
  }
}

fn Inputs.unknown_field(self, request: http.Request) -> Text? {
  (_, query) = request.target().cut('?')
  url.parse_query(try query).first_where(field => not @query.has(field.name))?.name
}

// An object with no fields counts as no body, since some clients always send one.
fn check_no_body(body: [u8]) {
  if body.is_empty() { return }

  options = json.Options { from_request: true, allow_duplicates: true, keep_deeper_raw: true }
  names = json.parse_with(body, options).root().entries().map(field => Text(field.name)) catch _ {
    fail error.bad_request("this route takes no body")
  }

  if names.first() is some(field) { fail refusal(field) }
}

fn refusal(field: Str) -> error.Error {
  error.with_field(error.bad_request("isn't a known field", code: "unknown_name"), field)
}

// The library's usual order, with two more refusals after those for who is calling.
pub data KnownFieldsOnly { max_body: Size }

pub KnownFieldsOnly is http.Order<Text> {
  fn answer(self, edit arrived: http.Arrived<Text>, steps: http.OrderSteps<Text>) -> http.Response {
    arrived.require_path()
    route = arrived.require_route()
    inputs = inputs_of(route.method, arrived.pattern(route))
    unknown = inputs.unknown_field(arrived.request())
    has_unwanted_body = arrived.request().has_body() and not inputs.has_body
    if unknown is none and not has_unwanted_body { return arrived.run(steps, route) }

    arrived.require_caller()
    if inputs.is_checked_on_admission {
      // `admit` can only see a body that's been read. One that's too large fails again there.
      arrived.read_body(steps, @max_body) catch error.Error { status: 413, .. } {}
    } else {
      if unknown is some(field) { fail refusal(field) }
      arrived.read_body(steps, @max_body)
      check_no_body(arrived.body())
    }

    arrived.run(steps, route)
  }
}

// Makes the same two refusals, for a route that `is_checked_on_admission`.
pub fn check_admitted(request: http.Request) {
  inputs = inputs_of(request.method, request.route())
  if inputs.unknown_field(request) is some(field) { fail refusal(field) }

  // The library gives a GET no input for its body, so this reads it from the request.
  if not inputs.has_body { check_no_body(request.any_sent().body()) }
}
