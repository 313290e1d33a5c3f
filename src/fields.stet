// Types and checks for the fields that several kinds of request have.
import error
import unicode
import server/owned

pub type Name = Text
  where it.char_count() <= 500, "can't be over 500 characters",
    not unicode.trim(it).is_empty(), "can't be blank"

pub type Note = Text where it.char_count() <= 4_000, "can't be over 4,000 characters"

// Reads a list's `after` and `limit` from the query string.
pub type Paging = owned.Wanted<200>

// A history holds only what has happened. A mistyped year would otherwise block the piece's moves
// until that year came.
pub fn check_has_happened(field: Literal, instant: Moment) {
  if instant > Clock.now() {
    fail error.with_field(error.bad_request("that time is in the future", code: "future"), field)
  }
}
