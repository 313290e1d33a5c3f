// Types and checks for the fields that several kinds of request have.
import error
import unicode
import server/owned

pub const max_name_chars = 500

// Postgres can't hold a NUL. Left to a statement, one would be found too late to name its field.
pub type Storable = Text where not it.bytes.has(0), "can't have a NUL"

pub type Name = Storable
  where it.char_count() <= max_name_chars, "can't be over 500 characters",
    not unicode.trim(it).is_empty(), "can't be blank"

// These are compared exactly, so a stray space or an invisible character would make a twin that
// looks the same. Some languages need an invisible character between two letters.
pub type UniqueName = Name
  where unicode.trim(it) == it, "can't begin or end with white space",
    unicode.trim_where(it, is_invisible) == it, "can't begin or end with an invisible character"

// A number that's already stored may not meet this.
pub type NewAccessionNumber = UniqueName
  where not it.chars.any(is_invisible), "can't have an invisible character"

fn is_invisible(c: Char) -> Bool {
  unicode.category(c) is :control or unicode.is_default_ignorable(c)
}

// A text to search for. An empty one would find everything, so it's more likely a slip.
pub type Sought = Text where not it.is_empty(), "can't be blank"

pub type Note = Storable where it.char_count() <= 4_000, "can't be over 4,000 characters"

// A time that RFC 3339 can write in UTC. A Moment can be much earlier than Postgres allows.
pub type Instant = Moment
  where -62_167_219_200_000_000 <= it.micros() < 253_402_300_800_000_000,
    "has to be in the years 0 to 9999"

// Reads a list's `after` and `limit` from the query string.
pub type Paging = owned.Wanted<200>

// A history holds only what has happened. A mistyped year would otherwise block the piece's moves
// until that year came.
pub fn check_has_happened(field: Literal, instant: Moment) {
  if instant > Clock.now() {
    fail error.with_field(error.bad_request("that time is in the future", code: "future"), field)
  }
}
