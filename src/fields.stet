// Types for the fields that several kinds of request have.
import unicode
import server/owned

pub type Name = Text
  where it.char_count() <= 500, "can't be over 500 characters",
    not unicode.trim(it).is_empty(), "can't be blank"

// Reads a list's `after` and `limit` from the query string.
pub type Paging = owned.Wanted<200>
