// Types for the fields that several kinds of request have.
import unicode

pub type Name = Text
  where it.char_count() <= 500, "can't be over 500 characters",
    not unicode.trim(it).is_empty(), "can't be blank"
