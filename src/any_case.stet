// Patterns that find a text whatever its case. What Postgres itself knows about case depends on the
// database's locale, and may be just A to Z. So these spell out each letter's forms.
import unicode
import server/db

// Every form of each letter that has more than one, such as "éÉ" for é.
const forms: Map<Char, Text> = {
  var found = Map<Char, Text>()
  for pair in unicode.case_pairs().chunks(2) {
    (letter, other) = (char_of(pair[0]), char_of(pair[1]))
    found.get_or_insert(letter, "{letter}").push_char(other)
  }

  found
}

fn char_of(code: Int) -> Char {
  Char.of(u32(code)) else panic("a case pair has two characters")
}

// Returns a pattern for Postgres's `~`.
pub fn regex(text: [Char]) -> Text {
  parts = text.map(c => {
    if forms.get(c) is some(letters) { return "[{letters}]" }
    if Int(c) < 128 and not c.is_digit() { "\\{c}" } else { "{c}" }
  })

  parts.join("")
}

expect regex("É1 .芳".char_list()) == `[Éé]1\ \.芳`

// Returns a pattern for `like`, which is much quicker, and rules out most of the texts that `regex`
// would. It's for a text whose A to Z are lowered. A letter with any other form becomes a wildcard.
pub fn outline(text: [Char]) -> Text {
  parts = text.map(c => {
    if forms.get(c) is some(letters) and not letters.is_ascii() { return Text("_") }
    db.escape_like("{c.lower_ascii()}")
  })

  "%{parts.join("")}%"
}

expect outline("ÉMile_芳".char_list()) == `%_mile\_芳%`
