// When two names read the same, and so which ones a zone, a gate or a crew may be given.
import calls
import unicode
import ../share/grounds { Name }

// Returns the name as it should be saved. People find their way by names, so no two of a `kind`,
// such as "zone", may look alike. An edit may keep the `saved` name, even one that an earlier
// release let through.
pub fn unique_name(typed: Str, taken: [Text], kind: Str, saved: Name? = none) -> Name {
  name = Name.of(unicode.trim(typed)) else fail calls.invalid("Enter a name.", field: "name")
  if name == saved { return name }
  key = as_read(name)
  if key.is_empty() { fail calls.invalid("Enter a name.", field: "name") }
  if taken.first_where(other => as_read(other) == key) is some(other) {
    fail calls.invalid("There's already a {kind} called {other}.", field: "name")
  }

  name
}

// Most names that are compared haven't changed, and so needn't be read.
pub fn are_alike(first: Str, second: Str) -> Bool {
  claim result == (as_read(first) == as_read(second))

  first == second or as_read(first) == as_read(second)
}

const braille_blank = '\u{2800}'
const dot_above = '\u{307}'

// A page draws any run of spaces as one, and some characters not at all. Turkish pairs i with İ and
// ı with I, where other languages pair i with I, so an i's dot doesn't count.
pub fn as_read(name: Str) -> Text {
  var shown = "", is_on_i = false
  for character in unicode.nfkd(name).chars {
    if unicode.is_default_ignorable(character) or (is_on_i and character == dot_above) { continue }
    if unicode.mark_category(character) is none { is_on_i = character is 'i' | 'I' | 'ı' }
    shown.push_char(
      if character == 'ı' { 'i' } else if character == braille_blank { ' ' } else { character }
    )
  }

  unicode.name_key(unicode.words(shown).join(" "))
}

expect unique_name(" Main Stage\u{a0}", ["Stage"], "zone") == "Main Stage"

expect unique_name("main STAGE", ["Main Stage"], "zone") fails e
  and e.message == "There's already a zone called Main Stage."

expect unique_name("GİRİŞ ", ["Giriş"], "zone", saved: "GİRİŞ") == "GİRİŞ"
expect unique_name("Giriş", ["Giriş"], "zone", saved: "GİRİŞ") fails e and e.field == "name"

expect unique_name(each("\u{a0}", "\u{ad}"), [], "zone") fails e and e.message == "Enter a name."
