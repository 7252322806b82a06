// People find their way by names, so no two things of a kind may have names that look alike.
import calls
import unicode
import ./grounds { Name }

// Returns the name as it should be saved. `kind` is a word such as "zone".
pub fn unique_name(typed: Str, taken: [Text], kind: Str) -> Name {
  name = Name.of(unicode.trim(typed)) else fail calls.invalid("Enter a name.", field: "name")
  key = unicode.name_key(name)
  if taken.first_where(other => unicode.name_key(other) == key) is some(other) {
    fail calls.invalid("There's already a {kind} called {other}.", field: "name")
  }

  name
}

expect unique_name(" Main Stage\u{a0}", ["Stage"], "zone") == "Main Stage"

expect unique_name("main STAGE", ["Main Stage"], "zone") fails e
  and e.message == "There's already a zone called Main Stage."

expect unique_name("\u{a0}", [], "zone") fails e and e.message == "Enter a name."
