// People pick clubs, venues and seasons by name, so no two of a kind may look alike.
import calls
import unicode

// Two names, or two divisions, have the same key if they differ only in case, in spacing, in
// characters that don't show, or in whether an apostrophe is curly, as a phone makes it.
pub fn key(name: Str) -> Text {
  var visible = ""
  for char in name.chars {
    if not unicode.is_default_ignorable(char) { visible.push_char(char) }
  }

  unicode.name_key(unicode.words(visible).join(" ").replace("’", "'"))
}

// `names` has the id and the name of each one that exists, which may include this one.
pub fn check_is_free<Id: Equal>(kind: Str, id: Id, name: Str, names: [(Id, Text)]) {
  for (other_id, other_name) in names {
    if other_id != id and key(other_name) == key(name) {
      fail calls.invalid("There's already a {kind} with that name.", field: "name")
    }
  }
}
