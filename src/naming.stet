// People pick clubs, venues and seasons by name, so no two of a kind may look alike.
import calls
import unicode

// Phones and keyboards each make their own.
const apostrophes: List<Text> = ["’", "‘", "ʼ", "`", "´"]

// Two names, or two divisions, have the same key if they differ only in case, in characters that
// don't show, in the shape of an apostrophe, or in spaces that aren't between two digits.
pub fn key(name: Str) -> Text {
  var visible = ""
  for char in name.chars {
    if not unicode.is_default_ignorable(char) { visible.push_char(char) }
  }

  var folded = unicode.name_key(without_spaces(visible))
  for apostrophe in apostrophes { folded = folded.replace(apostrophe, "'") }
  folded
}

// One stays between two digits, since "1 2" isn't "12".
fn without_spaces(text: Str) -> Text {
  var joined = "", follows_digit = false
  for word in unicode.words(text) {
    var is_first = true
    for char in word.chars {
      is_digit = unicode.is_digit(char)
      if is_first and is_digit and follows_digit { joined.push(' ') }
      joined.push_char(char)
      (is_first, follows_digit) = (false, is_digit)
    }
  }

  joined
}

// `names` has the id and the name of each one that exists, which may include this one.
pub fn check_is_free<Id: Equal>(kind: Str, id: Id, name: Str, names: [(Id, Text)]) {
  // It can keep the name that it has, even if an earlier release let another have that too.
  if names.any(((saved_id, saved_name)) => saved_id == id and saved_name == name) { return }
  for (other_id, other_name) in names {
    if other_id != id and key(other_name) == key(name) {
      fail calls.invalid("There's already a {kind} with that name.", field: "name")
    }
  }
}
