// People pick clubs, venues and seasons by name, so no two of a kind may look alike.
import calls
import unicode

// `names` has the id and the name of each one that exists, which may include this one.
pub fn check_is_free<Id: Equal>(kind: Str, id: Id, name: Str, names: [(Id, Text)]) {
  for (other_id, other_name) in names {
    if other_id != id and unicode.name_key(other_name) == unicode.name_key(name) {
      fail calls.invalid("There's already a {kind} with that name.", field: "name")
    }
  }
}
