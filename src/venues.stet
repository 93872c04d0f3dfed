// Courts that are no club's home. Both clubs travel to a match at one of these.
import calls { Edit, Seen }
import extra/text_order
import server/backend { Staff, Tx }
import ./fares
import ./naming
import ./records { Name }
import ./state { State }

pub data Venue { key id: Text, name: Name }

export query list(_: Staff, db: State) -> List<Venue> {
  var venues = db.venues.all().map(row => Venue { id: row.key(), name: row.value() })
  text_order.sort_by(edit venues, venue => venue.name)
  venues
}

export mutation add(_: Staff, edit db: State, edit tx: Tx, name: Name) -> Text {
  id = tx.new_id()
  check_name_is_free(db, id, name)
  db.venues.insert(id, name)
  id
}

export mutation rename(_: Staff, edit db: State, id: Text, name: Edit<Name>) -> Name {
  new_name = name.over(find(db, id))
  check_name_is_free(db, id, new_name)
  db.venues.put(id, new_name)
  new_name
}

export mutation remove(_: Staff, edit db: State, seen: Seen<Venue>) {
  id = seen.value.id
  seen.check_unchanged(Venue { id, name: find(db, id) })
  if db.has_matches(id) {
    fail calls.invalid("That venue has matches, so it has to stay.")
  }

  fares.remove_for_place(edit db, id)
  db.venues.remove(id)
}

pub fn find(db: State, id: Str) -> Name {
  db.venues.get(id) else fail calls.not_found("That venue has been removed.")
}

fn check_name_is_free(db: State, id: Str, name: Str) {
  names = db.venues.all().map(row => (row.key(), Text(row.value())))
  naming.check_is_free("venue", Text(id), name, names)
}
