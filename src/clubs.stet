// The association's clubs, which the treasurer keeps.
import calls { Edit, Seen }
import extra/text_order
import server/backend { Staff, Tx }
import ./fares
import ./naming
import ./records { Name }
import ./state { State }

pub data Details { name: Name, town: Name }
pub data Club { key id: Text, details: Details }

fn Details.new(club: records.Club) -> Details { Details { name: club.name, town: club.town } }

fn Details.saved(self) -> records.Club { records.Club { name: @name, town: @town } }

export query list(_: Staff, db: State) -> List<Club> {
  var clubs = db.clubs.all().map(row => Club { id: row.key(), details: Details(row.value()) })
  text_order.sort_by(edit clubs, club => club.details.name)
  clubs
}

export mutation add(_: Staff, edit db: State, edit tx: Tx, details: Details) -> Text {
  id = tx.new_id()
  check_name_is_free(db, id, details.name)
  db.clubs.insert(id, details.saved())
  id
}

export mutation update(_: Staff, edit db: State, id: Text, change: Edit<Details>) -> Details {
  details = change.over(Details(find(db, id)))
  check_name_is_free(db, id, details.name)
  db.clubs.put(id, details.saved())
  details
}

export mutation remove(_: Staff, edit db: State, seen: Seen<Club>) {
  id = seen.value.id
  seen.check_unchanged(shown(db, id))
  if db.has_matches(id) {
    fail calls.invalid("That club has matches, so it has to stay.")
  }

  if db.has_payments(id) {
    fail calls.invalid("That club has payments, so it has to stay.")
  }

  for (user_id, club_id) in db.secretaries.all().to_list() {
    if club_id == id { db.secretaries.remove(user_id) }
  }

  fares.remove_for_place(edit db, id)
  db.clubs.remove(id)
}

pub fn shown(db: State, id: Str) -> Club { Club { id, details: Details(find(db, id)) } }

pub fn find(db: State, id: Str) -> records.Club {
  db.clubs.get(id) else fail calls.not_found("That club isn't in the association.")
}

fn check_name_is_free(db: State, id: Str, name: Str) {
  names = db.clubs.all().map(row => (row.key(), Text(row.value().name)))
  naming.check_is_free("club", Text(id), name, names)
}
