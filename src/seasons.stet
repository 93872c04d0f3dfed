// Each season has a pool of its own, with its own matches and fares.
import calls { Edit, Seen }
import server/backend { Staff, User }
import ./access
import ./fares
import ./naming
import ./records { Name }
import ./state { FareKey, State }

pub data Season { key id: Int, name: Name, is_closed: Bool = false, revision: Int = 0 }

// Someone who is waiting for a club gets none.
export query list(user: User, db: State) -> List<Season> {
  if access.try_viewer(db, user) is none { return [] }
  newest_first(db)
}

// The Set-up screen awaits this one, so that nobody else is shown its buttons.
export query list_to_edit(_: Staff, db: State) -> List<Season> { newest_first(db) }

fn newest_first(db: State) -> List<Season> {
  db.seasons.all().reversed().keys().map(id => shown(db, id))
}

export mutation start(_: Staff, edit db: State, name: Name) -> Int {
  db.last_season_id += 1
  id = db.last_season_id
  check_name_is_free(db, id, name)
  if db.seasons.all().keys().last() is some(latest) { fares.carry_over(edit db, latest, id) }
  db.seasons.insert(id, records.Season { name })
  id
}

export mutation rename(_: Staff, edit db: State, id: Int, name: Edit<Name>) -> Name {
  var season = find(db, id)
  season.name = name.over(season.name)
  check_name_is_free(db, id, season.name)
  db.seasons.put(id, season)
  season.name
}

export mutation remove(_: Staff, edit db: State, seen: Seen<Season>) {
  claim every other: FareKey {
    other.0 == seen.value.id or db.fares.row(other) == old db.fares.row(other)
  }

  id = seen.value.id
  seen.check_unchanged(shown(db, id))
  if db.matches.count_under(id) > 0 {
    fail calls.invalid("That season has matches, so it has to stay.")
  }

  if not db.payments_in(id).is_empty() or db.struck_out.count_under(id) > 0 {
    fail calls.invalid("That season has payments in its ledger, so it has to stay.")
  }

  _ = find_open(db, id)
  for key in db.fares.all().under(id).keys() { db.fares.remove(key) }
  db.seasons.remove(id)
}

pub fn find(db: State, id: Int) -> records.Season {
  db.seasons.get(id) else fail calls.not_found("There's no such season.")
}

// Every change to a season's matches, results, fares or trips starts with this.
pub fn find_open(db: State, id: Int) -> records.Season {
  season = find(db, id)
  if season.books is not none {
    fail calls.invalid("That season is closed, so nothing in it can change.")
  }

  season
}

pub fn shown(db: State, id: Int) -> Season {
  season = find(db, id)
  Season { id, name: season.name, is_closed: not db.is_open(id), revision: season.revision }
}

fn check_name_is_free(db: State, id: Int, name: Str) {
  names = db.seasons.all().map(row => (row.key(), Text(row.value().name)))
  naming.check_is_free("season", id, name, names)
}
