// The standard fare for each journey, there and back. The treasurer sets them, season by season.
import calls { Edit }
import fields
import extra/text_order
import server/backend { Staff, User }
import ../share/money { Cost, Jmd }
import ./access { Viewer }
import ./seasons { Season }
import ./spending { Spending }
import ./state { FareKey, State }

// `place_id` is a neutral venue's, or else that of the club that's being visited. `average` is
// what was spent on the `trips`. It's none if there are none, or if it's hidden from the viewer.
pub data Journey {
  club_id: Text,
  place_id: Text,
  from: Text,
  to: Text,
  from_town: Text,
  to_town: Text,
  matches: Int,
  fare: Cost?,
  trips: Int,
  average: Jmd?,
  is_above_fare: Bool,
}

pub Journey is fields.Fields

pub data FareList { season: Season, journeys: List<Journey>, may_edit: Bool }

// Every journey that a club could make, whether or not the season has a match that needs it.
export query list(user: User, db: State, season_id: Int) -> FareList {
  claim if succeeds and access.try_viewer(db, user) is some(reader) {
    every journey in result.journeys { is_true_of(db, reader, season_id, journey) }
  }

  viewer = access.viewer(db, user)
  season = seasons.shown(db, season_id)
  journeys = journeys_in(db, season_id, spending.by_journey(db, viewer, season_id))
  FareList { may_edit: viewer.is_treasurer and not season.is_closed, season, journeys }
}

fn journeys_in(db: State, season_id: Int, made: Map<(Text, Text), Spending>) -> List<Journey> {
  claim every journey in result { shows(db, season_id, made, journey) }

  needed = journeys_needed(db, season_id)
  place_ids = db.clubs.all().keys() + db.venues.all().keys()
  var journeys = List<Journey>()
  for (club_id, club) in db.clubs.all().to_list() {
    invariant every journey in journeys { shows(db, season_id, made, journey) }

    for place_id in place_ids {
      if place_id == club_id { continue }
      host = db.clubs.get(place_id)
      fare = db.fares.get((season_id, club_id, place_id))
      so_far = made.get((club_id, place_id)) else Spending {}
      average = so_far.average()
      journeys.push(Journey {
        club_id,
        place_id,
        from: club.name,
        to: host?.name else db.place_name(place_id),
        from_town: club.town,
        to_town: host?.town else "Neutral venue",
        matches: needed.get((club_id, place_id)) else 0,
        fare,
        trips: so_far.trips,
        average,
        is_above_fare: average is some(spent) and fare is some(standard) and spent > standard,
      })
    }
  }

  journeys.sort_by(it => (text_order.sort_key(it.from), text_order.sort_key(it.to)))
  journeys
}

// A blank takes the fare away.
export mutation set(
  _: Staff,
  edit db: State,
  season_id: Int,
  club_id: Text,
  place_id: Text,
  fare: Edit<Cost?>,
) -> Cost? {
  spec journey = (season_id, Text(club_id), Text(place_id))
  claim every was: Cost?, typed: Cost? {
    if succeeds and identical(fare, Edit.of(was, typed)) { db.fares.row(journey) == typed }
  }

  claim every other: FareKey {
    other == journey or db.fares.row(other) == old db.fares.row(other)
  }

  _ = seasons.find_open(db, season_id)
  if not is_journey(db, club_id, place_id) { fail calls.not_found("There's no such journey.") }
  key = (season_id, Text(club_id), Text(place_id))
  chosen = fare.over(db.fares.get(key))
  if chosen is some(amount) { db.fares.put(key, amount) } else { db.fares.remove(key) }
  chosen
}

// Gives each journey between two clubs that has no fare the one for the opposite direction.
export mutation mirror(_: Staff, edit db: State, season_id: Int) {
  claim every key: FareKey {
    db.fares.row(key) == old db.fares.row(key)
      or (key.0 == season_id
        and old db.fares.row(key) is none
        and db.fares.row(key) == old db.fares.row((key.0, key.2, key.1)))
  }

  _ = seasons.find_open(db, season_id)
  for ((_, club_id, place_id), fare) in db.fares.all().under(season_id).to_list() {
    if is_journey(db, place_id, club_id) and not db.fares.has((season_id, place_id, club_id)) {
      db.fares.insert((season_id, place_id, club_id), fare)
    }
  }
}

// How many of the season's matches need each journey, by its club and its place.
pub fn journeys_needed(db: State, season_id: Int) -> Map<(Text, Text), Int> {
  var needed = Map<(Text, Text), Int>()
  for fixture in db.matches.all().under(season_id).values() {
    for club_id in fixture.club_ids() {
      if fixture.is_away_for(club_id) {
        needed.get_or_insert((club_id, fixture.place_id()), 0) += 1
      }
    }
  }

  needed
}

// A new season starts with an earlier one's fares.
pub fn carry_over(edit db: State, from_season: Int, to_season: Int) {
  claim every key: FareKey {
    db.fares.row(key) == old db.fares.row(key)
      or (key.0 == to_season and db.fares.row(key) == old db.fares.row((from_season, key.1, key.2)))
  }

  for ((_, club_id, place_id), fare) in db.fares.all().under(from_season).to_list() {
    if is_journey(db, club_id, place_id) { db.fares.put((to_season, club_id, place_id), fare) }
  }
}

// For a club or a venue that's being removed. A closed season stays as it was.
pub fn remove_for_place(edit db: State, id: Str) {
  claim every other: FareKey {
    other.1 == id or other.2 == id or db.fares.row(other) == old db.fares.row(other)
  }

  for key in db.fares.all().keys() {
    if (key.1 == id or key.2 == id) and db.is_open(key.0) { db.fares.remove(key) }
  }
}

fn is_journey(db: State, club_id: Str, place_id: Str) -> Bool {
  club_id != place_id
    and db.clubs.has(club_id)
    and (db.clubs.has(place_id) or db.venues.has(place_id))
}

// ## What the claims mean

// Whether the journey shows its own fare, and the trips that the season's matches have on it.
spec fn is_true_of(db: State, viewer: Viewer, season_id: Int, journey: Journey) -> Bool {
  (games, id) = (db.matches_in(season_id), (journey.club_id, journey.place_id))
  journey.fare == db.fares.row((season_id, id.0, id.1))
    and has_figures(
      journey,
      spending.trips_on(db, games, id),
      spending.hidden_on(db, viewer, games, id),
      spending.cents_on(db, viewer, games, id),
    )
}

spec fn shows(
  db: State,
  season_id: Int,
  made: Map<(Text, Text), Spending>,
  journey: Journey,
) -> Bool {
  total = made.get((journey.club_id, journey.place_id)) else Spending {}
  journey.fare == db.fares.row((season_id, journey.club_id, journey.place_id))
    and has_figures(journey, total.trips, total.hidden, total.spent.units)
}

// The average is to the nearest cent, with half a cent going up, and the mark goes by that.
spec fn has_figures(journey: Journey, trips: Int, hidden: Int, cents: Int) -> Bool {
  journey.trips == trips and match journey.average {
    some(average) => hidden == 0
      and -trips < 2 * (average.units * trips - cents) <= trips
      and journey.is_above_fare == (journey.fare is some(fare) and average > fare)
    none => (trips == 0 or hidden > 0) and not journey.is_above_fare
  }
}
