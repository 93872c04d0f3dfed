// What each journey has really cost in a season, to set beside its fare.
import ../share/money { Cost, Jmd }
import ./access { Viewer }
import ./state { MatchRow, State }

// The trips that were made on one journey. `spent` leaves out the `hidden` ones, whose cost the
// viewer may not know.
pub data Spending { trips: Size = 0, hidden: Size = 0, spent: Jmd = 0 }

// To the nearest cent, and half a cent goes up. An average of only some trips would mislead, so
// there's none if any is hidden.
pub fn Spending.average(self) -> Jmd? {
  if @trips == 0 or @hidden > 0 { none } else { @spent.div(@trips, :half_up) }
}

// By the ids of the club and of where it went.
pub fn by_journey(db: State, viewer: Viewer, season_id: Int) -> Map<(Text, Text), Spending> {
  var journeys = Map<(Text, Text), Spending>()
  for trip in db.matches_in(season_id).flat_map(game => trips_to(db, viewer, game)) {
    edit journey = journeys.get_or_insert(trip.journey, Spending {})
    journey.trips += 1
    if trip.cost is some(cost) { journey.spent += cost } else { journey.hidden += 1 }
  }

  journeys
}

// `cost` is none if it's hidden from the viewer.
pub data TripMade { journey: (Text, Text), cost: Cost? }

// A result counts even if it's disputed or not yet agreed, as it does in the pool.
pub fn trips_to(db: State, viewer: Viewer, game: MatchRow) -> List<TripMade> {
  (key, fixture) = game
  outcome = db.reports.get(key)?.outcome else return []
  var made = List<TripMade>()
  for club_id in fixture.club_ids() {
    trip_key = (key.0, Text(key.1), Text(club_id))
    has_turned_up = outcome is not :called_off and fixture.absent_id(outcome) != club_id
    if has_turned_up and db.trips.has(trip_key) {
      made.push(TripMade {
        journey: (club_id, fixture.place_id()),
        cost: viewer.known_cost(db, trip_key),
      })
    }
  }

  made
}
