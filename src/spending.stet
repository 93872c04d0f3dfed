// What each journey has really cost in a season, to set beside its fare.
part proofs/spending

import ../share/money { Cost, Jmd }
import ./access { Viewer }
import ./state { MatchRow, State }

// The trips that were made on one journey. `spent` leaves out the `hidden` ones, whose cost the
// viewer may not know.
pub data Spending { trips: Size = 0, hidden: Size = 0, spent: Jmd = 0 } where spent >= 0

// To the nearest cent, and half a cent goes up. An average of only some trips would mislead, so
// there's none if any is hidden.
pub fn Spending.average(self) -> Jmd? {
  claim (result is none) == (@trips == 0 or @hidden > 0)
  claim if result is some(average) {
    -@trips < 2 * (average.units * @trips - @spent.units) <= @trips
  }

  if @trips == 0 or @hidden > 0 { none } else { @spent.div(@trips, :half_up) }
}

// By the ids of the club and of where it went.
pub fn by_journey(db: State, viewer: Viewer, season_id: Int) -> Map<(Text, Text), Spending> {
  spec games = db.matches_in(season_id)
  claim every journey: (Text, Text) {
    is_total_of(db, viewer, games, journey, result.get(journey) else Spending {})
  }

  made = db.matches_in(season_id).flat_map(game => trips_to(db, viewer, game))
  prove every journey: (Text, Text) { has_all_of(db, viewer, games, journey, made) } by {
    trips_are_gathered(db, viewer, games, journey)
  }

  add_up(made)
}

fn add_up(made: [TripMade]) -> Map<(Text, Text), Spending> {
  claim every id: (Text, Text) { adds_up(result.get(id) else Spending {}, id, made) }

  var journeys = Map<(Text, Text), Spending>()
  for at, trip in made {
    invariant every id: (Text, Text) { adds_up(journeys.get(id) else Spending {}, id, made[..at]) }

    edit journey = journeys.get_or_insert(trip.journey, Spending {})
    journey.trips += 1
    if trip.cost is some(cost) { journey.spent += cost } else { journey.hidden += 1 }
  }

  journeys
}

// `cost` is none if it's hidden from the viewer.
pub data TripMade { journey: (Text, Text), cost: Cost? }

// A result counts even if it's disputed or not yet agreed, as it does in the pool.
pub fn trips_to(db: State, viewer: Viewer, game: MatchRow) -> List<TripMade> {
  claim every journey: (Text, Text) { has_all_of(db, viewer, [game], journey, result) }

  (key, fixture) = game
  outcome = db.reports.get(key)?.outcome else return []
  if outcome is :called_off { return [] }
  fixture.club_ids()
    .filter(id => fixture.absent_id(outcome) != id and db.trips.has((key.0, key.1, id)))
    .map(id => TripMade {
      journey: (id, fixture.place_id()),
      cost: viewer.known_cost(db, (key.0, key.1, id)),
    })
}

// ## What the claims mean

// Whether the journey's club has claimed for this match, which was at the journey's end, and which
// was played or its opponent missed. So a match gives each of its clubs at most one trip.
spec fn has_trip_on(db: State, game: MatchRow, journey: (Text, Text)) -> Bool {
  ((key, fixture), (club_id, place_id)) = (game, journey)
  outcome = db.reports.row(key)?.outcome
  db.trips.row((key.0, key.1, club_id)) is not none
    and place_id == (fixture.venue_id else fixture.home_id)
    and ((club_id == fixture.home_id and (outcome == :played or outcome == :away_absent))
      or (club_id == fixture.away_id and (outcome == :played or outcome == :home_absent)))
}

spec fn cost_of(db: State, viewer: Viewer, game: MatchRow, club_id: Text) -> Cost? {
  viewer.known_cost(db, (game.0.0, game.0.1, club_id))
}

pub spec fn trips_on(db: State, games: [MatchRow], journey: (Text, Text)) -> Int {
  games.count(game => has_trip_on(db, game, journey))
}

pub spec fn hidden_on(db: State, viewer: Viewer, games: [MatchRow], journey: (Text, Text)) -> Int {
  games.count(
    game => has_trip_on(db, game, journey) and cost_of(db, viewer, game, journey.0) is none
  )
}

pub spec fn cents_on(db: State, viewer: Viewer, games: [MatchRow], journey: (Text, Text)) -> Int {
  games.sum(game => if has_trip_on(db, game, journey) {
    cost_of(db, viewer, game, journey.0)?.units else 0
  } else {
    0
  })
}

spec fn is_total_of(
  db: State,
  viewer: Viewer,
  games: [MatchRow],
  journey: (Text, Text),
  total: Spending,
) -> Bool {
  total.trips == trips_on(db, games, journey)
    and total.hidden == hidden_on(db, viewer, games, journey)
    and total.spent.units == cents_on(db, viewer, games, journey)
}
