// That joining the matches' trips loses none and repeats none, by induction on the matches.
part of spending

spec fn trips_among(made: [TripMade], journey: (Text, Text)) -> Int {
  made.count(trip => trip.journey == journey)
}

spec fn hidden_among(made: [TripMade], journey: (Text, Text)) -> Int {
  made.count(trip => trip.journey == journey and trip.cost is none)
}

spec fn cents_among(made: [TripMade], journey: (Text, Text)) -> Int {
  made.sum(trip => if trip.journey == journey { trip.cost?.units else 0 } else { 0 })
}

spec fn adds_up(total: Spending, journey: (Text, Text), made: [TripMade]) -> Bool {
  total.trips == trips_among(made, journey)
    and total.hidden == hidden_among(made, journey)
    and total.spent.units == cents_among(made, journey)
}

spec fn has_all_of(
  db: State,
  viewer: Viewer,
  games: [MatchRow],
  journey: (Text, Text),
  made: [TripMade],
) -> Bool {
  trips_among(made, journey) == trips_on(db, games, journey)
    and hidden_among(made, journey) == hidden_on(db, viewer, games, journey)
    and cents_among(made, journey) == cents_on(db, viewer, games, journey)
}

proof fn trips_are_gathered(db: State, viewer: Viewer, games: [MatchRow], journey: (Text, Text)) {
  require every game in games { trips_to(db, viewer, game) returns _ }

  spec made = games.flat_map(game => trips_to(db, viewer, game))
  claim has_all_of(db, viewer, games, journey, made)

  if games.size > 0 {
    trips_are_gathered(db, viewer, games[1..], journey)
    first = trips_to(db, viewer, games[0])
    rest = games[1..].flat_map(game => trips_to(db, viewer, game))
    prove identical(made, first + rest)
    prove has_all_of(db, viewer, [games[0]], journey, first)
    prove cents_among(made, journey) == cents_among(first, journey) + cents_among(rest, journey)
    prove cents_on(db, viewer, games, journey)
      == cents_on(db, viewer, [games[0]], journey) + cents_on(db, viewer, games[1..], journey)
  }
}
