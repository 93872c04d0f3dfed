import server/backend
import ./fares
import ./samples { ClubNumber, Game, costs_of, saved }

test "each journey's trips, average and mark are the model's" (
  games: List<Game>,
  reader: ClubNumber,
) {
  (db, user) = (saved(games), backend.fake_user("secretary {reader}"))
  for season in 1..=2 {
    journeys = fares.list(user, db, season).journeys
    expect journeys.size == 16
    for shown in journeys {
      (club, place) = (shown.club_id.to_int() else never, shown.place_id.to_int() else never)
      (costs, fare) = (costs_of(games, season, club, place), samples.fare(season, club, place))
      expect shown.trips == costs.size and shown.fare?.units == fare

      is_no_secret = fare is some(limit) and costs.all(cost => cost < limit)
      if costs.is_empty() or not (reader == club or is_no_secret) {
        expect shown.average is none and not shown.is_above_fare
      } else {
        average = (2 * costs.sum() + costs.size) / (2 * costs.size)
        expect shown.average?.units == average
        expect shown.is_above_fare == (fare is some(limit) and average > limit)
      }
    }
  }
}

expect Spending { trips: 2, spent: 0.01 }.average() == 0.01
expect Spending { trips: 2, spent: 0.05 }.average() == 0.03
expect Spending { trips: 3, spent: 0.01 }.average() == 0
expect Spending { trips: 3, spent: 0.02 }.average() == 0.01
