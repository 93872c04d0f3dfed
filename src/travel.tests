// Compares the pool with a plain model of the spec, on generated seasons.
import time
import server/private_rows { Private }
import ../share/money { Jmd }
import ./records { Report, Trip }

type ClubNumber = Int where 0 <= it <= 3
type Dollars = Int where 0 <= it <= 50

data Game {
  home: ClubNumber,
  away: ClubNumber,
  is_neutral: Bool,
  outcome: Outcome?,
  home_spent: Dollars?,
  away_spent: Dollars?,
}

// Place 4 is the neutral venue. No two journeys have the same fare, and those to club 3 have none.
fn fare(club: Int, place: Int) -> Int? {
  if place == 3 { none } else { 10 + club * 5 + place }
}

fn cost(amount: Int) -> Cost { Cost.of(Jmd.units(amount * 100)) else panic("that's small") }

fn saved(games: [Game]) -> State {
  var db = State {}
  for club in 0..4 {
    for place in 0..5 {
      if fare(club, place) is some(amount) { db.fares.put((1, "{club}", "{place}"), cost(amount)) }
    }
  }

  for number, game in games {
    (home_id, away_id, id) = (Text("{game.home}"), Text("{game.away}"), Text("{number}"))
    venue_id: Text? = if game.is_neutral { "4" } else { none }
    date = time.date(Moment.epoch())
    db.matches.put((1, id), Fixture { date, home_id, away_id, venue_id, division: "" })
    if game.outcome is some(outcome) {
      db.reports.put((1, id), Report { outcome, by_id: "", is_final: false })
    }

    if game.is_neutral { put_trip(edit db, id, home_id, game.home_spent) }
    put_trip(edit db, id, away_id, game.away_spent)
  }

  db
}

fn put_trip(edit db: State, match_id: Str, club_id: Str, spent: Int?) {
  trip = Trip { spent: cost(spent else return), note: "", by_id: "" }
  db.trips.put((1, match_id, club_id), Private(club_id, trip))
}

test "each club's balance is within a cent of what the spec says" (generated: List<Game>) {
  games = generated.filter(game => game.home != game.away)
  var played = [0; 4], allowed = [0; 4], wasted = [0; 4]
  for game in games {
    place = if game.is_neutral { 4 } else { game.home }
    home = if game.is_neutral {
      min(game.home_spent else 0, fare(game.home, place) else 0)
    } else {
      0
    }

    away = min(game.away_spent else 0, fare(game.away, place) else 0)
    if game.outcome == :played {
      played[game.home] += 1
      played[game.away] += 1
      allowed[game.home] += home
      allowed[game.away] += away
    } else if game.outcome == :home_absent {
      wasted[game.away] += away
      wasted[game.home] -= away
    } else if game.outcome == :away_absent {
      wasted[game.home] += home
      wasted[game.away] -= home
    }
  }

  accounts = season_pool(saved(games), 1).accounts
  appearances = max(1, played.sum())
  for club in 0..4 {
    // Both sides are multiplied by the appearances, so that the average is exact.
    exact = 100 * ((allowed[club] + wasted[club]) * appearances - allowed.sum() * played[club])
    balance = accounts.first_where(it => it.club_id == "{club}")?.balance else 0
    expect (balance.units * appearances - exact).abs() < appearances
  }
}
