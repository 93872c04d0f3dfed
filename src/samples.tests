// Generated seasons, and a plain model of what the spec says that they come to. The model calls
// none of the app's code.
import time
import server/private_rows { Private }
import ../share/money { Cost, Jmd }
import ./records { Club, Dispute, Fixture, Outcome, Report, Season, Trip }
import ./state { State }

pub type ClubNumber = Int where 0 <= it <= 3
pub type SeasonNumber = Int where 1 <= it <= 2
pub type Cents = Int where 0 <= it <= 400

// How far a result has got. It counts the same whichever it is.
pub type Agreement = reported | disputed | decided

// A match that's ahead can still have records, if the server's clock was fast and has been put
// right.
pub data Game {
  season: SeasonNumber,
  home: ClubNumber,
  away: ClubNumber,
  is_neutral: Bool,
  is_ahead: Bool,
  outcome: Outcome?,
  agreement: Agreement,
  home_spent: Cents?,
  away_spent: Cents?,
} where home != away

pub const neutral_place = 4

// No two journeys have the same fare, and each season has a club that there's no fare to.
pub fn fare(season: Int, club: Int, place: Int) -> Int? {
  if place == club or place == season + 1 { none } else { club * 70 + place * 13 + season * 3 }
}

pub fn cost(cents: Int) -> Cost { Cost.of(Jmd.units(cents)) else panic("that's small") }

// A club's id is its number, a match's is its position, and a secretary's is "secretary 0" and so
// on. "Now" is `Moment.epoch()`.
pub fn saved(games: [Game]) -> State {
  var db = State {}
  db.venues.put("{neutral_place}", "Arena")
  for club in 0..4 {
    db.clubs.put("{club}", Club { name: "Club {club}", town: "Lucea" })
    db.secretaries.put("secretary {club}", "{club}")
  }

  for season in 1..=2 {
    db.seasons.put(season, Season { name: "Season {season}" })
    for club in 0..4 {
      for place in 0..=neutral_place {
        cents = fare(season, club, place) else continue
        db.fares.put((season, "{club}", "{place}"), cost(cents))
      }
    }
  }

  for number, game in games { put_game(edit db, "{number}", game) }
  db
}

fn put_game(edit db: State, id: Str, game: Game) {
  db.matches.put((game.season, id), Fixture {
    date: time.date(Moment.epoch() + (if game.is_ahead { 48h } else { -48h })),
    home_id: "{game.home}",
    away_id: "{game.away}",
    venue_id: if game.is_neutral { "{neutral_place}" } else { none },
    division: id,
  })

  if game.outcome is some(outcome) {
    disputes: List<Dispute> = if game.agreement is :disputed {
      [Dispute { by_id: "", reason: "No", club_id: "{game.away}" }]
    } else {
      []
    }

    db.reports.put((game.season, id), Report {
      outcome,
      by_id: "",
      is_final: game.agreement is :decided,
      disputes,
    })
  }

  for club in [game.home, game.away] {
    trip = Trip { spent: cost(game.spent_by(club) else continue), note: "", by_id: "" }
    db.trips.put((game.season, id, "{club}"), Private("{club}", trip))
  }
}

// ## The model

// What the club has claimed. A club that's on its own court has no trip.
pub fn Game.spent_by(self, club: Int) -> Int? {
  if club == @away { return @away_spent }
  if club == @home and @is_neutral { @home_spent } else { none }
}

pub fn Game.fare_of(self, club: Int) -> Int? {
  fare(@season, club, if @is_neutral { neutral_place } else { @home })
}

fn Game.capped(self, club: Int) -> Int { min(@spent_by(club) else 0, @fare_of(club) else 0) }

// The amounts are in cents.
pub data Part { played: Int = 0, allowed: Int = 0, refunded: Int = 0, charged: Int = 0 }

pub fn Part.net(self) -> Int { @allowed + @refunded - @charged }

// What this match adds to a club's account.
pub fn Game.part_of(self, club: Int) -> Part {
  if club != @home and club != @away { return Part {} }
  match (@outcome, club == @home) {
    (some(:played), _) => Part { played: 1, allowed: @capped(club) }
    (some(:away_absent), true) | (some(:home_absent), false) => Part { refunded: @capped(club) }
    (some(:home_absent), true) => Part { charged: @capped(@away) }
    (some(:away_absent), false) => Part { charged: @capped(@home) }
    (some(:called_off), _) | (none, _) => Part {}
  }
}

pub fn total_of(games: [Game], season: Int, club: Int) -> Part {
  parts = games.filter(game => game.season == season).map(game => game.part_of(club))
  Part {
    played: parts.sum(it => it.played),
    allowed: parts.sum(it => it.allowed),
    refunded: parts.sum(it => it.refunded),
    charged: parts.sum(it => it.charged),
  }
}

// What was spent on each trip that the club made to that place.
pub fn costs_of(games: [Game], season: Int, club: Int, place: Int) -> List<Int> {
  games
    .filter(game => game.season == season)
    .filter(game => place == (if game.is_neutral { neutral_place } else { game.home }))
    .filter(game => match game.outcome {
      some(:played) => true
      some(:home_absent) => club == game.away
      some(:away_absent) => club == game.home
      some(:called_off) | none => false
    })
    .filter_map(game => game.spent_by(club))
}
