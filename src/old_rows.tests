// Builds rows as earlier releases saved them, for tests of what no request can save today.
import server/private_rows { Private }
import ./helpers { date }
import ./records { Club, Division, Fixture, Report, Season, Trip }
import ./state { State }

pub const now = Moment.checked_from_ms(1_799_500_000_000) else never  // 9 January 2027

// Season 1 is open, and its only fare is 20,000, from Portland to Kingston. An id is a name in
// lower case, and the venue's is "arena".
pub fn league() -> State {
  var db = State {}
  for (club, secretary) in [("Kingston", "kim"), ("Portland", "pat"), ("Hanover", "hal")] {
    db.clubs.put(club.lower_ascii(), Club { name: club, town: club })
    db.secretaries.put(secretary, club.lower_ascii())
  }

  db.venues.put("arena", "National Arena")
  db.seasons.put(1, Season { name: "League" })
  db.fares.put((1, "portland", "kingston"), 20_000)
  db
}

// Kingston hosted Portland, which claimed 18,000 before claims had histories.
pub fn put_match(
  edit db: State,
  id: Str,
  report: Report = Report { outcome: :played, by_id: "tia", is_final: true },
  on: Str = "2026-12-05",
  division: Division = "",
) {
  db.matches.put((1, id), Fixture {
    date: date(on),
    home_id: "kingston",
    away_id: "portland",
    venue_id: none,
    division,
  })

  db.reports.put((1, id), report)
  trip = Trip { spent: 18_000, note: "", by_id: "pat" }
  db.trips.put((1, id, "portland"), Private("portland", trip))
}
