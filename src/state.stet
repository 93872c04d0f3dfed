// What the server saves. Rows are held in memory, and each change is synced to a log on disk before
// the reply is sent. Every change has to pass the rules at the end of this file.
import time
import server/members
import server/private_rows { Private }
import server/saved_state
import server/store
import ../share/money { Cost }
import ./calendar
import ./records { Club, Fixture, Name, Report, Season, Trip, UserName }
import ./roles { Role }

pub type MatchKey = (Int, Text)       // the season's id and the match's
pub type FareKey = (Int, Text, Text)  // the ids of the season, the club and where it's going
pub type TripKey = (Int, Text, Text)  // the ids of the season, the match and the club

pub type State {
  // By user id. Show these to others, and not email addresses.
  pub names: store.Table<Text, UserName> = store.Table(),
  pub clubs: store.Table<Text, Club> = store.Table(),        // by id
  pub secretaries: store.Table<Text, Text> = store.Table(),  // each one's club, by user id
  pub venues: store.Table<Text, Name> = store.Table(),       // by id
  pub seasons: store.Table<Int, Season> = store.Table(),     // by id
  pub last_season_id: Int = 0,
  pub matches: store.Table<MatchKey, Fixture, store.InMemory, MatchIndexes> = store.Table(),
  pub reports: store.Table<MatchKey, Report> = store.Table(),
  pub fares: store.Table<FareKey, Cost> = store.Table(),

  // The key has room for just one claim by each club for each match. A row's owner is that club.
  pub trips: store.Table<TripKey, Private<Trip>> = store.Table(),
}

pub State is store.Tables

// `named` has the ids of a match's clubs and of its venue.
pub data MatchIndexes { date: store.Index<time.Date>, named: store.Index<Text> }

pub MatchIndexes is store.Indexes<MatchKey, Fixture> {
  fn add_keys(edit self, _key: MatchKey, fixture: Fixture) {
    @date.add(fixture.date)
    @named.add(fixture.home_id)
    @named.add(fixture.away_id)
    if fixture.venue_id is some(venue_id) { @named.add(venue_id) }
  }
}

// For an id that's taken from another row.
pub fn State.club(self, id: Str) -> Club { @clubs.get(id) else panic("a club that's in use stays") }

// The name of a neutral venue, or else of the town where a club plays.
pub fn State.place_name(self, id: Str) -> Text { @venues.get(id) else @club(id).town }

pub fn State.is_open(self, season_id: Int) -> Bool { @seasons.get(season_id)?.books is none }

// Whether a club or a venue has matches in any season.
pub fn State.has_matches(self, id: Str) -> Bool { @matches.count_by(it => it.named, id) > 0 }

pub const database = saved_state.Database<State>.new()

// Users sign in with an email address that they've shown is theirs. Their session is in a cookie.
pub const store_options: saved_state.Options = saved_state.Options {
  members: members.Options {
    token_transport: :cookie,
    names: :confirmed_emails,
    // So that an admin who leaves can be removed by another.
    top_role: Role.admin.rank(),
  },
}

pub State is saved_state.Stored {
  keeps_members = true
  keeps_jobs = true
  staff_role = Role.treasurer.rank()  // The lowest rank for an export that takes `Staff`.

  // This runs after every change, whichever mutation, job or sign-up made it. If a rule is broken,
  // nothing is saved. Each `proved require` has `stet prove` show that no mutation breaks it.
  fn rules(before: State, after: State, edit tx: saved_state.Tx) {
    // A new table won't compile until it's listed here.
    State {
      names,
      clubs,
      secretaries,
      venues,
      seasons,
      last_season_id: _,
      matches,
      reports,
      fares,
      trips,
    } = after

    is_treasurer = tx.role >= Role.treasurer.rank()

    only_own_name = names.all_changes(before.names, (member_id, _, _) => member_id == tx.user_id)
    tx.guard_rule("only the treasurer can set someone else's name", only_own_name or is_treasurer)

    leaves_setup_alone = clubs.all_changes(before.clubs, (_, _, _) => false)
      and secretaries.all_changes(before.secretaries, (_, _, _) => false)
      and venues.all_changes(before.venues, (_, _, _) => false)
      and seasons.all_changes(before.seasons, (_, _, _) => false)
      and matches.all_changes(before.matches, (_, _, _) => false)
      and fares.all_changes(before.fares, (_, _, _) => false)
    kept_setup =
      tx.keeps_rule("only the treasurer runs the association", is_treasurer or leaves_setup_alone)
    proved require kept_setup

    club_id = before.secretaries.get(tx.user_id)
    only_reports = reports.all_changes(before.reports, (key, old_report, new_report) => {
      (some(fixture), some(own_id), some(report)) =
        (before.matches.get(key), club_id, new_report) else return false
      fixture.has_club(own_id)
        and not report.is_final
        and (old_report is none or old_report?.outcome == report.outcome)
    })

    kept_reports = tx.keeps_rule(
      "a secretary only reports on their own club's matches, and can't change a result",
      is_treasurer or only_reports,
    )
    proved require kept_reports

    only_own_trips = trips.all_changes(before.trips, (key, _, trip) => {
      club_id == key.2 and (trip is none or trip?.owner == key.2)
    })

    kept_own_trips =
      tx.keeps_rule("only a club's own secretary can make or change its claim", only_own_trips)
    proved require kept_own_trips

    only_journeys = trips.all_changes(before.trips, (key, old_trip, _) => {
      if old_trip is not none { return true }
      fixture = matches.get((key.0, key.1)) else return false
      fixture.is_away_for(key.2) and fixture.date <= calendar.today(tx.now)
    })

    kept_journeys =
      tx.keeps_rule("a club only claims for a journey that it has had to make", only_journeys)
    proved require kept_journeys

    keeps_journeys = matches.all_changes(before.matches, (key, old_fixture, new_fixture) => {
      previous = old_fixture else return true
      trips.count_under(key) == 0
        or (new_fixture is some(fixture) and fixture.has_same_journeys(previous))
    })

    tx.guard_rule("a match that has claims stays, with its clubs and its venue", keeps_journeys)

    only_open_seasons = matches.all_changes(before.matches, (key, _, _) => before.is_open(key.0))
      and reports.all_changes(before.reports, (key, _, _) => before.is_open(key.0))
      and fares.all_changes(before.fares, (key, _, _) => before.is_open(key.0))
      and trips.all_changes(before.trips, (key, _, _) => before.is_open(key.0))
    kept_closed = tx.keeps_rule("nothing in a closed season changes", only_open_seasons)
    proved require kept_closed

    keeps_balances = seasons.all_changes(before.seasons, (_, old_season, new_season) => {
      closed = old_season?.books else return true
      if new_season?.books is some(books) {
        books.balances() == closed.balances()
      } else {
        not closed.has_payments()
      }
    })

    tx.guard_rule(
      "a closed season keeps its balances, and stays closed while it has payments",
      keeps_balances,
    )
  }

  // These are true of all the rows, so a release also tests them on the rows that it starts with.
  fn invariants(before: State, after: State, edit checks: saved_state.Checks) {
    State { clubs, venues, seasons, matches, reports, .. } = after

    refers_to_rows = matches.all_changes(before.matches, (key, _, changed) => {
      fixture = changed else return true
      seasons.has(key.0)
        and clubs.has(fixture.home_id)
        and clubs.has(fixture.away_id)
        and (fixture.venue_id.map(id => venues.has(id)) else true)
    })

    keeps_rows = clubs.all_changes(
      before.clubs,
      (id, _, _) => clubs.has(id) or not after.has_matches(id),
    )
      and venues.all_changes(
        before.venues,
        (id, _, _) => venues.has(id) or not after.has_matches(id),
      )
      and seasons.all_changes(
        before.seasons,
        (id, _, _) => seasons.has(id) or matches.count_under(id) == 0,
      )
    checks.guard_rule("a match's season, clubs and venue exist", refers_to_rows and keeps_rows)

    has_match = reports.all_changes(
      before.reports,
      (key, _, report) => report is none or matches.has(key),
    )
      and matches.all_changes(
        before.matches,
        (key, _, _) => matches.has(key) or not reports.has(key),
      )
    checks.guard_rule("a result's match exists", has_match)
  }
}
