// That two states which differ only in what's hidden give the same replies. Each lemma shows that
// of one function, from those that it calls.
part of privacy

// The same trips are claimed in both, and count at the same amounts.
spec fn are_alike(a: State, b: State) -> Bool {
  identical(b, State { ..a, trips: b.trips, history: b.history }) and every key: TripKey {
    (a.trips.row(key) is none) == (b.trips.row(key) is none)
      and access.allowed_cost(a, key) == access.allowed_cost(b, key)
  }
}

spec fn reads_alike(a: State, b: State, viewer: Viewer) -> Bool {
  every key: TripKey {
    identical(viewer.read_trip(a, key), viewer.read_trip(b, key))
      and is_same_history(a, b, viewer, key)
  }
}

spec fn is_same_history(a: State, b: State, viewer: Viewer, key: TripKey) -> Bool {
  if viewer.read_history(a, key) returns x and viewer.read_history(b, key) returns y {
    identical(x, y)
  }
}

proof fn same_history(a: State, b: State, viewer: Viewer, changed: HistoryKey, key: TripKey) {
  require b.history.differs_only_at(a.history, changed) and not viewer.sees_trips_of(changed.2)
  claim is_same_history(a, b, viewer, key)

  if viewer.sees_trips_of(key.2)
      and viewer.read_history(a, key) returns x
      and viewer.read_history(b, key) returns y {
    prove a.history.count_in(:under(key)) == b.history.count_in(:under(key))
    prove x.size == y.size
    prove every n in 0..x.size {
      a.history.row((key.0, key.1, key.2, n)) == b.history.row((key.0, key.1, key.2, n))
    }

    prove every n in 0..x.size { identical(x[n], y[n]) }
  }
}

proof fn same_matches(a: State, b: State, season_id: Int) {
  require are_alike(a, b)
  claim if a.matches_in(season_id) returns x and b.matches_in(season_id) returns y {
    identical(x, y)
  }
}

proof fn same_entries(a: State, b: State, game: MatchRow) {
  require are_alike(a, b)
  claim if travel.entries_of(a, game) returns x and travel.entries_of(b, game) returns y {
    identical(x, y)
  }
}

proof fn same_pool(a: State, b: State, season_id: Int) {
  require are_alike(a, b)
  claim if travel.season_pool(a, season_id) returns x
      and travel.season_pool(b, season_id) returns y {
    identical(x, y)
  }

  same_matches(a, b, season_id)
  spec games = a.matches_in(season_id)
  if every game in games {
    travel.entries_of(a, game) returns _ and travel.entries_of(b, game) returns _
  } {
    prove every game in games {
      identical(travel.entries_of(a, game), travel.entries_of(b, game))
    } by {
      same_entries(a, b, game)
    }

    flat_map_same(
      games,
      game => travel.entries_of(a, game),
      games,
      game => travel.entries_of(b, game),
    )
  }
}

proof fn same_trips(a: State, b: State, viewer: Viewer, game: MatchRow) {
  require are_alike(a, b) and reads_alike(a, b, viewer)
  claim if spending.trips_to(a, viewer, game) returns x
      and spending.trips_to(b, viewer, game) returns y {
    identical(x, y)
  }
}

proof fn same_spending(a: State, b: State, viewer: Viewer, season_id: Int) {
  require are_alike(a, b) and reads_alike(a, b, viewer)
  claim if spending.by_journey(a, viewer, season_id) returns x
      and spending.by_journey(b, viewer, season_id) returns y {
    identical(x, y)
  }

  spec games = a.matches_in(season_id)
  if every game in games {
    spending.trips_to(a, viewer, game) returns _ and spending.trips_to(b, viewer, game) returns _
  } {
    prove every game in games {
      identical(spending.trips_to(a, viewer, game), spending.trips_to(b, viewer, game))
    } by {
      same_trips(a, b, viewer, game)
    }

    flat_map_same(
      games,
      game => spending.trips_to(a, viewer, game),
      games,
      game => spending.trips_to(b, viewer, game),
    )
  }
}

proof fn same_ends(a: State, b: State, today: time.Date, season_id: Int) {
  require are_alike(a, b)
  claim if loose_ends.of_season(a, today, season_id) returns x
      and loose_ends.of_season(b, today, season_id) returns y {
    identical(x, y)
  }

  same_matches(a, b, season_id)
}

proof fn same_jobs(a: State, b: State, viewer: Viewer, today: time.Date, season_id: Int) {
  require are_alike(a, b)
  claim if loose_ends.jobs(a, viewer, today, season_id) returns x
      and loose_ends.jobs(b, viewer, today, season_id) returns y {
    identical(x, y)
  }

  same_matches(a, b, season_id)
}

proof fn same_to_do(a: State, b: State, viewer: Viewer, today: time.Date, season_id: Int) {
  require are_alike(a, b)
  claim if loose_ends.to_do(a, viewer, today, season_id) returns x
      and loose_ends.to_do(b, viewer, today, season_id) returns y {
    identical(x, y)
  }

  same_ends(a, b, today, season_id)
  same_jobs(a, b, viewer, today, season_id)
}

proof fn same_to_dos(a: State, b: State, user: User, now: Now) {
  require are_alike(a, b)
  claim if loose_ends.of_open_seasons(user, now, a) returns x
      and loose_ends.of_open_seasons(user, now, b) returns y {
    identical(x, y)
  }

  if access.try_viewer(a, user) is some(viewer)
      and loose_ends.of_open_seasons(user, now, a) returns x
      and loose_ends.of_open_seasons(user, now, b) returns y {
    prove identical(
      a.seasons.all().keys().filter(id => a.is_open(id)),
      b.seasons.all().keys().filter(id => b.is_open(id)),
    )
    prove x.size == y.size
    prove every i in 0..x.size { identical(x[i], y[i]) } by {
      same_to_do(a, b, viewer, calendar.today(now), x[i].season_id)
    }
  }
}

proof fn same_overview(a: State, b: State, viewer: Viewer, season_id: Int) {
  require are_alike(a, b)
  claim if overview.overview(a, viewer, season_id) returns x
      and overview.overview(b, viewer, season_id) returns y {
    identical(x, y)
  }

  same_pool(a, b, season_id)
}

proof fn same_proposal(a: State, b: State, today: time.Date, season_id: Int) {
  require are_alike(a, b)
  claim if closing.proposal(a, today, season_id) returns x
      and closing.proposal(b, today, season_id) returns y {
    identical(x, y)
  }

  same_pool(a, b, season_id)
  same_ends(a, b, today, season_id)
}

proof fn same_side(
  a: State,
  b: State,
  viewer: Viewer,
  today: time.Date,
  key: MatchKey,
  fixture: Fixture,
  club_id: Text,
) {
  require are_alike(a, b) and reads_alike(a, b, viewer)
  claim if sides.side(a, viewer, today, key, fixture, club_id) returns x
      and sides.side(b, viewer, today, key, fixture, club_id) returns y {
    identical(x, y)
  }
}

proof fn same_item(
  a: State,
  b: State,
  viewer: Viewer,
  today: time.Date,
  key: MatchKey,
  fixture: Fixture,
  club_id: Text,
) {
  require are_alike(a, b) and reads_alike(a, b, viewer)
  claim if statement.item(a, viewer, today, key, fixture, club_id) returns x
      and statement.item(b, viewer, today, key, fixture, club_id) returns y {
    identical(x, y)
  }

  same_side(a, b, viewer, today, key, fixture, club_id)
  same_side(a, b, viewer, today, key, fixture, fixture.opponent_of(club_id))
}

proof fn same_items(
  a: State,
  b: State,
  viewer: Viewer,
  today: time.Date,
  season_id: Int,
  club_id: Text,
) {
  require are_alike(a, b) and reads_alike(a, b, viewer)
  claim if statement.items_of(a, viewer, today, season_id, club_id) returns x
      and statement.items_of(b, viewer, today, season_id, club_id) returns y {
    identical(x, y)
  }

  same_matches(a, b, season_id)
  prove every key: MatchKey, fixture: Fixture {
    if statement.item(a, viewer, today, key, fixture, club_id) returns x
        and statement.item(b, viewer, today, key, fixture, club_id) returns y {
      identical(x, y)
    }
  } by {
    same_item(a, b, viewer, today, key, fixture, club_id)
  }
}

proof fn same_listed(
  a: State,
  b: State,
  viewer: Viewer,
  today: time.Date,
  key: MatchKey,
  fixture: Fixture,
) {
  require are_alike(a, b)
  claim if schedule.listed(a, viewer, today, key, fixture) returns x
      and schedule.listed(b, viewer, today, key, fixture) returns y {
    identical(x, y)
  }
}

proof fn same_reply(a: State, b: State, user: User, now: Now, query: Query) {
  require are_alike(a, b)
  require if access.try_viewer(a, user) is some(viewer) { reads_alike(a, b, viewer) }
  claim if reply(a, user, now, query) returns x and reply(b, user, now, query) returns y {
    identical(x, y)
  }

  spec today = calendar.today(now)
  if access.try_viewer(a, user) is some(viewer) {
    match query {
      :me | :seasons => {}
      :fares(season_id) => same_spending(a, b, viewer, season_id)
      :schedule(season_id) => {
        same_matches(a, b, season_id)
        prove every key: MatchKey, fixture: Fixture {
          if schedule.listed(a, viewer, today, key, fixture) returns x
              and schedule.listed(b, viewer, today, key, fixture) returns y {
            identical(x, y)
          }
        } by {
          same_listed(a, b, viewer, today, key, fixture)
        }
      }
      :match_page(season_id, id) => if a.matches.row((season_id, id)) is some(fixture) {
        same_listed(a, b, viewer, today, (season_id, id), fixture)
        same_side(a, b, viewer, today, (season_id, id), fixture, fixture.home_id)
        same_side(a, b, viewer, today, (season_id, id), fixture, fixture.away_id)
      }
      :overview(season_id) => {
        same_overview(a, b, viewer, season_id)
        same_to_do(a, b, viewer, today, season_id)
      }
      :latest_overview => if a.seasons.all().keys().last() is some(season_id) {
        same_overview(a, b, viewer, season_id)
      }
      :to_do => same_to_dos(a, b, user, now)
      :settlement(season_id) => same_proposal(a, b, today, season_id)
      :statement(season_id, club_id) => {
        same_overview(a, b, viewer, season_id)
        same_items(a, b, viewer, today, season_id, club_id)
      }
    }
  }
}
