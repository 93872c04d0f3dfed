import calls { Edit, Seen }
import test_tabs { css }
import server/backend
import server/scenarios { TestClient }
import ./fares
import ./helpers { Association, association, dispute, report, rows, says, side_of, standing_of }
import ./main { play }
import ./matches { Match }
import ./records { Outcome }
import ./results
import ./samples { ClubNumber, Game, costs_of, saved }
import ./seasons
import ./trips

with scenarios

// Each figure on the person's Fares screen, with its journey. The other journeys show none.
fn figures(person: TestClient, season_id: Int) -> List<Text> {
  tab = person.open_tab("/seasons/{season_id}/fares?show=possible")
  journeys = tab.texts(css("tbody td")).chunks(5).map(cells => cells.list())
  expect journeys.size == 9
  journeys.filter(it => it[3] != "—").map(it => Text("{it[0]} to {it[1]}: {it[3]}"))
}

fn to_kingston(figure: Str) -> Text { "Portland Port Antonio to Kingston Half Way Tree: {figure}" }

fn to_arena(figure: Str) -> Text {
  "Portland Port Antonio to National Arena Neutral venue: {figure}"
}

fn correct(it: Association, shown: Match, spent: Cost) {
  saved_claim = side_of(it.pat, shown, it.portland).claimed else panic("Pat has claimed")
  change = Edit.of(saved_claim.details, trips.Details { spent })
  _ = it.pat.send(Server.trips.update(it.season, shown.id, it.portland, change))
}

test "everyone sees a journey's trips and average, which follow its claims" with test_tabs {
  play(() => {
    it = association()
    (_, second) = it.two_played_matches()
    everyone = [copy it.treasurer, copy it.pat, copy it.kim]
    for person in everyone {
      expect figures(person, it.season) == [to_kingston("$17,500.00 2 trips")]
    }

    correct(it, second, 17_000.01)
    for person in everyone {
      expect figures(person, it.season) == [to_kingston("$17,500.01 2 trips")]
    }

    claimed = side_of(it.pat, second, it.portland).claimed else panic("Pat has claimed")
    it.pat.send(Server.trips.withdraw(Seen.of(claimed)))
    for person in everyone {
      expect figures(person, it.season) == [to_kingston("$18,000.00 1 trip")]
    }
  })
}

test "a journey is marked if its average is above its fare, and the pool is still capped"
    with test_tabs {
  play(() => {
    it = association()
    (first, _) = it.two_played_matches()
    correct(it, first, 25_000)
    for person in [copy it.treasurer, copy it.pat] {
      expect figures(person, it.season) == [to_kingston("$21,000.00 2 trips Above the fare")]
    }

    expect it.treasurer.open_tab("/").texts(css(".lead dd"))[0] == "$9,250.00"
    correct(it, first, 23_000)
    expect figures(it.treasurer, it.season) == [to_kingston("$20,000.00 2 trips")]
  })
}

test "the mark goes by the average as it's shown" with test_tabs {
  play(() => {
    it = association()
    (first, _) = it.two_played_matches()
    correct(it, first, 23_000.01)
    expect figures(it.treasurer, it.season) == [to_kingston("$20,000.01 2 trips Above the fare")]

    // The exact average is now a third of a cent above the fare.
    it.play(it.add_match(it.kingston, it.portland), :played, away: 20_000)
    expect figures(it.treasurer, it.season) == [to_kingston("$20,000.00 3 trips")]
  })
}

test "another club sees only the number of trips once one of them reaches the fare" with test_tabs {
  spent: Cost = each(20_000, 20_000.01, 25_000)
  play(() => {
    it = association()
    (first, _) = it.two_played_matches()
    correct(it, first, 19_999.99)
    expect figures(it.kim, it.season) == [to_kingston("$18,500.00 2 trips")]
    tab = it.kim.open_tab("/seasons/{it.season}/fares")
    expect not says(tab, "is private")

    correct(it, first, spent)
    tab.reload()
    expect rows(tab)
      == ["Portland Port Antonio | Kingston Half Way Tree | 2 | Private 2 trips | $20,000.00"]
    expect says(tab, "Another club's average is private unless")
  })
}

test "a wasted journey is included, and a trip that the pool leaves out isn't" with test_tabs {
  outcome: Outcome? = each(some(:home_absent), some(:away_absent), some(:called_off), none)
  play(() => {
    it = association()
    (_, second) = it.two_played_matches()
    match outcome {
      some(decided) => it.record(second, decided)
      none => it.treasurer.send(Server.results.clear(standing_of(it.treasurer, second)))
    }

    figure = if outcome == :home_absent { "$17,500.00 2 trips" } else { "$18,000.00 1 trip" }
    expect figures(it.treasurer, it.season) == [to_kingston(figure)]
  })
}

test "a result counts while it's not yet agreed, and once it's disputed" with test_tabs {
  play(() => {
    it = association()
    shown = it.claimed_match()
    report(it.pat, shown, :home_absent)
    expect figures(it.treasurer, it.season) == [to_kingston("$18,000.00 1 trip")]
    dispute(it.kim, shown, "We were there.")
    expect figures(it.treasurer, it.season) == [to_kingston("$18,000.00 1 trip")]
  })
}

test "a trip to a neutral venue is under that venue, even before it has a fare" with test_tabs {
  play(() => {
    it = association()
    _ = it.two_played_matches()
    shown = it.add_match(it.hanover, it.portland, on: "2026-12-19", venue: it.arena)
    it.play(shown, :played, away: 9_000)
    usual = to_kingston("$17,500.00 2 trips")
    expect figures(it.treasurer, it.season) == [usual, to_arena("$9,000.00 1 trip")]

    // Hanover mustn't learn the cost now, since the fare may be set below it.
    expect figures(it.hal, it.season) == [usual, to_arena("Private 1 trip")]
    it.set_fare(it.portland, it.arena, 8_000)
    expect figures(it.treasurer, it.season) == [usual, to_arena("$9,000.00 1 trip Above the fare")]
    expect figures(it.hal, it.season) == [usual, to_arena("Private 1 trip")]
  })
}

test "a closed season keeps its figures, and a new one starts with none" with test_tabs {
  play(() => {
    it = association()
    _ = it.two_played_matches()
    it.close()
    next = it.treasurer.send(Server.seasons.start("2028 League"))
    expect figures(it.treasurer, it.season) == [to_kingston("$17,500.00 2 trips")]
    expect figures(it.treasurer, next).is_empty()
    tab = it.treasurer.open_tab("/seasons/{next}/fares?show=possible")
    expect tab.value("Fare from Portland to Kingston") == "20000.00"
  })
}

test "each journey's trips, average and mark are the model's" (
  games: List<Game>,
  reader: ClubNumber,
) {
  (db, user) = (saved(games), backend.fake_user("secretary {reader}"))
  for season in 1..=2 {
    journeys = fares.list(user, db, season).journeys
    expect journeys.size == 16
    for shown in journeys {
      (club, place) = (shown.club_id.to_int() else never, shown.place_id.to_int() else never)
      (costs, fare) = (costs_of(games, season, club, place), samples.fare(season, club, place))
      expect shown.trips == costs.size and shown.fare?.units == fare

      is_no_secret = fare is some(limit) and costs.all(cost => cost < limit)
      if costs.is_empty() or not (reader == club or is_no_secret) {
        expect shown.average is none and not shown.is_above_fare
      } else {
        average = (2 * costs.sum() + costs.size) / (2 * costs.size)
        expect shown.average?.units == average
        expect shown.is_above_fare == (fare is some(limit) and average > limit)
      }
    }
  }
}

expect Spending { trips: 2, spent: 0.01 }.average() == 0.01
expect Spending { trips: 2, spent: 0.05 }.average() == 0.03
expect Spending { trips: 3, spent: 0.01 }.average() == 0
expect Spending { trips: 3, spent: 0.02 }.average() == 0.01
