import calls { Edit, Seen }
import test_tabs { css }
import server/access_test { Customer }
import server/scenarios { TestClient, anonymous }
import server/two_worlds
import ./account { signed_in }
import ./helpers {
  Association, add_club, association, claim_call, date, dispute, fixture, question_for, report,
  side_of,
}
import ./main { play }
import ./matches { Match }
import ./people { invited, secretary_of, without_club }
import ./trips
import ./seasons
import ./fares
import ./results
import ./settlement
import ./closing
import ./payments
import ./venues

// Each customer here is a club. This fails if one can change what's another's, or use what's only
// for the treasurer. It finds each export by itself. The queries that are listed are meant for
// every secretary, so add a new one to src/privacy.stet too. That and the tests below cover what
// they have to leave out.
test "each route keeps clubs apart" with scenarios {
  set_time_limit(5m)
  access_test.run(play, set_up_users, [
    :shared("/_calls/account/join"),
    :shared("/_calls/reset/*"),
    :shared("/_calls/fares/list"),
    :shared("/_calls/loose_ends/of_open_seasons"),
    :shared("/_calls/overview/of_latest"),
    :shared("/_calls/overview/of_season"),
    :shared("/_calls/schedule/list"),
    :shared("/_calls/schedule/one"),
    :shared("/_calls/seasons/list"),
    :shared("/_calls/settlement/of_season"),
    :shared("/_calls/statement/of_club"),
  ])
}

// Each of these plays a scene twice, changing only a secret, and fails if any route then sends an
// outsider something different.
type Sequel =
  | played
  | wasted
  | stayed_away
  | called_off
  | no_fare
  | no_result
  | awaited
  | disputed
  | withdrawn
  | closed

test "another club can't tell what a trip cost above its fare, or what its note says"
    with scenarios {
  set_time_limit(10m)
  sequel = each(Sequel.all)
  two_worlds.run(play, worlds => {
    it = association()
    shown = it.add_match(it.kingston, it.portland)
    if sequel is not :no_fare { it.set_fare(it.portland, it.kingston, 900) }
    (by_bus, by_taxi) =
      (trips.Details { spent: 1_000, note: "Bus" }, trips.Details { spent: 2_500, note: "Taxis" })
    _ = worlds.secretly_either(
      owner: it.pat,
      outsiders: [copy it.kim, anonymous()],
      () => it.pat.post_call(Server.trips.add(Seen.of(shown), it.portland, by_bus)),
      () => it.pat.post_call(Server.trips.add(Seen.of(shown), it.portland, by_taxi)),
    )
    play_out(it, shown, sequel)

    // A right guess at the claim mustn't get a different refusal from a wrong one.
    guess = trips.Claim {
      season_id: it.season,
      match_id: shown.id,
      club_id: it.portland,
      details: by_bus,
    }

    _ = it.kim.post_call(Server.trips.withdraw(Seen.of(guess)))
    _ = it.kim.post_call(
      Server.trips.update(it.season, shown.id, it.portland, Edit.of(by_bus, by_bus))
    )
  })
}

fn play_out(it: Association, shown: Match, sequel: Sequel) {
  match sequel {
    :played | :no_fare => it.record(shown, :played)
    :wasted => it.record(shown, :home_absent)
    :stayed_away => it.record(shown, :away_absent)
    :called_off => it.record(shown, :called_off)
    :no_result => {}
    :awaited => report(it.pat, shown, :home_absent)
    :disputed => {
      report(it.pat, shown, :home_absent)
      dispute(it.kim, shown, "We were there.")
    }
    :withdrawn => {
      claimed = side_of(it.pat, shown, it.portland).claimed else panic("Pat has claimed")
      it.pat.send(Server.trips.withdraw(Seen.of(claimed)))
    }
    :closed => {
      it.record(shown, :played)
      it.close()
    }
  }
}

test "only the treasurer can tell what a member's email address is" with scenarios {
  set_time_limit(5m)
  two_worlds.run(play, worlds => {
    admin = signed_in("admin")
    bo = secretary_of(add_club(admin, "Kingston", "Half Way Tree"), "bo")
    _ = worlds.secretly_either(
      owner: admin,
      outsiders: [bo, anonymous()],
      () => admin.post_call(Server.people.invite("Ann", "ann@example.com", :member, none)),
      () => admin.post_call(Server.people.invite("Ann", "amy@example.com", :member, none)),
    )
  })
}

test "every Set-up screen is refused to a secretary, and to someone who has no club"
    with scenarios, test_tabs {
  play(() => {
    it = association()
    sections = it.treasurer.open_tab("/clubs").texts(css(".sections a"))
    expect sections.has("Seasons")
    for person in [copy it.kim, without_club("mal")] {
      for section in sections {
        tab = person.open_tab("/{section.lower_ascii()}")
        expect tab.texts(css("h1")) == ["You don't have permission to do that."]
      }
    }
  })
}

const only_for_treasurers: List<Text> = [
  "/_calls/closing/*",
  "/_calls/clubs/*",
  "/_calls/fares/mirror",
  "/_calls/fares/set",
  "/_calls/league/*",
  "/_calls/matches/*",
  "/_calls/payments/*",
  "/_calls/people/*",
  "/_calls/results/clear",
  "/_calls/seasons/list_to_edit",
  "/_calls/seasons/start",
  "/_calls/seasons/rename",
  "/_calls/seasons/remove",
  "/_calls/venues/*",
]

// List what a lower role may use after `except`, so that a route that's added later is refused too.
const only_for_admins = """
  /_calls/people/* except /_calls/people/list /_calls/people/invite /_calls/people/withdraw
  /_calls/people/set_disabled /_calls/people/set_club
  """

// Someone who has joined, but has no club, may use nothing but their own account.
const only_for_members = """
  /_calls/* except /_calls/account/* /_calls/reset/* /_calls/session /_calls/sign_out /_calls/live
  /_calls/seasons/list /_calls/overview/of_latest /_calls/loose_ends/of_open_seasons
  """

// Takes a club's secretary through all that they can do. It leaves them a match that they've
// claimed for and disputed, one that they haven't, and one that's waiting for them to agree. It
// returns them and their opponent's secretary.
fn set_up_club(admin: TestClient, name: Str) -> List<TestClient> {
  club_id = add_club(admin, "{name} club", "Lucea")
  ((secretary, secretary_id), (host, host_id)) = (invited(name, :member), invited("host-{name}"))
  _ = admin.send(Server.people.set_club(secretary_id, Edit.of(none, club_id)))
  settle_a_season(admin, secretary, name, club_id)

  shown = away_match(admin, "{name} league", club_id)
  venue_id = admin.send(Server.venues.add("{name} courts"))
  another = matches.Details { ..shown.details, date: date("2027-02-20"), venue_id }
  another_id = admin.send(Server.matches.add(shown.season_id, another))
  moving = Edit.of(another, matches.Details { ..another, date: date("2027-02-13") })
  _ = admin.send(Server.matches.update(shown.season_id, another_id, moving))
  remove_mistakes(admin, name, shown)

  _ = admin.send(Server.people.set_club(host_id, Edit.of(none, shown.details.home_id)))
  agreed = call_off(admin, host, shown, "Agreed")
  secretary.send(Server.results.agree(question_for(secretary, agreed)))
  _ = call_off(admin, host, shown, "Waiting")

  details = trips.Details { spent: 800, note: "{name} bus" }
  secretary.send(claim_call(shown, club_id, 5))
  secretary.send(
    Server.trips.withdraw(Seen.of(side_of(secretary, shown, club_id).claimed else never))
  )
  secretary.send(claim_call(shown, club_id, 5))
  change = Edit.of(trips.Details { spent: 5 }, details)
  _ = secretary.send(Server.trips.update(shown.season_id, shown.id, club_id, change))
  report(secretary, shown, :played)
  dispute(secretary, shown, "It rained.")
  [secretary, host]
}

// Starts a season in which the club has one away match, with a fare.
fn away_match(admin: TestClient, season: Str, club_id: Str) -> Match {
  host_id = add_club(admin, "{season} hosts", "May Pen")
  season_id = admin.send(Server.seasons.start(season))
  _ = admin.send(Server.fares.set(season_id, club_id, host_id, Edit.of(none, 900)))
  details = fixture(host_id, club_id)
  Match { season_id, id: admin.send(Server.matches.add(season_id, details)), details }
}

// Adds a match like this one in another division, which its host reports as called off.
fn call_off(admin: TestClient, host: TestClient, like: Match, division: records.Division) -> Match {
  details = matches.Details { ..like.details, division }
  shown = Match { ..like, id: admin.send(Server.matches.add(like.season_id, details)), details }
  report(host, shown, :called_off)
  shown
}

fn remove_mistakes(admin: TestClient, name: Str, like: Match) {
  season = seasons.Season {
    id: admin.send(Server.seasons.start("{name} mistake")),
    name: "{name} mistake",
  }

  details = matches.Details { ..like.details, division: "Mistake" }
  id = admin.send(Server.matches.add(season.id, details))
  admin.send(Server.matches.remove(Seen.of(Match { season_id: season.id, id, details })))
  admin.send(Server.seasons.remove(Seen.of(season)))

  // This is left for the test to remove.
  _ = admin.send(Server.seasons.start("{name} spare"))
}

fn settle_a_season(admin: TestClient, secretary: TestClient, name: Str, club_id: Str) {
  shown = away_match(admin, "{name} cup", club_id)
  secretary.send(claim_call(shown, club_id, 8))
  report(secretary, shown, :played)
  progress = Server.settlement.of_season(shown.season_id)
  :open(proposal) = admin.send(progress).progress else panic("it's open")
  admin.send(Server.closing.close(Seen.of(proposal)))
  ledger = admin.send(progress).ledger
  admin.send(Server.payments.record(Seen.of(ledger.positions[0]), true, 2, ledger.today))
}

// This is called for each of two clubs, on one server.
fn set_up_users(name: Str) -> Customer {
  (stranger, signed_out, admin) =
    (without_club("new-{name}"), without_club("old-{name}"), signed_in("admin"))
  expect signed_out.post("/_calls/sign_out", "").status() == 204
  ((clerk, _), (leaver, leaver_id)) =
    (invited("clerk-{name}", :treasurer), invited("left-{name}", :treasurer))
  Customer {
    people: set_up_club(admin, name),
    staff: [copy admin, copy clerk],  // They may see every club's data.
    staff_only: only_for_treasurers,
    refused: [
      (signed_out, "/_calls/account/me"),
      (stranger, only_for_members),
      (clerk, only_for_admins),
    ],
    leavers: [(leaver, admin.new_call(Server.people.set_disabled(leaver_id, true)))],
  }
}
