import test_tabs { css }
import server/saved_state
import server/scenarios { wait }
import ./helpers {
  Association, address_of, association, date, fixture, report, says, side_of, standing_of, withdraw,
}
import ./main { play }
import ./people { without_club }
import ./books { Books }
import ./closing
import ./old_rows { now }
import ./results
import ./roles { Role }
import ./schedule
import ./travel
import ./trips
import ./account

with scenarios

test "the treasurer adds, moves and removes a match" with test_tabs {
  play(() => {
    it = association()
    tab = it.treasurer.open_tab("/")
    tab.click("Matches")
    expect says(tab, "There are no matches in this season yet.")
    tab.click("Add a match")
    tab.type("Date", "2027-03-06")
    tab.type("Home club", "Kingston")
    tab.type("Away club", "Kingston")
    tab.click("Save")
    expect says(tab, "A club can't play itself.")
    tab.type("Away club", "Portland")
    tab.click("Save")
    expect tab.texts(css("tbody td"))
      == ["", "Kingston v Portland", "Sat 6 Mar 2027", "Half Way Tree", "Still to come", ""]

    tab.click("Kingston v Portland")
    tab.click("Edit match")
    tab.type("Where", "National Arena")
    tab.type("Division or round", "Under 21")
    tab.click("Save")
    expect tab.texts(css(".facts span")) == ["Sat 6 Mar 2027", "National Arena", "Under 21"]

    tab.click("Remove match")
    tab.click("Remove")
    expect says(tab, "There are no matches in this season yet.")
  })
}

test "each season lists its own matches, in order of date" with test_tabs {
  play(() => {
    it = association()
    _ = it.add_match(it.hanover, it.kingston, on: "2027-02-20")
    _ = it.add_match(it.kingston, it.portland, on: "2027-02-13")
    next = it.treasurer.send(Server.seasons.start("2028 League"))
    _ = it.treasurer.send(Server.matches.add(next, fixture(it.portland, it.hanover, "2028-01-08")))

    tab = it.kim.open_tab("/")
    tab.click("Matches")
    expect tab.texts(css("tbody a")) == ["Portland v Hanover"]
    expect not tab.is_visible("Add a match")
    tab.click("2028 League")
    tab.click("2027 League")
    expect tab.texts(css("tbody a")) == ["Kingston v Portland", "Hanover v Kingston"]
    expect it.pat.open_tab(tab.address()).texts(css(".mine")) == ["Kingston v Portland"]
  })
}

test "a secretary can't change a fixture, and a stranger can't see one" {
  play(() => {
    it = association()
    shown = it.add_match(it.kingston, it.portland)
    moved = Edit.of(shown.details, Details { ..shown.details, date: date("2027-01-01") })
    expect it.kim.send(Server.matches.update(it.season, shown.id, moved)) fails e
      and e.kind is :forbidden
    expect it.kim.send(Server.matches.remove(Seen.of(shown))) fails e and e.kind is :forbidden
    stranger = without_club("mal")
    expect stranger.send(Server.schedule.list(it.season)) fails e and e.kind is :forbidden
    expect stranger.send(Server.schedule.one(it.season, shown.id)) fails e and e.kind is :forbidden
  })
}

// ## What can be listed

test "a match is refused for its year, then for its clubs, and then as a double" {
  play(() => {
    it = association()
    _ = it.unclaimed_match()
    for (details, refusal) in [
      (fixture(it.kingston, it.kingston, "0027-03-06"), "The year has to be from 2000 to 2099."),
      (fixture(it.kingston, it.kingston, "2026-12-05"), "A club can't play itself."),
      (
        fixture(it.portland, it.kingston, "2026-12-05", it.arena),
        "Portland and Kingston already meet on Sat 5 Dec 2026. If it's another match, give it a different division.",
      ),
    ] {
      expect it.treasurer.send(Server.matches.add(it.season, details)) fails e
        and e.message == refusal
    }
  })
}

test "a slip in a match's year is refused, with the years that are allowed" with test_tabs {
  play(() => {
    it = association()
    tab = it.treasurer.open_tab("/seasons/{it.season}/matches")
    tab.click("Add a match")
    tab.type("Home club", "Kingston")
    tab.type("Away club", "Portland")
    for day in ["0027-03-06", "1999-12-31", "2100-01-01"] {
      tab.type("Date", day)
      tab.click("Save")
      expect says(tab, "The year has to be from 2000 to 2099.")
    }

    shown = it.add_match(it.kingston, it.portland, on: "2000-01-01")
    _ = it.add_match(it.kingston, it.portland, on: "2099-12-31")
    tab.visit(address_of(shown))
    tab.click("Edit match")
    tab.type("Date", "0027-03-06")
    tab.click("Save")
    expect says(tab, "The year has to be from 2000 to 2099.")
    expect it.kim.send(Server.schedule.list(it.season)).matches.map(one => Text("{one.date}"))
      == ["2000-01-01", "2099-12-31"]
  })
}

test "a match can't be listed twice, the other way round or in another season" {
  play(() => {
    it = association()
    _ = it.add_match(it.kingston, it.portland)
    next = it.treasurer.send(Server.seasons.start("Knockout"))
    again = fixture(it.portland, it.kingston)
    for season_id in [it.season, next] {
      expect it.treasurer.send(Server.matches.add(season_id, again)) fails e
        and e.message.starts_with("Portland and Kingston already meet on Sat 27 Feb 2027.")
    }

    _ = it.treasurer.send(Server.matches.add(it.season, Details { ..again, division: "Juniors" }))
  })
}

test "a match isn't added or edited into a double, however its division is typed" {
  is_edit = each(false, true)
  play(() => {
    it = association()
    for number, (division, is_new) in [
      ("Juniors", true),
      ("Juniors", false),
      (" juniors", false),
      ("Under 21", true),
      ("Under  21", false),
      ("Women's", true),
      ("Women‘s", false),
      ("Womenʼs", false),
      ("Women´s", false),
      ("Womens", true),
      ("Round 1 2", true),
      ("Round 12", true),
      ("Round12", false),
    ] {
      details = Details { ..fixture(it.kingston, it.portland), division }
      if is_new {
        list(it, details, is_edit, spare: "Spare {number}")
      } else {
        expect list(it, details, is_edit, spare: "Spare {number}") fails e
          and e.message.starts_with("Kingston and Portland already meet")
      }
    }
  })
}

// Adds the match, or else adds one that differs only in its division, and edits that into it.
fn list(it: Association, details: Details, is_edit: Bool, spare: Division) {
  first = if is_edit { Details { ..details, division: spare } } else { copy details }
  id = it.treasurer.send(Server.matches.add(it.season, first))
  if is_edit {
    _ = it.treasurer.send(Server.matches.update(it.season, id, Edit.of(first, details)))
  }
}

// ## Removing

test "removing a match doesn't wipe out a result that has just come in" with test_tabs {
  play(() => {
    it = association()
    shown = it.add_match(it.kingston, it.portland)
    office = it.treasurer.open_tab(address_of(shown))
    office.click("Remove match")
    report(it.kim, shown, :played)
    wait(each(0s, 20s))
    office.click("Remove")
    expect it.kim.send(Server.schedule.list(it.season)).matches.map(one => one.stage) == [:played]
    expect says(office, "This match has a result. If that's wrong, clear it first.")

    it.treasurer.send(Server.results.clear(standing_of(it.treasurer, shown)))
    office.click("Remove match")
    office.click("Remove")
    expect says(office, "There are no matches in this season yet.")
  })
}

test "a match whose claim was withdrawn has to stay, but can move anywhere with its history" {
  play(() => {
    it = association()
    shown = it.claimed_match()
    withdraw(it.pat, shown, it.portland)
    expect it.treasurer.send(Server.matches.remove(Seen.of(shown))) fails e
      and e.message
        == "A club has claimed for this match, so it has to stay. Record it as called off instead."

    moved = fixture(it.portland, it.kingston, "2099-12-05", it.arena)
    updating = Server.matches.update(it.season, shown.id, Edit.of(shown.details, moved))
    expect it.treasurer.send(updating) == moved
    expect side_of(it.pat, shown, it.portland).history.size == 2
  })
}

test "removing several matches passes over one that has already gone" {
  play(() => {
    it = association()
    kept = it.unclaimed_match()
    first = it.add_match(it.kingston, it.hanover, on: "2026-12-12")
    second = it.add_match(it.portland, it.hanover, on: "2026-12-19")
    it.treasurer.send(Server.matches.remove(Seen.of(first)))
    it.treasurer.send(Server.matches.remove_unplayed(it.season, [first.id, second.id]))
    expect it.kim.send(Server.schedule.list(it.season)).matches.map(one => one.id) == [kept.id]
  })
}

test "a club, a venue or a season that has matches can't be removed" {
  play(() => {
    it = association()
    _ = it.add_match(it.kingston, it.portland, venue: it.arena)
    club = it.pat.send(Server.account.me()).club else panic("Pat has a club")
    venue = copy it.treasurer.send(Server.venues.list())[0]
    season = copy it.treasurer.send(Server.seasons.list())[0]
    for removal in [
      Server.clubs.remove(Seen.of(club)),
      Server.venues.remove(Seen.of(venue)),
      Server.seasons.remove(Seen.of(season)),
    ] {
      expect it.treasurer.send(removal) fails e
        and e.message.ends_with("has matches, so it has to stay.")
    }
  })
}

// ## What an earlier release saved

// Kingston has hosted Portland twice on one day, and once in the year 27.
fn doubled_season() -> State {
  var db = old_rows.league()
  for (division, on) in [("U21", "2026-12-05"), ("U 21", "2026-12-05"), ("Slip", "0027-01-02")] {
    old_rows.put_match(edit db, division, on: on, division: division)
  }

  db
}

// Makes the change, which has to pass the store's rules.
fn change_as(edit db: State, user_id: Str, role: Role, make: fn(edit State, edit Tx)) {
  before = copy db
  var tx = saved_state.fake_tx(user_id, now, role.rank())
  make(edit db, edit tx)
  saved_state.run_rules(before, db, edit tx)
  expect tx.broken_rule is none
}

test "doubles and a wrong year that are saved still count, and stop no claim, result or closing" {
  var db = doubled_season()
  expect schedule.list(backend.fake_user("pat"), now, db, 1).matches.size == 3
  expect books.balance(travel.dues_in(db, 1), "kingston") == -27_000

  lower = Edit.of(trips.Details { spent: 18_000 }, trips.Details { spent: 16_000 })
  change_as(edit db, "pat", :member, (it, tx) => {
    _ = trips.update(edit it, edit tx, 1, "U 21", "portland", lower)
  })

  expect books.balance(travel.dues_in(db, 1), "kingston") == -26_000

  for id in ["U 21", "Slip"] {
    change_as(edit db, "tia", :treasurer, (it, _) => it.reports.remove((1, id)))
    change_as(edit db, "kim", :member, (it, tx) => {
      results.record(edit it, edit tx, Seen.of(results.standing(it, shown(it, 1, id))), :played)
    })
  }

  slip = find(db, 1, "Slip")
  corrected =
    listable_fixture(db, (1, "Slip"), Details { ..Details(slip), date: date("2027-01-02") })
  check_is_correction(slip, corrected, now)
  change_as(edit db, "tia", :treasurer, (it, _) => it.matches.put((1, "Slip"), corrected))

  expect closing.proposal(db, calendar.today(now), 1).refusal is none
  closed = Books { closed_on: calendar.today(now), dues: travel.dues_in(db, 1) }
  change_as(edit db, "tia", :treasurer, (it, _) => it.seasons.put(1, records.Season {
    name: "League",
    books: closed,
  }))

  expect books.balance(closed.dues, "kingston") == -26_000
}

test "a saved double can be edited as it's listed, but a wrong year has to be corrected" {
  db = doubled_season()
  double = Details(find(db, 1, "U 21"))
  expect listable_fixture(db, (1, "U 21"), Details { ..double, venue_id: "arena" }).venue_id
    == "arena"
  expect listable_fixture(db, (1, "U 21"), Details { ..double, division: "U21" }) fails _
  expect listable_fixture(db, (1, each("Slip", "new")), double) fails _
  expect listable_fixture(db, (1, "Slip"), Details {
    ..Details(find(db, 1, "Slip")),
    division: "U12",
  }) fails _
}
