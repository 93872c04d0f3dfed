import calls { Seen }
import test_tabs { css }
import server/scenarios
import ./helpers { Association, association, cells_not_found, rows, says }
import ./main { play }
import ./venues
import ./clubs
import ./account

with scenarios

test "the treasurer sets the fares that the matches need, and a secretary reads them"
    with test_tabs {
  play(() => {
    it = association()
    _ = it.add_match(it.kingston, it.portland)
    _ = it.add_match(it.kingston, it.portland, on: "2027-03-06")
    _ = it.add_match(it.hanover, it.kingston, venue: it.arena)
    office = it.treasurer.open_tab("/seasons/{it.season}/fares")
    expect says(office, "3 journeys need a fare.")
    office.type("Fare from Portland to Kingston", "-5")
    office.click("Save Portland to Kingston")
    expect says(office, "Enter an amount from 0 to 1,000,000.")
    office.type("Fare from Portland to Kingston", "18500.50")
    office.click("Save Portland to Kingston")
    expect says(office, "2 journeys need a fare.")

    tab = it.kim.open_tab("/seasons/{it.season}/fares")
    expect rows(tab) == [
      "Hanover Lucea | National Arena Neutral venue | 1 | — | Not set",
      "Kingston Half Way Tree | National Arena Neutral venue | 1 | — | Not set",
      "Portland Port Antonio | Kingston Half Way Tree | 2 | — | $18,500.50",
    ]
    tab.click("Missing")
    expect tab.count(css("tbody tr")) == 2
    tab.click("All")
    expect tab.count(css("tbody tr")) == 9
  })
}

test "filling in the opposite direction leaves the fares that are set" with test_tabs {
  play(() => {
    it = association()
    it.set_fare(it.kingston, it.portland, 100)
    it.set_fare(it.portland, it.kingston, 200)
    it.set_fare(it.hanover, it.kingston, 300)
    tab = it.treasurer.open_tab("/seasons/{it.season}/fares?show=possible")
    tab.click("Fill blanks from the opposite direction")
    expect tab.value("Fare from Kingston to Hanover") == "300.00"
    expect tab.value("Fare from Kingston to Portland") == "100.00"
    expect tab.value("Fare from Portland to Kingston") == "200.00"
    expect not tab.is_visible("Fill blanks from the opposite direction")
  })
}

test "a new season starts with the last one's fares, and changes them for itself alone" {
  play(() => {
    it = association()
    it.set_fare(it.kingston, it.portland, 100)
    next = it.treasurer.send(Server.seasons.start("2028 League"))
    _ = it.treasurer.send(Server.fares.set(next, it.kingston, it.portland, Edit.of(100, 150)))
    for (season_id, fare) in [(it.season, "100.00"), (next, "150.00")] {
      journeys = it.kim.send(Server.fares.list(season_id)).journeys
      expect journeys.filter_map(journey => journey.fare).map(set => "{set}") == [fare]
    }
  })
}

test "a fare isn't set by a secretary, or from a screen that's out of date" {
  play(() => {
    it = association()
    setting = Server.fares.set(it.season, it.portland, it.kingston, Edit.of(none, 90_000))
    expect it.pat.send(setting) fails e and e.kind is :forbidden
    expect it.pat.send(Server.fares.mirror(it.season)) fails e and e.kind is :forbidden
    it.set_fare(it.portland, it.kingston, 100)
    expect it.treasurer.send(setting) fails e and e.code == "changed_elsewhere"
  })
}

test "a fare that's cleared is missing, which isn't the same as free" with test_tabs {
  play(() => {
    it = association()
    _ = it.add_match(it.kingston, it.portland)
    it.set_fare(it.portland, it.kingston, 0)
    tab = it.treasurer.open_tab("/seasons/{it.season}/fares")
    expect not says(tab, "needs a fare")
    tab.type("Fare from Portland to Kingston", "")
    tab.click("Save Portland to Kingston")
    expect says(tab, "1 journey needs a fare.")
  })
}

// Each is written as "Kingston to Portland: 100.00".
fn fares_in(it: Association, season_id: Int) -> List<Text> {
  journeys = it.treasurer.send(Server.fares.list(season_id)).journeys
  journeys.filter_map(
    journey => journey.fare.map(fare => Text("{journey.from} to {journey.to}: {fare}"))
  )
}

test "a new season takes the latest one's fares, and filling blanks looks at no other season" {
  play(() => {
    it = association()
    it.set_fare(it.kingston, it.portland, 100)
    second = it.treasurer.send(Server.seasons.start("2028 League"))
    _ = it.treasurer.send(Server.fares.set(second, it.kingston, it.portland, Edit.of(100, 150)))
    third = it.treasurer.send(Server.seasons.start("2029 League"))
    it.treasurer.send(Server.fares.mirror(third))
    expect fares_in(it, third) == ["Kingston to Portland: 150.00", "Portland to Kingston: 150.00"]
    expect fares_in(it, it.season) == ["Kingston to Portland: 100.00"]
  })
}

test "removing a club, a venue or a season leaves the other fares alone" {
  play(() => {
    it = association()
    it.set_fare(it.kingston, it.portland, 100)
    it.set_fare(it.kingston, it.arena, 200)
    it.set_fare(it.hanover, it.portland, 300)
    _ = it.treasurer.send(Server.seasons.start("Mistake"))
    it.treasurer.send(Server.seasons.remove(Seen.of(it.treasurer.send(Server.seasons.list())[0])))
    it.treasurer.send(Server.venues.remove(Seen.of(it.treasurer.send(Server.venues.list())[0])))
    it.treasurer.send(
      Server.clubs.remove(Seen.of(it.hal.send(Server.account.me()).club else never))
    )
    expect fares_in(it, it.season) == ["Kingston to Portland: 100.00"]
  })
}

test "whatever the list writes about a journey, a search for that finds it" with test_tabs {
  play(() => {
    it = association()
    it.play_season()
    for secretary in [copy it.kim, copy it.pat] {
      tab = secretary.open_tab("/seasons/{it.season}/fares")
      expect rows(tab).size == 6
      expect cells_not_found(tab) == []
    }
  })
}
