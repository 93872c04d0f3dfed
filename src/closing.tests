import calls { Edit }
import tasks
import test_tabs { css }
import server/scenarios { becomes_true, wait }
import ./helpers {
  Association, address_of, association, claim_call, dispute, fixture, report, rows, says, side_of,
  standing_of,
}
import ./main { play }
import ./results
import ./trips
import ./matches
import ./fares
import ./account
import ./clubs
import ./settlement

with scenarios

test "the treasurer is warned of an unclaimed trip, closes the season, and reopens it"
    with test_tabs {
  play(() => {
    it = association()
    it.play_season()
    kim = it.kim.open_tab("/")
    office = it.treasurer.open_tab("/seasons/{it.season}/payments")
    expect rows(it.pat.open_tab("/seasons/{it.season}/payments")) == [
      "Kingston | Pays $34,000.00 | $0.00 | $0.00 | $34,000.00 to pay",
      "Portland | Draws $2,000.00 | $0.00 | $0.00 | $2,000.00 to draw",
      "Hanover | Draws $32,000.00 | $0.00 | $0.00 | $32,000.00 to draw",
    ]
    expect says(office, "these figures may still change")
    office.click("Close the season")
    expect says(office, "1 trip hasn't been claimed, and will count for nothing.")
    office.click("Close it")
    expect says(office, "The season was closed on Mon 1 Mar 2027.")
    expect not says(office, "may still change")
    expect becomes_true(15s, () => kim.is_visible("Closed") and not says(kim, "Claim for the trip"))

    office.click("Reopen the season")
    office.click("Reopen it")
    expect becomes_true(15s, () => says(kim, "Claim for the trip"))
  })
}

test "a season can't be closed until every match and every claim is decided" {
  play(() => {
    it = association()
    expect it.close() fails e and e.message.ends_with("It has no matches.")
    shown = it.add_match(it.kingston, it.portland, on: "2027-03-02")
    expect it.close() fails e and e.message.ends_with("still to come.")
    wait(24h)
    it.pat.send(claim_call(shown, it.portland, 900))
    expect it.close() fails e and e.message.ends_with("with no result.")
    report(it.pat, shown, :home_absent)
    dispute(it.kim, shown, "We were there.")
    expect it.close() fails e and e.message.ends_with("disputed.")
    it.record(shown, :played)
    expect it.close() fails e and e.message.ends_with("waiting for a fare.")
    it.set_fare(it.portland, it.kingston, 900)
    expect it.kim.send(Server.closing.close(it.proposal())) fails e and e.kind is :forbidden
    it.close()
    expect it.kim.send(it.reopening()) fails e and e.kind is :forbidden
  })
}

test "a claim that races the closing is either refused or counted, and never lost" {
  play(() => {
    it = association()
    shown = it.add_match(it.kingston, it.portland)
    it.set_fare(it.portland, it.kingston, 900)
    it.record(shown, :played)
    (closing, claiming) = (Server.closing.close(it.proposal()), claim_call(shown, it.portland, 900))
    simulate(only: [], () => {
      replies = tasks.map_index(2, i => {
        if i == 0 { it.treasurer.post_call(closing) } else { it.pat.post_call(claiming) }
      })

      expect replies.count(reply => reply.status() < 300) == 1
      expect replies[0].contains("The figures have just changed")
        or replies[1].contains("is closed")
    })
  })
}

test "a Close that arrives late doesn't shut a season that has since been reopened" with test_tabs {
  play(() => {
    it = association()
    it.play_season()
    (slow, quick) = (it.treasurer.open_tab("/"), it.treasurer.open_tab("/"))
    slow.click("Payments")
    quick.click("Payments")
    slow.click("Close the season")
    slow.set_network(:late_request(10s))
    slow.click("Close it")
    for button in ["Close the season", "Close it", "Reopen the season", "Reopen it"] {
      quick.click(button)
    }

    wait(40s)
    expect not it.kim.send(Server.seasons.list())[0].is_closed
  })
}

// The button that the treasurer's screen now has, which is either Close or Reopen.
fn next_switch(it: Association) -> calls.ExportCall<()> {
  match it.treasurer.send(Server.settlement.of_season(it.season)).progress {
    :open(proposal) => Server.closing.close(Seen.of(proposal))
    :closed(_) => it.reopening()
  }
}

test "a Close or a Reopen works just when there has been neither since it was offered" {
  (earlier, since) = (each(0..=2), each(0..=4))
  play(() => {
    it = association()
    it.play(it.add_match(it.kingston, it.portland), :played)
    for _ in 0..earlier { it.treasurer.send(next_switch(it)) }
    offered = next_switch(it)
    for _ in 0..since { it.treasurer.send(next_switch(it)) }
    expect (it.treasurer.send(offered) fails _) == (since > 0)

    switches = earlier + max(since, 1)
    expect it.kim.send(Server.seasons.list())[0].is_closed == (switches % 2 == 1)
  })
}

test "nothing in a closed season can be changed, and the page doesn't offer to" with test_tabs {
  play(() => {
    it = association()
    shown = it.add_match(it.kingston, it.portland, venue: it.arena)
    it.set_fare(it.portland, it.arena, 900)
    it.pat.send(claim_call(shown, it.portland, 800))
    report(it.pat, shown, :played)
    claimed = side_of(it.pat, shown, it.portland).claimed else panic("Pat has claimed")
    (standing, office) = (standing_of(it.pat, shown), copy it.treasurer)
    it.close()

    more = Edit.of(claimed.details, trips.Details { spent: 900 })
    for reply in [
      it.kim.post_call(claim_call(shown, it.kingston, 5)),
      it.pat.post_call(Server.trips.update(it.season, shown.id, it.portland, more)),
      it.pat.post_call(Server.trips.withdraw(Seen.of(claimed))),
      it.kim.post_call(Server.results.dispute(standing, "No")),
      office.post_call(Server.results.record(standing, :called_off)),
      office.post_call(Server.results.clear(standing)),
      office.post_call(Server.matches.add(it.season, fixture(it.hanover, it.portland))),
      office.post_call(
        Server.matches.update(it.season, shown.id, Edit.of(shown.details, shown.details))
      ),
      office.post_call(Server.matches.remove(Seen.of(shown))),
      office.post_call(Server.fares.set(it.season, it.portland, it.arena, Edit.of(900, 5))),
      office.post_call(Server.fares.mirror(it.season)),
    ] {
      expect reply.contains("That season is closed, so nothing in it can change.")
    }

    for person in [copy it.kim, copy it.pat, office] {
      expect person.open_tab(address_of(shown)).count(css("main button")) == 0
    }

    tab = it.treasurer.open_tab("/seasons/{it.season}/fares")
    expect tab.count(css("tbody input")) == 0
    tab.visit("/seasons/{it.season}/matches")
    expect not tab.is_visible("Add a match")
  })
}

test "a club that has a fare in a closed season, but no match, can still be removed" {
  play(() => {
    it = association()
    it.play(it.add_match(it.kingston, it.portland), :played)
    it.set_fare(it.hanover, it.kingston, 900)
    it.close()
    club = it.hal.send(Server.account.me()).club else panic("Hal has a club")
    it.treasurer.send(Server.clubs.remove(Seen.of(club)))
    next = it.treasurer.send(Server.seasons.start("2028 League"))
    expect it.kim.send(Server.fares.list(next)).journeys.all(journey => journey.fare is none)
  })
}
