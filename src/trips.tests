import tasks
import test_tabs { BrowserTab, css }
import server/scenarios { becomes_true, kill, start, wait }
import ./helpers { address_of, association, claim_call, says, side_of }
import ./main { play }
import ./people { id_of, secretary_of, without_club }

with scenarios

fn figures(tab: BrowserTab) -> List<Text> { tab.texts(css(".sum > div")) }

test "a secretary claims, corrects and withdraws a trip, which counts at the lower amount"
    with test_tabs {
  play(() => {
    it = association()
    shown = it.add_match(it.kingston, it.portland)
    it.set_fare(it.portland, it.kingston, 18_000)
    tab = it.pat.open_tab(address_of(shown))
    tab.click("Claim for this trip")
    tab.type("What the trip cost", "18000")
    expect says(tab, "That's within the standard fare of $18,000.00.")
    tab.type("What the trip cost", "21,500")
    expect says(
      tab,
      "Only the standard fare of $18,000.00 counts, so your club bears the other $3,500.00.",
    )
    tab.click("Save")
    expect tab.texts(css(".trip .badge")) == ["At home", "Waiting for the result"]
    tab.click("It was played")
    expect figures(tab) == ["Spent $21,500.00", "Standard fare $18,000.00", "Counts at $18,000.00"]

    tab.click("Edit the claim")
    tab.type("What the trip cost", "17250.75")
    tab.click("Save")
    expect figures(tab) == ["Spent $17,250.75", "Standard fare $18,000.00", "Counts at $17,250.75"]

    tab.click("Withdraw the claim")
    tab.click("Withdraw")
    expect tab.texts(css(".trip .badge")) == ["At home", "Not claimed"]
  })
}

test "another club sees what a trip counts at, and the treasurer sees it all" with test_tabs {
  play(() => {
    it = association()
    shown = it.add_match(it.kingston, it.portland)
    it.record(shown, :played)
    it.pat.send(Server.trips.add(Seen.of(shown), it.portland, Details {
      spent: 900,
      note: "Mr Lee",
    }))

    (kim, office) = (it.kim.open_tab(address_of(shown)), it.treasurer.open_tab(address_of(shown)))
    expect kim.texts(css(".trip .badge")) == ["At home", "Waiting for a fare"]

    it.set_fare(it.portland, it.kingston, 700)
    expect becomes_true(15s, () => figures(kim) == ["Standard fare $700.00", "Counts at $700.00"])
    expect not kim.received_text().contains("Mr Lee")
    expect says(office, "“Mr Lee” Claimed by pat.") and not office.is_visible("Edit the claim")
  })
}

test "nobody but a club's own secretary can make, change or withdraw its claim" {
  play(() => {
    it = association()
    shown = it.add_match(it.kingston, it.portland)
    others = [copy it.kim, copy it.hal, copy it.treasurer, without_club("mal")]
    for other in others {
      expect other.send(claim_call(shown, it.portland, 5)) fails e and e.kind is :forbidden
    }

    it.pat.send(claim_call(shown, it.portland, 900))
    saved = side_of(it.pat, shown, it.portland).claimed else panic("Pat has claimed")
    change = Edit.of(saved.details, Details { spent: 1 })
    for other in others {
      expect other.send(Server.trips.update(it.season, shown.id, it.portland, change)) fails e
        and e.kind is :forbidden
      expect other.send(Server.trips.withdraw(Seen.of(saved))) fails e and e.kind is :forbidden
    }
  })
}

test "a club can only claim for a journey that it made" {
  play(() => {
    it = association()
    shown = it.add_match(it.kingston, it.portland)
    expect it.kim.send(claim_call(shown, it.kingston, 5)) fails e
      and e.message == "Your club was at home, so it had no journey."
    expect it.hal.send(claim_call(shown, it.hanover, 5)) fails e
      and e.message == "Your club isn't in this match."
    it.record(shown, :away_absent)
    expect it.pat.send(claim_call(shown, it.portland, 5)) fails e
      and e.message == "Your club didn't turn up for this match."
    it.record(shown, :called_off)
    expect it.pat.send(claim_call(shown, it.portland, 5)) fails e
      and e.message == "This match was called off, so no trip to it counts."

    later = it.add_match(it.kingston, it.portland, on: "2027-03-06", venue: it.arena)
    expect it.kim.send(claim_call(later, it.kingston, 5)) fails e
      and e.message == "That match isn't until Sat 6 Mar 2027."
    wait(120h)
    it.kim.send(claim_call(later, it.kingston, 5))
  })
}

test "of a club's three secretaries who claim at once, just one succeeds" {
  play(() => {
    it = association()
    shown = it.add_match(it.kingston, it.portland)
    people = [copy it.pat, secretary_of(it.portland, "pam"), secretary_of(it.portland, "peg")]
    simulate(only: [], () => {
      replies = tasks.map_index(3, i => people[i].post_call(claim_call(shown, it.portland, 900)))
      expect replies.count(reply => reply.status() < 300) == 1
      expect replies.count(reply => reply.contains("Your club has already claimed")) == 2
    })
  })
}

test "a form that's open doesn't overwrite a claim that a colleague has made meanwhile"
    with test_tabs {
  play(() => {
    it = association()
    shown = it.add_match(it.kingston, it.portland)
    tab = it.pat.open_tab(address_of(shown))
    tab.click("Claim for this trip")
    tab.type("What the trip cost", "500")
    secretary_of(it.portland, "pam").send(claim_call(shown, it.portland, 900))
    wait(15s)
    tab.click("Save")
    expect says(tab, "Your club has already claimed for this match.")
    expect side_of(it.pat, shown, it.portland).claimed?.details.spent == 900
  })
}

test "a claim is saved whatever the network does, and outlasts a crash" with test_tabs {
  play(() => {
    it = association()
    shown = it.add_match(it.kingston, it.portland)
    tab = it.pat.open_tab(address_of(shown))
    tab.click("Claim for this trip")
    tab.type("What the trip cost", "500")
    tab.set_network(each(:lost_request(1), :lost_reply(1), :repeat(5s)))
    tab.click("Save")
    wait(45s)
    expect not tab.is_visible("Save") and not says(tab, "already claimed")
    kill()
    start([])
    expect side_of(it.pat, shown, it.portland).claimed?.details.spent == 500
  })
}

test "a secretary who has been moved loses their old club's claim, which stays" {
  play(() => {
    it = association()
    shown = it.add_match(it.kingston, it.portland)
    it.pat.send(claim_call(shown, it.portland, 900))
    moving = Edit.of(some(it.portland), some(it.hanover))
    _ = it.treasurer.send(Server.people.set_club(id_of(it.treasurer, "pat"), moving))
    expect side_of(it.pat, shown, it.portland).claimed is none
    expect side_of(it.treasurer, shown, it.portland).claimed?.details.spent == 900
  })
}

test "a match isn't claimed for once it has been moved, or moved once it has been claimed for" {
  play(() => {
    it = association()
    seen = it.add_match(it.kingston, it.portland)
    moved = Match { ..seen, details: matches.Details { ..seen.details, venue_id: it.arena } }
    _ = it.treasurer.send(
      Server.matches.update(it.season, seen.id, Edit.of(seen.details, moved.details))
    )
    expect it.pat.send(claim_call(seen, it.portland, 900)) fails e and e.code == "changed_elsewhere"

    it.pat.send(claim_call(moved, it.portland, 900))
    moving_back = Server.matches.update(it.season, seen.id, Edit.of(moved.details, seen.details))
    expect it.treasurer.send(moving_back) fails e and e.message.contains("its venue can't change")
    expect it.treasurer.send(Server.matches.remove(Seen.of(moved))) fails e
      and e.message.starts_with("A club has claimed for this match")
  })
}
