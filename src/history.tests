// Every claim keeps a history.
import calls { Edit, Seen }
import tasks
import test_tabs { css }
import server/backend
import server/saved_state
import server/scenarios { TestClient, wait }
import ./helpers { address_of, association, claim_call, fixture, side_of, withdraw }
import ./main { play }
import ./matches { Match }
import ./people { id_of, secretary_of }
import ./samples
import ./schedule
import ./trips { Details }

with scenarios

fn history(person: TestClient, shown: Match) -> List<Text> {
  person.open_tab(address_of(shown)).texts(css(".history li"))
}

test "a treasurer who withdraws a club's claim leaves a trace" with test_tabs {
  play(() => {
    it = association()
    shown = it.claimed_match()
    raising = Edit.of(Details { spent: 18_000 }, Details { spent: 25_000 })
    _ = it.pat.send(Server.trips.update(it.season, shown.id, it.portland, raising))

    wait(42h)  // It's the 3rd in UTC, but still the 2nd in Jamaica.
    admin_id = id_of(it.treasurer, "admin")
    _ = it.treasurer.send(Server.people.set_club(admin_id, Edit.of(none, it.portland)))
    withdraw(it.treasurer, shown, it.portland)
    _ = it.treasurer.send(Server.people.set_club(admin_id, Edit.of(some(it.portland), none)))

    entries: List<Text> = [
      "Made at $18,000.00 pat · Mon 1 Mar 2027",
      "Changed from $18,000.00 to $25,000.00 pat · Mon 1 Mar 2027",
      "Withdrawn from $25,000.00 Admin · Tue 2 Mar 2027",
    ]
    expect history(it.pat, shown) == entries and history(it.treasurer, shown) == entries
    expect history(it.kim, shown).is_empty() and history(it.hal, shown).is_empty()
    expect it.treasurer.send(Server.matches.remove(Seen.of(shown))) fails e
      and e.message.starts_with("A club has claimed for this match")

    it.pat.send(claim_call(shown, it.portland, 18_000))
    expect history(it.pat, shown) == entries + ["Made at $18,000.00 pat · Tue 2 Mar 2027"]
  })
}

test "a match keeps a club that has a history, and can otherwise be changed or called off"
    with test_tabs {
  play(() => {
    it = association()
    shown = it.claimed_match()
    withdraw(it.pat, shown, it.portland)
    expect it.treasurer.send(Server.matches.remove_unplayed(it.season, [shown.id])) fails e
      and e.message == "Kingston v Portland has a claim that was withdrawn, so nothing was removed."
    without = Edit.of(shown.details, fixture(it.kingston, it.hanover))
    expect it.treasurer.send(Server.matches.update(it.season, shown.id, without)) fails e
      and e.message == "Portland has claimed for this match, so it has to stay in it."

    at_home = Edit.of(shown.details, fixture(it.portland, it.hanover))
    _ = it.treasurer.send(Server.matches.update(it.season, shown.id, at_home))
    it.record(shown, :called_off)
    it.close()
    expect history(it.pat, shown) == [
      "Made at $18,000.00 pat · Mon 1 Mar 2027",
      "Withdrawn from $18,000.00 pat · Mon 1 Mar 2027",
    ]
  })
}

test "a new note is a change, and saving the same claim again isn't" with test_tabs {
  play(() => {
    it = association()
    shown = it.claimed_match()
    (plain, noted) = (Details { spent: 18_000 }, Details { spent: 18_000, note: "Mr Lee" })
    for change in [Edit.of(plain, plain), Edit.of(plain, noted), Edit.of(noted, noted)] {
      _ = it.pat.send(Server.trips.update(it.season, shown.id, it.portland, change))
    }

    expect history(it.pat, shown)[1..] == ["Changed, and still $18,000.00 pat · Mon 1 Mar 2027"]
  })
}

test "a history stays with its club, and each club at a neutral venue has its own" with test_tabs {
  play(() => {
    it = association()
    shown = it.add_match(it.kingston, it.portland, venue: it.arena)
    it.kim.send(claim_call(shown, it.kingston, 500))
    it.pat.send(claim_call(shown, it.portland, 900))
    (kims, pats) = ("Made at $500.00 kim · Mon 1 Mar 2027", "Made at $900.00 pat · Mon 1 Mar 2027")
    expect history(it.kim, shown) == [kims] and history(it.treasurer, shown) == [kims, pats]
    expect history(it.acting_for(:others, :pat), shown).is_empty()
    expect history(it.acting_for(:visitors, :hal), shown) == [pats]
  })
}

test "of two secretaries who change a claim at once, only the one who succeeds is in its history" {
  play(() => {
    it = association()
    shown = it.claimed_match()
    people = [copy it.pat, secretary_of(it.portland, "pam")]
    simulate(only: [], () => {
      replies = tasks.map_index(2, i => {
        change = Edit.of(Details { spent: 18_000 }, Details { spent: if i == 0 { 1 } else { 2 } })
        people[i].post_call(Server.trips.update(it.season, shown.id, it.portland, change))
      })

      expect replies.count(reply => reply.status() == 200) == 1
      entries = side_of(it.pat, shown, it.portland).history
      expect entries.map(one => Text("{one.by} {one.after else 0}"))
        == ["pat 18000.00", if replies[0].status() == 200 { "pat 1.00" } else { "pam 2.00" }]
    })
  })
}

test "a claim that was saved before histories starts its own at its next change" {
  var db = samples.saved([
    samples.Game {
      season: 1,
      home: 0,
      away: 1,
      is_neutral: false,
      is_ahead: false,
      outcome: none,
      agreement: :reported,
      home_spent: none,
      away_spent: 50,
    },
  ])
  var tx = saved_state.fake_tx("secretary 1", Moment.epoch(), 0)
  change = Edit.of(Details { spent: 0.50 }, Details { spent: 7 })
  _ = trips.update(edit db, edit tx, 1, "0", "1", change)
  page = schedule.one(backend.fake_user("secretary 1"), Moment.epoch(), db, 1, "0")
  [only] = page.sides[1].history else panic("it has one entry")
  expect only.before == 0.50 and only.after == 7
}
