// Every claim keeps a history.
import calls { Edit, Seen }
import test_tabs { css }
import server/scenarios { TestClient, wait }
import ./helpers { Association, address_of, association, claim_call, side_of }
import ./main { play }
import ./matches { Match }
import ./people { id_of }
import ./trips { Details }

with scenarios

fn history(person: TestClient, shown: Match) -> List<Text> {
  person.open_tab(address_of(shown)).texts(css(".history li"))
}

fn withdraw(person: TestClient, shown: Match, club_id: Str) {
  claimed = side_of(person, shown, club_id).claimed else panic("the club has claimed")
  person.send(Server.trips.withdraw(Seen.of(claimed)))
}

test "a treasurer who withdraws a club's claim leaves a trace" with test_tabs {
  play(() => {
    it = association()
    shown = it.claimed_match()
    raising = Edit.of(Details { spent: 18_000 }, Details { spent: 25_000 })
    _ = it.pat.send(Server.trips.update(it.season, shown.id, it.portland, raising))

    wait(42h)  // It's the 3rd in UTC, but still the 2nd in Jamaica.
    admin_id = id_of(it.treasurer, "admin")
    _ = it.treasurer.send(Server.people.set_club(admin_id, Edit.of(none, it.portland)))
    withdraw(it.treasurer, shown, it.portland)
    _ = it.treasurer.send(Server.people.set_club(admin_id, Edit.of(some(it.portland), none)))

    entries: List<Text> = [
      "Made at $18,000.00 pat · Mon 1 Mar 2027",
      "Changed from $18,000.00 to $25,000.00 pat · Mon 1 Mar 2027",
      "Withdrawn from $25,000.00 Admin · Tue 2 Mar 2027",
    ]
    expect history(it.pat, shown) == entries and history(it.treasurer, shown) == entries
    expect history(it.kim, shown).is_empty() and history(it.hal, shown).is_empty()
    expect it.treasurer.send(Server.matches.remove(Seen.of(shown))) fails e
      and e.message.starts_with("A club has claimed for this match")

    it.pat.send(claim_call(shown, it.portland, 18_000))
    expect history(it.pat, shown) == entries + ["Made at $18,000.00 pat · Tue 2 Mar 2027"]
  })
}
