import test_tabs { css }
import server/backend
import server/scenarios { becomes_true, wait }
import ./helpers { Person, Team, address_of, association, date, report, says, standing_of }
import ./main { play }
import ./old_rows
import ./schedule

with scenarios

test "one secretary reports a no-show, the other disputes it, and the treasurer decides"
    with test_tabs {
  play(() => {
    it = association()
    address = address_of(it.add_match(it.kingston, it.portland))
    (pat, kim) = (it.pat.open_tab(address), it.kim.open_tab(address))
    pat.click("Kingston didn't turn up")
    expect says(pat, "Kingston pays for any journey that Portland wasted.")
    pat.click("Yes")

    expect becomes_true(15s, () => says(kim, "Reported by pat."))
    expect not kim.is_visible("It was played")
    kim.click("Dispute the result")
    kim.type("What really happened?", "We were there, and it rained.")
    kim.click("Send to the treasurer")

    office = it.treasurer.open_tab("/seasons/{it.season}/matches")
    expect office.texts(css("tbody .badge")) == ["Disputed"]
    office.click("Kingston v Portland")
    expect says(
      office,
      "kim, for Kingston, has asked the treasurer to look at this: “We were there, and it rained.”",
    )
    office.click("It was called off")
    office.click("Yes")
    expect becomes_true(15s, () => says(pat, "Decided by Admin."))
    expect pat.texts(css(".verdict")) == ["It was called off"]
    expect not pat.is_visible("Dispute the result")
  })
}

test "of two secretaries who report at once, the second is told to look again" with test_tabs {
  play(() => {
    it = association()
    shown = it.add_match(it.kingston, it.portland)
    kim = it.kim.open_tab(address_of(shown))
    kim.set_network(:late_request(2s))
    kim.click("It was played")
    report(it.pat, shown, :home_absent)
    expect becomes_true(15s, () => says(kim, "Someone has just changed this match or its result."))
    expect kim.texts(css(".verdict")) == ["Kingston didn't turn up"]
  })
}

test "a secretary can't overrule a result, or touch another club's" {
  play(() => {
    it = association()
    shown = it.add_match(it.kingston, it.portland)
    expect report(it.hal, shown, :played) fails e
      and e.message == "You can only report on your own club's matches."

    report(it.pat, shown, :home_absent)
    seen = standing_of(it.kim, shown)
    expect it.kim.send(Server.results.record(seen, :played)) fails e
      and e.message == "The result is already in. If it's wrong, dispute it."
    expect it.kim.send(Server.results.clear(seen)) fails e and e.kind is :forbidden
    expect it.hal.send(Server.results.dispute(seen, "No")) fails e
      and e.message == "You can only dispute your own club's matches."

    it.treasurer.send(Server.results.record(seen, :home_absent))
    expect it.kim.send(Server.results.dispute(seen, "No")) fails e
      and e.message == "The treasurer has decided this result."
  })
}

test "there's no result until the day of the match has begun in Jamaica" {
  play(() => {
    it = association()
    shown = it.add_match(it.kingston, it.portland, on: "2027-03-02")
    recording = Server.results.record(standing_of(it.kim, shown), :played)
    wait(19h)  // It's the 2nd in UTC, but just after 11 at night in Jamaica.
    expect it.kim.send(recording) fails e and e.message == "That match isn't until Tue 2 Mar 2027."
    wait(1h)
    it.kim.send(recording)
  })
}

test "a match that has a result keeps its clubs, and stays in the past, until that's cleared" {
  play(() => {
    it = association()
    shown = it.add_match(it.kingston, it.portland)
    report(it.kim, shown, :played)
    swapped = matches.Details { ..shown.details, away_id: it.hanover }
    postponed = matches.Details { ..shown.details, date: date("2027-04-03") }
    changed = each(swapped, postponed)
    updating = Server.matches.update(it.season, shown.id, calls.Edit.of(shown.details, changed))
    expect it.treasurer.send(updating) fails e and e.kind is :invalid

    it.treasurer.send(Server.results.clear(standing_of(it.treasurer, shown)))
    expect it.treasurer.send(updating) == changed
  })
}

test "a club that disputes its own result doesn't silence the other" with test_tabs {
  play(() => {
    it = association()
    shown = it.add_match(it.kingston, it.portland)
    report(it.kim, shown, :played)
    helpers.dispute(it.kim, shown, "I meant called off.")
    helpers.dispute(it.pat, shown, "They never came.")

    office = it.treasurer.open_tab(address_of(shown))
    expect office.texts(css(".result .warning")) == [
      "kim, for Kingston, has asked the treasurer to look at this: “I meant called off.”",
      "pat, for Portland, has asked the treasurer to look at this: “They never came.”",
    ]

    for person in [copy it.kim, copy it.pat] {
      expect helpers.dispute(person, shown, "And more.") fails e
        and e.message == "Your club has already disputed this result."
      expect not person.open_tab(address_of(shown)).is_visible("Dispute the result")
    }
  })
}

test "each club in a match is heard once, in any order and whoever its secretary is" (
  outcome: Outcome,
  speakers: List<(Team, Person)>,
) with test_tabs {
  set_time_limit(3m)
  play(() => {
    it = association()
    shown = it.add_match(it.kingston, it.portland)
    report(it.kim, shown, outcome)
    var heard = List<Team>(), reasons = List<Text>()
    for number, (team, person) in speakers {
      speaker = it.acting_for(team, person)
      disputing = Server.results.dispute(standing_of(speaker, shown), "Reason {number}")
      if team is :others or heard.has(team) {
        expect speaker.send(disputing) fails e and e.kind is :forbidden
        continue
      }

      speaker.send(disputing)
      heard.push(team)
      reasons.push(
        "{person.name}, for {team.club}, has asked the treasurer to look at this: “Reason {number}”"
      )
    }

    expect it.treasurer.open_tab(address_of(shown)).texts(css(".result .warning")) == reasons
  })
}

test "a dispute that was saved without its club counts for its author's, if that's in the match" {
  (author, club) = each(("kim", "Kingston"), ("pat", "Portland"), ("hal", ""))
  disputes: List<Dispute> = [Dispute { by_id: author, reason: "No" }]
  saved = Report { outcome: :played, by_id: "", is_final: false, disputes }
  var db = old_rows.league()
  old_rows.put_match(edit db, "old", saved)
  for reader in ["kim", "pat"] {
    result = schedule.one(backend.fake_user(reader), old_rows.now, db, 1, "old").result
    expect result.may_dispute == (reader != author)
    expect result.objections.map(it => it.club else "") == [club]
  }
}
