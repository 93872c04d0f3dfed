import test_tabs { css }
import server/scenarios
import ./helpers { association, claim_call, date, rows, says }
import ./main { play }
import ./schedule

test "every club meets every other once, at most once a round, and is at home half the time" {
  count = each(2..=max_clubs)
  drawn = rounds(count, has_return_matches: false)
  all = drawn.flat_map(round => round)
  for club in 0..count {
    expect drawn.all(round => round.count(((home, away)) => home == club or away == club) <= 1)
    expect (2 * all.count(it => it.0 == club) - (count - 1)).abs() <= 1
    for other in 0..club {
      expect all.count(it => it == (club, other) or it == (other, club)) == 1
    }
  }

  expect all.size == count * (count - 1) / 2
}

test "the treasurer draws up a league, and then removes some of it" with scenarios, test_tabs {
  play(() => {
    it = association()
    tab = it.treasurer.open_tab("/seasons/{it.season}/matches")
    tab.click("Draw up a league")
    tab.click("Portland")
    tab.type("First round", "2027-03-06")
    tab.type("Days between rounds", "14")
    tab.click("Add the matches")
    expect says(tab, "2 matches have been added.")
    expect rows(tab) == [
      " | Hanover v Kingston | Sat 6 Mar 2027 | Lucea | Still to come | ",
      " | Kingston v Hanover | Sat 20 Mar 2027 | Half Way Tree | Still to come | ",
    ]

    tab.click(css("tbody tr:first-child input"))
    tab.click("Remove 1 match")
    tab.click("Remove")
    expect tab.texts(css("tbody a")) == ["Kingston v Hanover"]
  })
}

test "a league that clashes with a listed match adds nothing" with scenarios {
  play(() => {
    it = association()
    _ = it.add_match(it.kingston, it.portland, on: "2027-03-13")
    plan = Plan {
      club_ids: [it.kingston, it.portland],
      first_date: date("2027-03-06"),
      days_apart: 7,
      has_return_matches: true,
    }

    expect it.treasurer.send(Server.league.draw(it.season, plan)) fails e
      and e.message.contains("already meet")
    alone = Plan { ..plan, club_ids: [it.kingston, it.kingston] }
    expect it.treasurer.send(Server.league.draw(it.season, alone)) fails e
      and e.message == "Choose from 2 to 30 clubs."
    crowded = Plan { ..plan, club_ids: List.filled_by(31, number => Text("{number}")) }
    expect it.treasurer.send(Server.league.draw(it.season, crowded)) fails e
      and e.message == "Choose from 2 to 30 clubs."
    expect it.kim.send(Server.league.draw(it.season, plan)) fails e and e.kind is :forbidden
    expect it.kim.send(Server.schedule.list(it.season)).matches.size == 1
  })
}

test "a league isn't drawn up again under another spacing of its division" with scenarios {
  play(() => {
    it = association()
    it.set_fare(it.portland, it.kingston, 50_000)
    plan = Plan {
      club_ids: [it.kingston, it.portland],
      first_date: date("2026-12-05"),
      days_apart: 7,
      has_return_matches: true,
      division: "U21",
    }

    expect it.treasurer.send(Server.league.draw(it.season, plan)) == 2
    again = Plan { ..plan, division: each("U 21", "u 21") }
    expect it.treasurer.send(Server.league.draw(it.season, again)) fails e
      and e.message.contains("already meet on Sat 5 Dec 2026")
    listed = it.pat.send(Server.schedule.list(it.season)).matches
    expect listed.size == 2

    trip = listed.first_where(one => one.away == "Portland") else panic("it's home and away")
    it.play(it.pat.send(Server.schedule.one(it.season, trip.id)).shown, :played, away: 18_000)
    expect it.position(it.kingston).balance == -9_000
    expect it.treasurer.send(Server.league.draw(it.season, Plan { ..plan, division: "U12" })) == 2
  })
}

test "a league adds nothing if any round is outside 2000 to 2099" with scenarios, test_tabs {
  play(() => {
    it = association()
    tab = it.treasurer.open_tab("/seasons/{it.season}/matches")
    tab.click("Draw up a league")
    tab.click("Kingston")
    tab.type("First round", each("2099-12-26", "0027-03-06", "1999-12-31", "9999-12-31"))
    tab.click("Add the matches")
    expect says(tab, "Every round has to be in a year from 2000 to 2099.")
    expect it.kim.send(Server.schedule.list(it.season)).matches.is_empty()

    tab.type("First round", "2099-12-24")
    tab.click("Add the matches")
    expect says(tab, "2 matches have been added.")
  })
}

test "several matches aren't removed if one has a result or a claim" with scenarios {
  play(() => {
    it = association()
    (blank, used) = (it.add_match(it.kingston, it.hanover), it.add_match(it.kingston, it.portland))
    if each(true, false) {
      it.record(used, :played)
    } else {
      it.pat.send(claim_call(used, it.portland, 5))
    }

    removing = Server.matches.remove_unplayed(it.season, [blank.id, used.id])
    expect it.treasurer.send(removing) fails e
      and e.message.starts_with("Kingston v Portland has a result or a claim")
    expect it.kim.send(Server.schedule.list(it.season)).matches.size == 2
  })
}
