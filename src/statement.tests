import test_tabs { css }
import server/scenarios
import ./account { joined }
import ./helpers { association, rows, says }
import ./main { play }

with scenarios

test "a secretary's statement shows each match, and the no-show that their club pays for"
    with test_tabs {
  play(() => {
    it = association()
    it.play_season()
    tab = it.kim.open_tab("/")
    tab.click("My club")
    expect tab.texts(css(".lead")) == ["Pays into the pool $34,000.00 as things stand"]
    expect tab.texts(css(".sum > div")) == [
      "Allowed trips $18,000.00",
      "Fair share: 3 matches at $8,000.00 −$24,000.00",
      "Journeys that it made others waste −$28,000.00",
      "Balance −$34,000.00",
    ]
    expect rows(tab) == [
      "Portland Half Way Tree | Sat 9 Jan 2027 Played | At home |  |  | ",
      "Portland Port Antonio | Sat 16 Jan 2027 Played | Counted | $18,000.00 | $19,000.00 | $18,000.00",
      "Hanover Half Way Tree | Sat 30 Jan 2027 No-show | Didn't turn up |  |  | −$28,000.00",
      "Hanover Lucea | Sat 6 Feb 2027 Played | Not claimed |  |  | ",
      "Portland Half Way Tree | Sat 13 Feb 2027 Called off | Called off |  |  | ",
    ]
  })
}

test "a club sees what it spent above the fares, and other clubs don't" with test_tabs {
  play(() => {
    it = association()
    it.play_season()
    own = it.hal.open_tab("/seasons/{it.season}/clubs/{it.hanover}")
    expect own.texts(css(".headlines > div")) == [
      "Draws from the pool $32,000.00 as things stand",
      "Spent above the fares $9,000.00 which the club bears itself",
    ]
    expect own.texts(css(".sum > div"))[2] == "Its wasted journeys $28,000.00"

    other = it.pat.open_tab("/")
    other.click(css("tbody a", text: "Hanover"))
    expect rows(other) == [
      "Portland National Arena | Sat 23 Jan 2027 Played | Counted | $20,000.00 | $20,000.00",
      "Kingston Half Way Tree | Sat 30 Jan 2027 No-show | Wasted journey | $28,000.00 | $28,000.00",
      "Kingston Lucea | Sat 6 Feb 2027 Played | At home |  | ",
    ]
    expect not says(other, "Spent")

    // Portland's trip to the match that was called off isn't spending above a fare.
    other.click("My club")
    expect other.texts(css(".headlines > div"))[1].starts_with("Spent above the fares $1,500.00")
  })
}

test "a club with no matches has an empty statement, which a stranger can't see" with test_tabs {
  play(() => {
    it = association()
    tab = it.kim.open_tab("/seasons/{it.season}/clubs/{it.kingston}")
    expect says(tab, "This club has no matches in this season.")
    expect joined("mal").send(Server.statement.of_club(it.season, it.kingston)) fails e
      and e.kind is :forbidden
  })
}

test "a statement is in order of date, whatever order its matches were added in" with test_tabs {
  play(() => {
    it = association()
    _ = it.add_match(it.kingston, it.portland, on: "2027-03-13")
    _ = it.add_match(it.kingston, it.hanover, on: "2027-03-06")
    tab = it.kim.open_tab("/seasons/{it.season}/clubs/{it.kingston}")
    expect tab.texts(css("tbody a")) == ["Hanover", "Portland"]
  })
}
