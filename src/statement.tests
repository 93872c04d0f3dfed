import test_tabs { css }
import server/backend
import server/scenarios
import ./helpers { Association, association, rows, says }
import ./main { play }
import ./people { without_club }
import ./samples { ClubNumber, Game, saved }

with scenarios

test "a secretary's statement shows each match, and the no-show that their club pays for"
    with test_tabs {
  play(() => {
    it = association()
    it.play_season()
    tab = it.kim.open_tab("/")
    tab.click("My club")
    expect tab.texts(css(".lead")) == ["Pays into the pool $34,000.00 as things stand"]
    expect tab.texts(css(".sum > div")) == [
      "Allowed trips $18,000.00",
      "Fair share: 3 matches at $8,000.00 −$24,000.00",
      "Journeys that it made others waste −$28,000.00",
      "Balance −$34,000.00",
      "Left to pay $34,000.00",
    ]
    expect rows(tab) == [
      "Portland Half Way Tree | Sat 9 Jan 2027 Played | At home |  |  | ",
      "Portland Port Antonio | Sat 16 Jan 2027 Played | Counted | $18,000.00 | $19,000.00 | $18,000.00",
      "Hanover Half Way Tree | Sat 30 Jan 2027 No-show | Didn't turn up |  |  | −$28,000.00",
      "Hanover Lucea | Sat 6 Feb 2027 Played | Not claimed |  |  | ",
      "Portland Half Way Tree | Sat 13 Feb 2027 Called off | Called off |  |  | ",
    ]
  })
}

test "a club sees what it spent above the fares, and other clubs don't" with test_tabs {
  play(() => {
    it = association()
    it.play_season()
    own = it.hal.open_tab("/seasons/{it.season}/clubs/{it.hanover}")
    expect own.texts(css(".headlines > div")) == [
      "Draws from the pool $32,000.00 as things stand",
      "Spent above the fares $9,000.00 which the club bears itself",
    ]
    expect own.texts(css(".sum > div"))[2] == "Its wasted journeys $28,000.00"

    other = it.pat.open_tab("/")
    other.click(css("tbody a", text: "Hanover"))
    expect rows(other) == [
      "Portland National Arena | Sat 23 Jan 2027 Played | Counted | $20,000.00 | $20,000.00",
      "Kingston Half Way Tree | Sat 30 Jan 2027 No-show | Wasted journey | $28,000.00 | $28,000.00",
      "Kingston Lucea | Sat 6 Feb 2027 Played | At home |  | ",
    ]
    expect not says(other, "Spent")

    // Portland's trip to the match that was called off isn't spending above a fare.
    other.click("My club")
    expect other.texts(css(".headlines > div"))[1].starts_with("Spent above the fares $1,500.00")
  })
}

test "a club that turns out to have drawn too much has that left to pay" with test_tabs {
  play(() => {
    it = association()
    _ = it.played_match()
    it.pay_in(it.kingston, 9_000)
    it.pay_out(it.portland, 9_000)
    it.set_fare(it.kingston, it.portland, 24_000)
    it.play(it.add_match(it.portland, it.kingston, on: "2026-12-12"), :played, away: 22_000)

    tab = it.pat.open_tab("/")
    expect tab.texts(css(".lead dd"))[0] == "$10,000.00"
    tab.click("Download")
    expect tab.downloads()[0].text().lines()[1..] == [
      "Kingston,2,22000.00,20000.00,0.00,0.00,0.00,2000.00,9000.00,0.00,0.00,11000.00",
      "Portland,2,18000.00,20000.00,0.00,0.00,2000.00,0.00,0.00,9000.00,11000.00,0.00",
    ]
    tab.click("My club")
    expect tab.texts(css(".lead")) == ["Left to pay $11,000.00 as things stand, after its payments"]
    expect tab.texts(css(".sum > div"))[2..]
      == ["Balance −$2,000.00", "Drawn on Mon 1 Mar 2027 −$9,000.00", "Left to pay $11,000.00"]
    tab.click("Payments")
    expect rows(tab) == [
      "Portland | Pays $2,000.00 | $0.00 | $9,000.00 | $11,000.00 to pay",
      "Kingston | Draws $2,000.00 | $9,000.00 | $0.00 | $11,000.00 to draw",
    ]
    expect tab.texts(css(".movements strong"))
      == ["$9,000.00 to Portland", "$9,000.00 from Kingston"]
  })
}

fn lead_of(it: Association, club_id: Str) -> List<Text> {
  it.kim.open_tab("/seasons/{it.season}/clubs/{club_id}").texts(css(".lead"))
}

test "a statement leads with what's left once its own club has a payment" with test_tabs {
  play(() => {
    it = association()
    _ = it.two_played_matches()
    it.pay_in(it.kingston, 5_000)
    expect lead_of(it, it.kingston)
      == ["Left to pay $12,500.00 as things stand, after its payments"]
    expect lead_of(it, it.portland) == ["Draws from the pool $17,500.00 as things stand"]
    it.pay_in(it.kingston, 12_500)
    expect lead_of(it, it.kingston) == ["Settled $0.00 as things stand, after its payments"]

    it.close()
    it.pay_out(it.portland, 500)
    expect lead_of(it, it.portland)
      == ["Left to draw $17,000.00 for the whole season, after its payments"]
  })
}

test "a statement leads with its balance again once its payments are struck out" with test_tabs {
  play(() => {
    it = association()
    _ = it.two_played_matches()
    it.pay_in(it.kingston, 5_000)
    it.strike_out_latest()
    expect lead_of(it, it.kingston) == ["Pays into the pool $17,500.00 as things stand"]
  })
}

test "a statement lists the payments that stand by date, even with no matches" with test_tabs {
  play(() => {
    it = association()
    it.pay_in(it.hanover, 700, on: "2027-02-20")
    it.pay_in(it.hanover, 50, on: "2027-02-13")
    it.pay_in(it.hanover, 3)
    it.strike_out_latest()
    tab = it.hal.open_tab("/seasons/{it.season}/clubs/{it.hanover}")
    expect tab.texts(css(".lead")) == ["Left to draw $750.00 as things stand, after its payments"]
    expect tab.texts(css(".sum > div")) == [
      "Balance $0.00",
      "Paid in on Sat 13 Feb 2027 $50.00",
      "Paid in on Sat 20 Feb 2027 $700.00",
      "Left to draw $750.00",
    ]
  })
}

test "a club that comes out even isn't said to pay or to draw" with test_tabs {
  play(() => {
    it = association()
    it.play(it.add_match(it.kingston, it.portland), :played)
    tab = it.kim.open_tab("/seasons/{it.season}/clubs/{it.kingston}")
    expect tab.texts(css(".lead")) == ["Comes out even $0.00 as things stand"]
    expect tab.texts(css(".sum > .total")) == ["Balance $0.00", "Settled $0.00"]
  })
}

test "a club with no matches has an empty statement, which a stranger can't see" with test_tabs {
  play(() => {
    it = association()
    tab = it.kim.open_tab("/seasons/{it.season}/clubs/{it.kingston}")
    expect says(tab, "This club has no matches in this season.")
    expect without_club("mal").send(Server.statement.of_club(it.season, it.kingston)) fails e
      and e.kind is :forbidden
  })
}

test "a statement is in order of date, whatever order its matches were added in" with test_tabs {
  play(() => {
    it = association()
    _ = it.add_match(it.kingston, it.portland, on: "2027-03-13")
    _ = it.add_match(it.kingston, it.hanover, on: "2027-03-06")
    tab = it.kim.open_tab("/seasons/{it.season}/clubs/{it.kingston}")
    expect tab.texts(css("tbody a")) == ["Hanover", "Portland"]
  })
}

test "a statement's lines are the model's, and add up to its totals" (
  games: List<Game>,
  reader: ClubNumber,
) {
  (db, user) = (saved(games), backend.fake_user("secretary {reader}"))
  for season in 1..=2 {
    for club in 0..4 {
      Statement { items, line, .. } = of_club(user, Moment.epoch(), db, season, "{club}")
      expect total(items, :counted) == (line?.allowed else 0)
      expect total(items, :wasted) == (line?.refunded else 0)
      expect -total(items, :absent) == (line?.charged else 0)
      expect items.sum(it => it.amount else 0) - (line?.share else 0) == (line?.balance else 0)

      for number, game in games {
        is_listed = game.season == season and (game.home == club or game.away == club)
        expect items.count(it => it.match_id == "{number}") == (if is_listed { 1 } else { 0 })
        shown = items.first_where(it => it.match_id == "{number}") else continue
        expect (shown.amount?.units else 0) == game.part_of(club).net()
        expect shown.fare?.units == game.fare_of(club)
        expect shown.spent?.units == (if reader == club { game.spent_by(club) } else { none })
      }
    }
  }
}

test "a trip that the pool counts stays on the statement when the clock is set back" {
  db = saved([
    Game {
      season: 1,
      home: 0,
      away: 1,
      is_neutral: false,
      is_ahead: true,
      outcome: :played,
      agreement: :reported,
      home_spent: none,
      away_spent: 50,
    },
  ])
  shown = of_club(backend.fake_user("secretary 1"), Moment.epoch(), db, 1, "1")
  expect shown.line?.allowed == 0.50 and total(shown.items, :counted) == 0.50
}

fn total(items: [Item], status: Status) -> Jmd {
  items.filter(it => it.status == status).sum(it => it.amount else 0)
}
