import test_tabs { css }
import server/scenarios { becomes_true }
import ./helpers { association, claim_call, rows, says }
import ./main { play }
import ./people { without_club }

with scenarios

// The figures are worked out beside `play_season`.
test "the pool shows the average, who pays in and who draws out" with test_tabs {
  play(() => {
    it = association()
    tab = it.pat.open_tab("/")
    expect says(tab, "The pool starts with the first match that's played.")
    it.play_season()
    tab.reload()
    expect tab.texts(css(".headlines > div")) == [
      "Average cost per match $8,000.00 for every club, at home or away",
      "Allowed travel $64,000.00 to 4 matches played",
      "Wasted journeys $28,000.00 kept out of the average",
    ]
    expect tab.texts(css(".pays .sum > div")) == ["Kingston $34,000.00", "Total $34,000.00"]
    expect tab.texts(css(".draws .sum > div"))
      == ["Hanover $32,000.00", "Portland Your club $2,000.00", "Total $34,000.00"]
    expect says(tab, "the average is $64,000.00 ÷ 8, or $8,000.00.")
    expect rows(tab, "Working") == [
      "Hanover | 2 | $20,000.00 | $16,000.00 | $28,000.00 | Draws $32,000.00",
      "Kingston | 3 | $18,000.00 | $24,000.00 | −$28,000.00 | Pays $34,000.00",
      "Portland | 3 | $26,000.00 | $24,000.00 | $0.00 | Draws $2,000.00",
    ]
  })
}

test "the lists are said to be before payments, while the season has one that stands"
    with test_tabs {
  play(() => {
    it = association()
    _ = it.two_played_matches()
    tab = it.kim.open_tab("/seasons/{it.season}")
    expect not says(tab, "before payments")

    // A deposit counts, even from a club that's in neither list.
    it.pay_in(it.hanover, 100)
    tab.reload()
    expect says(tab, "before payments")
    it.strike_out_latest()
    tab.reload()
    expect not says(tab, "before payments")

    it.pay_in(it.kingston, 5_000)
    tab.reload()
    expect tab.texts(css(".pays .sum > div"))
      == ["Kingston Your club $17,500.00", "Total $17,500.00"]
    expect says(tab, "Who pays in and who draws out is shown before payments.")
    tab.click("See what each club has left")
    expect rows(tab)[0] == "Kingston | Pays $17,500.00 | $5,000.00 | $0.00 | $12,500.00 to pay"
  })
}

test "the chart draws each club's cost per match against the average" with test_tabs {
  play(() => {
    it = association()
    it.play_season()
    tab = it.kim.open_tab("/seasons/{it.season}")
    expect tab.texts(css(".chart li")) == [
      "Hanover Lucea $10,000.00",
      "Portland Port Antonio $8,666.67",
      "Kingston Half Way Tree $6,000.00",
    ]

    for (part, style) in [
      ("li:first-child .own", "width: 80%"),
      ("li:first-child .over", "width: 20%"),
      ("li:last-child .own", "width: 60%"),
      ("li:last-child .under", "width: 20%"),
      ("li:last-child .average", "left: 80%"),
    ] {
      expect (tab.attribute(css(".chart {part}"), "style") else "").starts_with(style)
    }
  })
}

test "the pool can be downloaded as a spreadsheet" with test_tabs {
  play(() => {
    it = association()
    it.play_season()
    tab = it.treasurer.open_tab("/")
    tab.click("Download")
    file = copy tab.downloads()[0]
    expect file.name == "2027 League pool.csv"
    expect file.text().lines()[1..] == [
      "Hanover,2,20000.00,16000.00,28000.00,0.00,0.00,32000.00,0.00,0.00,0.00,32000.00",
      "Kingston,3,18000.00,24000.00,0.00,28000.00,34000.00,0.00,0.00,0.00,34000.00,0.00",
      "Portland,3,26000.00,24000.00,0.00,0.00,0.00,2000.00,0.00,0.00,0.00,2000.00",
    ]
  })
}

test "the download has a row for a club that has only payments, even before any match"
    with test_tabs {
  play(() => {
    it = association()
    it.pay_in(it.hanover, 5_000)
    it.pay_out(it.hanover, 1_500)
    hanover = "Hanover,0,0.00,0.00,0.00,0.00,0.00,0.00,5000.00,1500.00,0.00,3500.00"
    tab = it.kim.open_tab("/")
    expect says(tab, "The pool starts with the first match that's played.")
    tab.click("Download")
    sheet = tab.downloads()[0].text()
    expect sheet.lines()[0].ends_with("Pays in,Draws out,Paid in,Drawn,Left to pay,Left to draw")
    expect sheet.lines()[1..] == [hanover]

    // These two come out even.
    it.play(it.add_match(it.kingston, it.portland), :played)
    later = it.pat.open_tab("/")
    later.click("Download")
    expect later.downloads()[0].text().lines()[1..]
      == [hanover, "Kingston,1{",0.00".repeat(10)}", "Portland,1{",0.00".repeat(10)}"]
  })
}

test "an open pool follows a new claim, and leaves out another season's" with test_tabs {
  play(() => {
    it = association()
    shown = it.add_match(it.kingston, it.portland)
    it.set_fare(it.portland, it.kingston, 1_000)
    it.record(shown, :played)
    tab = it.kim.open_tab("/seasons/{it.season}")
    expect rows(tab, "Working")[0] == "Kingston | 1 | $0.00 | $0.00 | $0.00 | Even"
    it.pat.send(claim_call(shown, it.portland, 900))
    expect becomes_true(15s, () => says(tab, "Pays $450.00"))

    _ = it.treasurer.send(Server.seasons.start("2028 League"))
    tab.visit("/")
    expect says(tab, "The pool starts with the first match that's played.")
  })
}

test "a stranger can't see the pool" {
  play(() => {
    (it, stranger) = (association(), without_club("mal"))
    expect stranger.send(Server.overview.of_latest()) is none
    expect stranger.send(Server.loose_ends.of_open_seasons()).is_empty()
    expect stranger.send(Server.overview.of_season(it.season)) fails e and e.kind is :forbidden
  })
}

test "a sign-out clears the pool from every tab" with test_tabs {
  play(() => {
    it = association()
    it.play_season()
    (tab, other) = (it.kim.open_tab("/"), it.kim.open_tab("/"))
    other.click("Sign out")
    expect tab.is_visible("Sign in") and not says(tab, "$34,000.00")
  })
}
