// The treasurer's form for a payment in or a payout.
import test_tabs { BrowserTab, css }
import server/scenarios { wait }
import ./helpers { association, claim_call, closed_season, dispute, report, says }
import ./main { play }

with scenarios

// Opens the form, and saves the amount that it offers unless another is given.
pub fn pay(tab: BrowserTab, button: Str, amount: Str? = none) {
  tab.click(button)
  if amount is some(typed) { tab.type("Amount", typed) }
  tab.click("Save")
}

// ## What's typed

test "a payment in of nothing, of over $1,000,000 or dated tomorrow is refused" with test_tabs {
  play(() => {
    it = association()
    _ = it.played_match()
    office = it.treasurer.open_tab("/seasons/{it.season}/payments")
    office.click("Receive from club: Kingston")
    for (amount, day, refusal) in [
      ("0", "2027-03-01", "Enter an amount above 0."),
      ("1000000.01", "2027-03-01", "A club can pay in up to $1,000,000.00 at a time."),
      ("1000000", "2027-03-02", "Record a payment once it has been made."),
    ] {
      office.type("Amount", amount)
      office.type("Date", day)
      office.click("Save")
      expect says(office, refusal) and it.ledger().in_hand == 0
    }

    office.type("Date", "2027-03-01")
    office.click("Save")
    expect it.ledger().in_hand == 1_000_000
  })
}

test "a slip in a payment's year is refused, with the years that are allowed" with test_tabs {
  play(() => {
    it = association()
    office = it.treasurer.open_tab("/seasons/{it.season}/payments")
    office.click("Record a deposit")
    office.click("Kingston")
    office.type("Amount", "100")
    office.type("Date", each("0027-01-05", "1999-12-31", "2100-01-01"))
    office.click("Save")
    expect says(office, "The year has to be from 2000 to 2099.") and it.ledger().in_hand == 0
    office.type("Date", "2000-01-01")
    office.click("Save")
    expect it.ledger().in_hand == 100
  })
}

// ## The warning before a payout

fn warnings(tab: BrowserTab, button: Str) -> List<Text> {
  tab.reload()
  tab.click(button)
  shown = tab.texts(css("dialog .alert"))
  tab.click("Cancel")
  shown
}

test "the payout form warns of trips that may move the figure, even another club's" with test_tabs {
  play(() => {
    it = association()
    _ = it.played_match()
    it.pay_in(it.kingston, 9_000)
    office = it.treasurer.open_tab("/seasons/{it.season}/payments")
    expect warnings(office, "Pay out to club: Portland").is_empty()

    it.play(it.add_match(it.hanover, it.kingston, on: "2027-01-09"), :played)
    it.play(it.add_match(it.kingston, it.hanover, on: "2027-01-16"), :played, away: 700)
    _ = it.add_match(it.kingston, it.hanover, on: "2027-01-23")
    expect warnings(office, "Pay out to club: Portland") == [
      "What this club has left may still move. 2 trips haven't been claimed. 1 trip has no fare. 1 match has no result.",
    ]
    expect warnings(office, "Receive from club: Portland").is_empty()
    pay(office, "Pay out to club: Portland", "9000")
    expect it.ledger().in_hand == 0
  })
}

test "the payout form warns of other clubs' results until they're decided, and still pays"
    with test_tabs {
  is_decided = each(false, true)
  play(() => {
    it = association()
    it.set_fare(it.portland, it.kingston, 50_000)
    it.set_fare(it.hanover, it.kingston, 30_000)
    it.play(it.add_match(it.kingston, it.hanover, on: "2026-11-07"), :played, away: 30_000)
    shown = it.add_match(it.kingston, it.portland, on: "2026-11-14")
    it.pat.send(claim_call(shown, it.portland, 50_000))
    report(it.kim, shown, :called_off)
    it.pay_in(it.kingston, 15_000)
    office = it.treasurer.open_tab("/seasons/{it.season}/payments")
    expect warnings(office, "Pay out to club: Hanover")
      == ["What this club has left may still move. 1 result is waiting for agreement."]

    dispute(it.pat, shown, "We played.")
    expect warnings(office, "Pay out to club: Hanover")
      == ["What this club has left may still move. 1 result is disputed."]
    if is_decided {
      it.record(shown, :called_off)
      expect warnings(office, "Pay out to club: Hanover").is_empty()
    }

    office.click("Pay out to club: Hanover")
    expect office.value("Amount") == "15000.00"
    office.click("Save")
    expect it.position(it.hanover).drawn == 15_000
  })
}

test "the warning and the list of loose ends each have their own words, in their own order"
    with test_tabs {
  play(() => {
    it = association()
    _ = it.played_match()
    it.pay_in(it.kingston, 9_000)
    games = ["07", "14", "21", "28"].map(
      day => it.add_match(it.kingston, it.hanover, on: "2026-11-{day}")
    )
    it.play(games[0], :played, away: 5_000)
    report(it.kim, games[2], :called_off)
    report(it.kim, games[3], :called_off)
    dispute(it.kim, games[3], "I meant another match.")

    office = it.treasurer.open_tab("/seasons/{it.season}/payments")
    expect office.texts(css(".to-do li")) == [
      "1 result is disputed",
      "1 result is waiting for a club to agree",
      "1 match has no result",
      "1 trip is waiting for a fare",
      "1 trip hasn't been claimed",
    ]
    expect warnings(office, "Pay out to club: Portland") == [
      "What this club has left may still move. 1 trip hasn't been claimed. 1 trip has no fare. 1 match has no result. 1 result is disputed. 1 result is waiting for agreement.",
    ]
    office.click("Pay out to club: Portland")
    expect office.value("Amount") == "13500.00"
  })
}

// ## Stale screens and lost replies

test "a payment isn't recorded again by a treasurer who missed a colleague's entry" with test_tabs {
  play(() => {
    it = closed_season()
    office = it.treasurer.open_tab("/seasons/{it.season}/payments")
    it.pay_in(it.kingston, 5_000)
    wait(5s)
    pay(office, "Receive from club: Kingston", "5000")
    expect it.ledger().in_hand == 5_000
  })
}

test "a deposit isn't recorded again by a treasurer whose form was open during a colleague's"
    with test_tabs {
  play(() => {
    it = association()
    office = it.treasurer.open_tab("/seasons/{it.season}/payments")
    office.click("Record a deposit")
    office.click("Portland")
    office.type("Amount", "5000")
    it.pay_in(it.portland, 5_000)
    wait(5s)
    office.click("Save")
    expect says(office, "That wasn't saved") and it.ledger().in_hand == 5_000
  })
}

test "a payment is saved once, even if its reply is lost" with test_tabs {
  play(() => {
    it = closed_season()
    office = it.treasurer.open_tab("/seasons/{it.season}/payments")
    office.set_network(:lost_reply(1))
    pay(office, "Receive from club: Kingston", "5000")
    wait(45s)
    expect it.ledger().in_hand == 5_000 and not office.is_visible("Save")
  })
}
