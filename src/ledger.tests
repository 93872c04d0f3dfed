// What the payments screen shows, and which buttons it offers.
import test_tabs { css }
import server/scenarios
import ./helpers { association, closed_season, dispute, report, rows, says }
import ./main { play }
import ./payment_form { pay }

with scenarios

test "the treasurer records money on account, and a secretary sees where every club stands"
    with test_tabs {
  play(() => {
    it = association()
    office = it.treasurer.open_tab("/seasons/{it.season}/payments")
    office.click("Record a deposit")
    expect office.texts(css("[role=menuitem]")) == ["Hanover", "Kingston", "Portland"]
    office.click("Hanover")
    expect office.value("Amount") == ""
    office.type("Amount", "5000")
    office.click("Save")

    _ = it.played_match()
    office.reload()
    pay(office, "Receive from club: Kingston", "2000")
    pay(office, "Receive from club: Portland", "300")
    pay(office, "Pay out to club: Portland", "6000")

    tab = it.hal.open_tab("/seasons/{it.season}/payments")
    expect tab.texts(css(".headlines > div")) == [
      "In the pool now $1,300.00 received, and not yet paid out",
      "Paid in $7,300.00 $7,000.00 left to pay",
      "Paid out $6,000.00 $8,300.00 left to draw",
    ]
    expect rows(tab) == [
      "Kingston | Pays $9,000.00 | $2,000.00 | $0.00 | $7,000.00 to pay",
      "Hanover | Even | $5,000.00 | $0.00 | $5,000.00 to draw",
      "Portland | Draws $9,000.00 | $300.00 | $6,000.00 | $3,300.00 to draw",
    ]
    expect says(tab, "may still change") and not says(tab, "Record") and not says(tab, "Strike out")
  })
}

test "the clubs settle up, a part at a time, and the pool ends empty" with test_tabs {
  play(() => {
    it = closed_season()
    office = it.treasurer.open_tab("/seasons/{it.season}/payments")
    pay(office, "Receive from club: Kingston", "20000")
    pay(office, "Pay out to club: Portland")
    pay(office, "Pay out to club: Hanover")
    expect says(office, "The pool only has $18,000.00 in hand.")
    office.type("Amount", "15000")
    office.type("Reference", "Cheque 104")
    office.click("Save")

    tab = it.hal.open_tab("/seasons/{it.season}/payments")
    expect tab.texts(css(".headlines > div")) == [
      "In the pool now $3,000.00 received, and not yet paid out",
      "Paid in $20,000.00 $14,000.00 left to pay",
      "Paid out $17,000.00 $17,000.00 left to draw",
    ]
    expect rows(tab) == [
      "Kingston | Pays $34,000.00 | $20,000.00 | $0.00 | $14,000.00 to pay",
      "Portland | Draws $2,000.00 | $0.00 | $2,000.00 | Settled",
      "Hanover | Draws $32,000.00 | $0.00 | $15,000.00 | $17,000.00 to draw",
    ]
    expect tab.texts(css(".movements li")) == [
      "$15,000.00 to Hanover Mon 1 Mar 2027 · recorded by Admin · Cheque 104",
      "$2,000.00 to Portland Mon 1 Mar 2027 · recorded by Admin",
      "$20,000.00 from Kingston Mon 1 Mar 2027 · recorded by Admin",
    ]
    expect not says(tab, "Every club has settled up.")
    expect office.texts(css("tbody button")) == ["Receive from club", "Pay out to club"]

    pay(office, "Receive from club: Kingston")
    pay(office, "Pay out to club: Hanover")
    expect says(office, "Every club has settled up.") and it.ledger().in_hand == 0
  })
}

test "a club that comes out even has nothing to settle" with test_tabs {
  play(() => {
    it = association()
    it.play(it.add_match(it.kingston, it.portland), :played)
    it.close()
    tab = it.kim.open_tab("/seasons/{it.season}/payments")
    expect says(tab, "No club pays or draws anything.")
    expect not it.treasurer.open_tab("/seasons/{it.season}/payments").is_visible("Record a deposit")
  })
}

test "any club can pay in until the season closes, and then only settling up is offered"
    with test_tabs {
  play(() => {
    it = association()
    _ = it.played_match()
    it.pay_in(it.kingston, 12_000)
    it.pay_out(it.portland, 9_000)
    office = it.treasurer.open_tab("/seasons/{it.season}/payments")
    expect office.texts(css("tbody td:first-child")) == ["Kingston", "Portland"]
    expect office.texts(css(".recording"))
      == ["Receive from club Pay out to club", "Receive from club"]
    expect office.is_visible("Record a deposit")

    it.close()
    office.reload()
    expect office.texts(css("tbody button")) == ["Pay out to club"]
    expect not office.is_visible("Record a deposit")
    office.click("Pay out to club: Kingston")
    expect office.value("Amount") == "3000.00" and office.count(css("dialog .alert")) == 0
  })
}

test "a payout isn't offered while its club's result is disputed" with test_tabs {
  play(() => {
    it = association()
    shown = it.claimed_match()
    report(it.pat, shown, :played)
    dispute(it.kim, shown, "It rained.")
    expect it.treasurer.open_tab("/seasons/{it.season}/payments").texts(css(".recording")) == [
      "Receive from club",
      "Receive from club No payout until its results are agreed or decided",
    ]
  })
}
