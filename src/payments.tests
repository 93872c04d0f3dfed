// What the server lets the treasurer record and strike out. ledger.tests has the payments screen,
// and payment_form.tests has its form.
import tasks
import test_tabs { css }
import server/scenarios { wait }
import ./helpers {
  Association, association, closed_season, dispute, fixture, report, rows, says, standing_of,
  withdraw,
}
import ./main { play }
import ./matches { Match }
import ./payment_form { pay }
import ./people { invited, without_club }
import ./settlement { Movement }
import ./results
import ./trips
import ./clubs
import ./account

with scenarios

// Kingston owes 9,000, and has paid it.
fn paid_up(it: Association) -> Match {
  shown = it.played_match()
  it.close()
  it.pay_in(it.kingston, 9_000)
  shown
}

// What each club that's listed has left to draw.
fn lefts(it: Association) -> List<Text> {
  it.ledger().positions.map(one => Text("{one.club} {one.left}"))
}

fn strike(it: Association, movement: Movement) {
  it.treasurer.send(Server.payments.strike_out(it.season, movement.id))
}

// ## Who may record what

test "a secretary can't record or strike out a payment, even their own club's" {
  play(() => {
    it = association()
    _ = it.played_match()
    expect it.kim.send(it.paying_in(it.kingston, 5)) fails e and e.kind is :forbidden
    it.pay_in(it.kingston, 5)
    expect it.pat.send(it.paying_out(it.portland, 5)) fails e and e.kind is :forbidden
    expect it.kim.send(Server.payments.strike_out(it.season, it.movements()[0].id)) fails e
      and e.kind is :forbidden
  })
}

test "a payment is refused if it's too much, in the future, or not the treasurer's to record" {
  play(() => {
    it = closed_season()
    expect it.pay_in(it.kingston, 34_000.01) fails e
      and e.message == "Only $34,000.00 is left to settle."
    expect it.pay_in(it.kingston, 5, on: "2027-03-02") fails e
      and e.message == "Record a payment once it has been made."
    paying = it.paying_in(it.kingston, 5)
    expect it.kim.send(paying) fails e and e.kind is :forbidden
    expect without_club("mal").send(Server.settlement.of_season(it.season)) fails e
      and e.kind is :forbidden
  })
}

test "a payment keeps the day that it was made, and the ledger goes by that" {
  play(() => {
    it = closed_season()
    wait(72h)
    it.pay_in(it.kingston, 700, on: "2027-03-03")
    it.pay_in(it.kingston, 0.05, on: "2027-03-02")
    expect it.movements().map(paid => Text("{paid.date} {paid.amount}"))
      == ["2027-03-03 700.00", "2027-03-02 0.05"]
  })
}

test "a club that paid in too much on account draws it back once the season has closed" {
  play(() => {
    it = association()
    _ = it.played_match()
    before = it.pool_for(it.kim)
    expect it.pay_out(it.portland, 1) fails e and e.message == "The pool only has $0.00 in hand."
    it.pay_in(it.kingston, 12_000)
    expect lefts(it) == ["Kingston 3000.00", "Portland 9000.00"]
    expect it.pay_out(it.portland, 9_000.01) fails e
      and e.message == "Only $9,000.00 is left to settle."
    it.pay_out(it.portland, 9_000)
    after = it.pool_for(it.kim)
    expect it.ledger().in_hand == 3_000 and after.average == 9_000 and after.lines == before.lines

    it.close()
    expect it.pay_in(it.kingston, 0.01) fails e
      and e.message == "That club has nothing left to pay."
    expect it.pay_out(it.kingston, 3_000.01) fails e
      and e.message == "Only $3,000.00 is left to settle."
    it.pay_out(it.kingston, 3_000)
    expect lefts(it) == ["Kingston 0.00", "Portland 0.00"] and it.ledger().in_hand == 0
  })
}

test "a payout waits until its club's result is agreed or decided" {
  is_no_show = each(true, false)
  play(() => {
    it = association()
    shown = it.claimed_match()
    report(it.pat, shown, :home_absent)
    it.pay_in(it.kingston, 18_000)
    expect it.pay_out(it.portland, 1) fails e and e.message.ends_with("disputed or not yet agreed.")
    dispute(it.kim, shown, "We were there.")
    expect it.pay_out(it.portland, 1) fails e and e.message.ends_with("disputed or not yet agreed.")

    // It doesn't hold up a club that wasn't in the match.
    it.pay_in(it.hanover, 5)
    it.pay_out(it.hanover, 5)

    if is_no_show {
      it.record(shown, :home_absent)
      it.pay_out(it.portland, 18_000)
    } else {
      it.record(shown, :called_off)
      expect it.pay_out(it.portland, 0.01) fails e
        and e.message == "That club has nothing left to draw."
      it.pay_out(it.kingston, 18_000)
    }

    expect it.ledger().in_hand == 0
  })
}

test "a club with no matches puts down a deposit, and each season's money is its own" {
  play(() => {
    it = association()
    _ = it.played_match()
    it.pay_in(it.hanover, 5_000)
    expect lefts(it) == ["Kingston -9000.00", "Hanover 5000.00", "Portland 9000.00"]
    expect it.pool_for(it.kim).average == 9_000
    hanover = it.hal.send(Server.account.me()).club else panic("Hal has a club")
    removing_club = Server.clubs.remove(Seen.of(hanover))
    expect it.treasurer.send(removing_club) fails e and e.message.contains("has payments")
    it.close()
    it.pay_out(it.hanover, 5_000)

    next = Association { ..it, season: it.treasurer.send(Server.seasons.start("2028 League")) }
    expect it.treasurer.send(removing_club) fails e and e.message.contains("has payments")
    next.pay_in(it.kingston, 1_000)
    expect next.ledger().in_hand == 1_000 and lefts(next) == ["Kingston 1000.00"]
    expect it.ledger().in_hand == 0
    expect it.pay_out(it.portland, 1) fails e and e.message == "The pool only has $0.00 in hand."

    removing = Server.seasons.remove(Seen.of(it.treasurer.send(Server.seasons.list())[0]))
    expect it.treasurer.send(removing) fails e and e.message.contains("has payments")
    strike(next, next.movements()[0])
    expect it.treasurer.send(removing) fails e and e.message.contains("has payments")
    expect lefts(next).is_empty()
  })
}

// ## Striking out and reopening

test "a payment is struck out in an open season, unless the pool would be overdrawn"
    with test_tabs {
  play(() => {
    it = association()
    _ = it.played_match()
    it.pay_in(it.kingston, 9_000)
    it.pay_out(it.portland, 6_000)
    [payout, payment] = it.movements() else panic("there are two")
    expect strike(it, payment) fails e and e.message.starts_with("The pool has already paid")
    strike(it, payout)
    strike(it, payment)
    expect it.kim.open_tab("/seasons/{it.season}/payments").texts(css(".movements del"))
      == ["$6,000.00 to Portland", "$9,000.00 from Kingston"]
    expect it.ledger().in_hand == 0 and lefts(it) == ["Kingston -9000.00", "Portland 9000.00"]
  })
}

test "a payment is struck out unless it has been spent" with test_tabs {
  play(() => {
    it = closed_season()
    it.pay_in(it.kingston, 5_000)
    it.pay_out(it.portland, 2_000)

    office = it.treasurer.open_tab("/seasons/{it.season}/payments")
    office.click("Strike out $5,000.00 from Kingston")
    office.click("Strike it out")
    expect says(office, "The pool has already paid that money out.")
    for payment in ["$2,000.00 to Portland", "$5,000.00 from Kingston"] {
      office.click("Strike out {payment}")
      office.click("Strike it out")
    }

    expect says(office, "No money has changed hands yet.")
      and office.is_visible("Reopen the season")
  })
}

test "a payment that's struck out counts for nothing, and stays through a reopening and a closing"
    with test_tabs {
  play(() => {
    it = association()
    _ = paid_up(it)
    wait(42h)  // It's the 3rd in UTC, but still the 2nd in Jamaica.
    office = invited("tia", :treasurer).0.open_tab("/seasons/{it.season}/payments")
    office.click("Strike out $9,000.00 from Kingston")
    office.click("Strike it out")
    expect not office.is_visible("Strike out $9,000.00 from Kingston")
    expect it.ledger().in_hand == 0
    expect rows(office)[0]
      == "Kingston | Pays $9,000.00 | $0.00 | $0.00 | $9,000.00 to pay | Receive from club"

    kim = it.kim.open_tab("/seasons/{it.season}/payments")
    stages: List<List<Text>> = [
      [],
      ["Reopen the season", "Reopen it"],
      ["Close the season", "Close it"],
    ]
    for buttons in stages {
      for button in buttons { office.click(button) }
      kim.reload()
      for tab in [copy office, copy kim] {
        expect tab.texts(css(".movements del")) == ["$9,000.00 from Kingston"]
        expect tab.texts(css(".movements small"))
          == ["Mon 1 Mar 2027 · recorded by Admin", "Struck out by tia on Tue 2 Mar 2027"]
      }
    }

    pay(office, "Receive from club: Kingston")
    expect it.movements().map(one => one.strike is none) == [true, false]
    expect it.ledger().in_hand == 9_000 and office.is_visible("Reopen the season")
  })
}

test "a payment that's struck out outlasts its club's balance, and its club" {
  play(() => {
    it = association()
    shown = paid_up(it)
    it.treasurer.send(it.reopening())
    it.treasurer.send(Server.results.clear(standing_of(it.treasurer, shown)))
    withdraw(it.pat, shown, it.portland)
    moved = calls.Edit.of(shown.details, fixture(it.hanover, it.portland))
    _ = it.treasurer.send(Server.matches.update(it.season, shown.id, moved))
    kingston = it.kim.send(Server.account.me()).club else panic("Kim has a club")
    removing = Server.clubs.remove(Seen.of(kingston))
    expect it.treasurer.send(removing) fails e
      and e.message == "That club has payments, so it has to stay."
    it.treasurer.send(Server.payments.strike_out(it.season, it.movements()[0].id))
    struck = it.movements()
    it.treasurer.send(removing)

    // The claim's history keeps the match, which keeps the season.
    season = copy it.treasurer.send(Server.seasons.list())[0]
    expect it.treasurer.send(Server.seasons.remove(Seen.of(season))) fails e and e.kind is :invalid
    expect it.pat.send(Server.settlement.of_season(it.season)).movements == struck
    next = it.treasurer.send(Server.seasons.start("2028 League"))
    expect it.pat.send(Server.settlement.of_season(next)).movements.is_empty()
  })
}

test "payments stand through a reopening, and count against the new balances" with test_tabs {
  play(() => {
    it = association()
    shown = paid_up(it)
    it.pay_out(it.portland, 9_000)
    paid = it.movements()
    office = it.treasurer.open_tab("/seasons/{it.season}/payments")
    office.click("Reopen the season")
    office.click("Reopen it")
    expect office.texts(css(".movements strong"))
      == ["$9,000.00 to Portland", "$9,000.00 from Kingston"]
    expect says(office, "may still change") and not says(office, "Every club has settled up.")

    more = calls.Edit.of(trips.Details { spent: 18_000 }, trips.Details { spent: 25_000 })
    _ = it.pat.send(Server.trips.update(it.season, shown.id, it.portland, more))
    it.close()
    expect it.movements() == paid
    expect rows(it.hal.open_tab("/seasons/{it.season}/payments")) == [
      "Kingston | Pays $10,000.00 | $9,000.00 | $0.00 | $1,000.00 to pay",
      "Portland | Draws $10,000.00 | $0.00 | $9,000.00 | $1,000.00 to draw",
    ]
  })
}

// ## Races and crashes

test "a payment that's recorded twice at once is saved once, by one treasurer or by two" {
  (kind, is_by_two) = (each("settling up", "on account", "deposit"), each(true, false))
  play(() => {
    it = association()
    _ = it.played_match()
    if kind == "settling up" { it.close() }
    paying = it.paying_in(if kind == "deposit" { it.hanover } else { it.kingston }, 5_000)
    second = if is_by_two { invited("tia", :treasurer).0 } else { copy it.treasurer }
    treasurers = [copy it.treasurer, second]
    simulate(only: [], () => {
      replies = tasks.map_index(2, i => treasurers[i].post_call(paying))
      expect replies.count(reply => reply.contains("payments have just changed")) == 1
      expect it.ledger().in_hand == 5_000
    })
  })
}

test "two payouts at once can't both spend the same money" {
  play(() => {
    it = closed_season()
    it.pay_in(it.kingston, 3_000)
    payouts = [it.paying_out(it.portland, 2_000), it.paying_out(it.hanover, 2_000)]
    simulate(only: [], () => {
      replies = tasks.map_index(2, i => it.treasurer.post_call(payouts[i]))
      expect replies.count(reply => reply.contains("The pool only has $1,000.00 in hand.")) == 1
      expect it.ledger().in_hand == 1_000
    })
  })
}

test "a payment that two treasurers strike out at once is struck out once" {
  play(() => {
    it = association()
    _ = paid_up(it)
    striking = Server.payments.strike_out(it.season, it.movements()[0].id)
    simulate(only: [], () => {
      replies = tasks.map_index(2, _ => it.treasurer.post_call(striking))
      expect replies.count(reply => reply.contains("has already been struck out")) == 1
      expect it.movements().map(one => one.strike?.by else "") == ["Admin"]
    })
  })
}

test "a payout and the striking out of its money can't both happen" {
  play(() => {
    it = association()
    _ = it.played_match()
    it.pay_in(it.kingston, 9_000)
    racing = [
      it.paying_out(it.portland, 9_000),
      Server.payments.strike_out(it.season, it.movements()[0].id),
    ]
    simulate(only: [], () => {
      replies = tasks.map_index(2, i => it.treasurer.post_call(racing[i]))
      expect replies.count(reply => reply.status() < 300) == 1 and it.ledger().in_hand == 0
      expect replies[0].contains("only has $0.00") or replies[1].contains("already paid that money")
    })
  })
}

test "a payment is saved once, even if the server crashes or its disk fails" {
  play(() => {
    it = closed_season()
    (office, paying) =
      (it.treasurer.with_header("idempotency-key", "k1"), it.paying_in(it.kingston, 5_000))
    _ = simulate(() => office.post_call(paying))
    office.send(paying)
    expect it.ledger().in_hand == 5_000
  })
}
