// Has everyone do anything, in any order, and checks that the money still adds up.
import calls { Edit, Seen }
import server/backend
import server/scenarios { Reply, TestClient }
import ../share/money { Cost }
import ./closing
import ./fares
import ./helpers { Association, association, claim_call, side_of, standing_of }
import ./main { play }
import ./matches { Match }
import ./old_rows
import ./overview
import ./records { Outcome, upgraded_season, upgraded_strike }
import ./results
import ./trips
import ./schedule

type Choice = Int where 0 <= it <= 2
type Cents = Int where 1 <= it <= 999

type Action =
  | claim_trip
  | withdraw
  | record(Outcome)
  | agree
  | dispute
  | clear
  | set_fare
  | remove
  | close
  | reopen
  | pay_in
  | pay_out
  | strike_out

// `actor` is the treasurer if it's none, and otherwise a club's secretary.
data Step { action: Action, actor: Choice?, match_number: Choice, club: Choice, cents: Cents }

test "whatever anyone does, nothing breaks and the books agree with the pool" (steps: List<Step>)
    with scenarios {
  set_time_limit(3m)
  play(() => {
    it = association()
    games = [
      it.add_match(it.kingston, it.portland),
      it.add_match(it.portland, it.hanover, venue: it.arena),
      it.add_match(it.hanover, it.kingston),
    ]

    // The season starts ready to close, with a deposit, so that a few steps can reach a payout.
    it.set_fare(it.portland, it.kingston, 7)
    it.play(games[0], :played, away: 8)
    it.play(games[1], :played)
    it.play(games[2], :home_absent)
    it.pay_in(it.hanover, 6)
    for step in steps {
      before = money_of(it)
      reply = take_step(it, games[step.match_number], step) else continue
      expect reply.status() < 500
      after = money_of(it)
      check_money(after)
      check_change(before, after, step.action)
    }
  })
}

// Returns none if the screen would have nothing for this step to act on.
fn take_step(it: Association, shown: Match, step: Step) -> Reply? {
  if it.treasurer.send(Server.schedule.one(it.season, shown.id)) fails _ { return none }
  person: TestClient = if step.actor is some(club) {
    [it.kim, it.pat, it.hal][club]
  } else {
    it.treasurer
  }

  club_id = copy [it.kingston, it.portland, it.hanover][step.club]
  cost = Cost.of(Jmd.units(step.cents)) else panic("that's small")
  standing = standing_of(it.treasurer, shown)
  match step.action {
    :claim_trip => person.post_call(claim_call(shown, club_id, cost))
    :withdraw => {
      claimed = try side_of(it.treasurer, shown, shown.details.away_id).claimed
      person.post_call(Server.trips.withdraw(Seen.of(claimed)))
    }
    :record(outcome) => person.post_call(Server.results.record(standing, outcome))
    :agree => {
      question = try person.send(Server.schedule.one(it.season, shown.id)).result.question
      person.post_call(Server.results.agree(Seen.of(question)))
    }
    :dispute => person.post_call(Server.results.dispute(standing, "No"))
    :clear => person.post_call(Server.results.clear(standing))
    :set_fare => {
      side = side_of(it.treasurer, shown, shown.details.away_id)
      place_id = shown.details.venue_id else shown.details.home_id
      person.post_call(
        Server.fares.set(it.season, side.club_id, place_id, Edit.of(side.fare, cost))
      )
    }
    :remove => person.post_call(Server.matches.remove(Seen.of(shown)))
    :reopen => person.post_call(it.reopening())
    :close | :pay_in | :pay_out | :strike_out => try settle(it, step)
  }
}

fn settle(it: Association, step: Step) -> Reply? {
  page = it.treasurer.send(Server.settlement.of_season(it.season))
  if step.action is :close {
    :open(proposal) = page.progress else return none
    return it.treasurer.post_call(Server.closing.close(Seen.of(proposal)))
  }

  if step.action is :strike_out {
    movement = try page.movements.get(step.club)
    return it.treasurer.post_call(Server.payments.strike_out(it.season, movement.id))
  }

  amount = books.Amount.of(Jmd.units(step.cents)) else panic("that's above zero")
  positions = page.ledger.positions + page.ledger.others
  seen = Seen.of(try positions.get(step.club))
  it.treasurer.post_call(
    Server.payments.record(seen, step.action is :pay_in, amount, page.ledger.today)
  )
}

// What a secretary sees.
data Money { lines: List<overview.ClubLine>, ledger: Ledger, movements: List<Movement> }

fn money_of(it: Association) -> Money {
  Settlement { ledger, movements, .. } = it.kim.send(Server.settlement.of_season(it.season))
  Money { lines: it.pool_for(it.kim).lines, ledger, movements }
}

fn check_money(shown: Money) {
  (lines, positions) = (copy shown.lines, copy shown.ledger.positions)
  standing = shown.movements.filter(it => it.strike is none)
  expect lines.sum(line => line.balance) == 0
  expect shown.ledger.in_hand >= 0 and shown.ledger.in_hand == positions.sum(it => it.left)
  for club in ["Kingston", "Portland", "Hanover"] {
    balance = lines.first_where(it => it.club == club)?.balance else 0
    paid_in = standing.filter(it => it.club == club and it.is_in).sum(it => it.amount)
    drawn = standing.filter(it => it.club == club and not it.is_in).sum(it => it.amount)
    is_listed = balance != 0 or paid_in + drawn > 0
    expect positions.count(it => it.club == club) == (if is_listed { 1 } else { 0 })
    it = positions.first_where(one => one.club == club) else continue
    expect (it.balance, it.paid_in, it.drawn) == (balance, paid_in, drawn)
    expect it.left == balance + paid_in - drawn
  }
}

// Payments change no balance, and nothing else changes a payment.
fn check_change(before: Money, after: Money, action: Action) {
  if action is :pay_in | :pay_out | :strike_out {
    expect after.lines == before.lines
  } else {
    expect after.movements == before.movements
  }

  for was in before.movements {
    now = after.movements.first_where(it => it.id == was.id) else panic("a payment was lost")
    expect now == was or (action is :strike_out and Movement { ..now, strike: none } == was)
  }
}

test "a season that was part settled before there were payments on account has the same money" {
  var db = old_rows.league()
  old_rows.put_match(edit db, "old")
  db.struck_out.put((1, "c"), upgraded_strike(is_in: false))

  // That holds whether it stays closed or is reopened.
  closed = upgraded_season()
  db.seasons.put(1, each(closed, records.Season { ..closed, books: none }))

  page = of_season(backend.fake_user("kim"), old_rows.now, db, 1)
  expect page.ledger.in_hand == 5_000
  expect page.ledger.positions.map(it => Text("{it.club} {it.left}"))
    == ["Kingston 0.00", "Portland 5000.00"]
  expect page.movements.map(
    it => Text("{it.amount} {if it.is_in { "from" } else { "to" }} {it.club}")
  ) == ["1000.00 to Portland", "4000.00 to Portland", "9000.00 from Kingston"]
  expect page.movements.map(it => it.strike is none) == [false, true, true]
}
