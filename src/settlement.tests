// Has everyone do anything, in any order, and checks that the money still adds up.
import calls { Edit, Seen }
import server/scenarios { Reply, TestClient }
import ../share/money { Cost }
import ./closing
import ./fares
import ./helpers { Association, association, claim_call, side_of, standing_of }
import ./main { play }
import ./matches { Match }
import ./overview
import ./records { Outcome }
import ./results
import ./trips
import ./schedule

type Choice = Int where 0 <= it <= 2
type Cents = Int where 1 <= it <= 999

type Action =
  | claim_trip
  | withdraw
  | record(Outcome)
  | agree
  | dispute
  | clear
  | set_fare
  | remove
  | reopen
  | pay
  | strike_out

// `actor` is the treasurer if it's none, and otherwise a club's secretary.
data Step { action: Action, actor: Choice?, match_number: Choice, club: Choice, cents: Cents }

test "whatever anyone does, nothing breaks and the books agree with the pool" (steps: List<Step>)
    with scenarios {
  set_time_limit(3m)
  play(() => {
    it = association()
    games = [
      it.add_match(it.kingston, it.portland),
      it.add_match(it.portland, it.hanover, venue: it.arena),
      it.add_match(it.hanover, it.kingston),
    ]

    // The season starts ready to close, so that a few steps can reach the payments.
    it.set_fare(it.portland, it.kingston, 7)
    it.play(games[0], :played, away: 8)
    it.play(games[1], :played)
    it.play(games[2], :home_absent)
    var struck = List<Movement>()
    for step in steps {
      reply = take_step(it, games[step.match_number], step) else continue
      expect reply.status() < 500
      check_money(it)

      movements = it.kim.send(Server.settlement.of_season(it.season)).movements
      expect struck.all(one => movements.has(one))
      struck = movements.filter(one => one.strike is not none)
    }
  })
}

// Returns none if the screen would have nothing for this step to act on.
fn take_step(it: Association, shown: Match, step: Step) -> Reply? {
  if it.treasurer.send(Server.schedule.one(it.season, shown.id)) fails _ { return none }
  person: TestClient = if step.actor is some(club) {
    [it.kim, it.pat, it.hal][club]
  } else {
    it.treasurer
  }

  club_id = copy [it.kingston, it.portland, it.hanover][step.club]
  cost = Cost.of(Jmd.units(step.cents)) else panic("that's small")
  standing = standing_of(it.treasurer, shown)
  match step.action {
    :claim_trip => person.post_call(claim_call(shown, club_id, cost))
    :withdraw => {
      claimed = try side_of(it.treasurer, shown, shown.details.away_id).claimed
      person.post_call(Server.trips.withdraw(Seen.of(claimed)))
    }
    :record(outcome) => person.post_call(Server.results.record(standing, outcome))
    :agree => {
      question = try person.send(Server.schedule.one(it.season, shown.id)).result.question
      person.post_call(Server.results.agree(Seen.of(question)))
    }
    :dispute => person.post_call(Server.results.dispute(standing, "No"))
    :clear => person.post_call(Server.results.clear(standing))
    :set_fare => {
      side = side_of(it.treasurer, shown, shown.details.away_id)
      place_id = shown.details.venue_id else shown.details.home_id
      person.post_call(
        Server.fares.set(it.season, side.club_id, place_id, Edit.of(side.fare, cost))
      )
    }
    :remove => person.post_call(Server.matches.remove(Seen.of(shown)))
    :reopen => person.post_call(it.reopening())
    :pay | :strike_out => try settle(it, step)
  }
}

// The treasurer closes the season if it's open, and otherwise records or strikes out a payment.
fn settle(it: Association, step: Step) -> Reply? {
  page = it.treasurer.send(Server.settlement.of_season(it.season))
  if page.progress is :open(proposal) {
    return it.treasurer.post_call(Server.closing.close(Seen.of(proposal)))
  }

  if step.action is :strike_out {
    movement = try page.movements.get(step.club)
    return it.treasurer.post_call(Server.payments.strike_out(it.season, movement.id))
  }

  amount = books.Amount.of(Jmd.units(step.cents)) else panic("that's above zero")
  position = try page.ledger.positions.get(step.club)
  it.treasurer.post_call(
    Server.payments.record(Seen.of(position), position.left < 0, amount, page.ledger.today)
  )
}

fn check_money(it: Association) {
  lines = it.kim.send(Server.overview.of_season(it.season)).lines
  expect lines.sum(line => line.balance) == 0
  Ledger { in_hand, positions, .. } = it.ledger()
  expect in_hand >= 0 and in_hand == positions.sum(position => position.left)
  expect positions.size == lines.count(line => line.balance != 0)
  for position in positions {
    expect lines.any(line => line.club_id == position.club_id and line.balance == position.balance)
    expect position.left.units * position.balance.units >= 0
  }
}
