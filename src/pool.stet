// The sums that even out the cost of travel. Nothing here knows about the store or who is asking.
import ../share/money { Cost, Jmd }

// What a trip counts at.
pub fn lower_of(spent: Cost, fare: Cost) -> Cost {
  claim result <= spent and result <= fare
  claim result == spent or result == fare

  min(spent, fare)
}

// One club's part in one match, with what its journey counts at. That's 0 if it made none.
pub type Entry =
  | played(club_id: Text, cost: Cost)
  | wasted(club_id: Text, absent_id: Text, cost: Cost)

// What one club's entries add up to.
pub data Tally {
  played: Size = 0,
  allowed: Jmd = 0,   // its trips to matches that were played
  refunded: Jmd = 0,  // its own wasted journeys
  charged: Jmd = 0,   // the journeys that it made others waste
}

// `share` is the club's part of what all the clubs' trips were allowed. It draws `balance` from the
// pool, or pays that in if it's below zero.
pub data Account { club_id: Text, tally: Tally, share: Jmd, balance: Jmd }

// `played` counts a match once for each of its clubs.
pub data Pool { allowed: Jmd, played: Size, accounts: List<Account> }

// The allowed cost per match played, to the nearest cent.
pub fn per_match(cost: Jmd, played: Size) -> Jmd? {
  claim (result is none) == (played == 0)
  claim if result is some(average) {
    -played <= 2 * (average.units * played - cost.units) <= played
  }

  if played == 0 { none } else { cost.div(played, :half_up) }
}

pub fn share_out(entries: [Entry]) -> Pool {
  // Payments into the pool equal payments out.
  claim result.accounts.sum(account => account.balance.units) == 0

  // Only matches that were played go into the average.
  claim result.allowed.units == entries.sum(shared_cents)
  claim result.played == entries.count(entry => entry is :played(_, _))

  // Each club's share is the exact average for each match that it played, to within a cent.
  claim every account in result.accounts {
    is_fair(account.share.units, account.tally.played, result.allowed.units, result.played)
  }

  // So once it has settled up, a club is out of pocket by its share and by the journeys that it
  // made others waste, and by nothing else that was allowed.
  claim every account in result.accounts {
    account.tally.allowed + account.tally.refunded - account.balance
      == account.share + account.tally.charged
  }

  // Each account adds up just its own club's entries, and no club is left out or listed twice.
  claim every account in result.accounts { adds_up(account.tally, account.club_id, entries) }
  claim every club_id: Text {
    result.accounts.any(account => account.club_id == club_id)
      == entries.any(entry => involves(entry, club_id))
  }

  claim every i, a in result.accounts {
    every j, b in result.accounts { i == j or a.club_id != b.club_id }
  }

  tallies = tally_by_club(entries)
  (club_ids, totals) = (tallies.keys(), tallies.values())
  allowed = Jmd.units(totals.sum(tally => tally.allowed.units))
  weights = totals.map(tally => tally.played)
  proof nothing_played_costs_nothing(entries)
  shares = split(allowed.units, weights)
  prove shares.sum() == allowed.units
  accounts = List.filled_by(totals.size, i => account_for(club_ids[i], totals[i], shares[i]))
  proof balances_add_up(accounts, totals, shares)
  Pool { allowed, played: weights.sum(), accounts }
}

fn account_for(club_id: Str, tally: Tally, share_cents: Int) -> Account {
  share = Jmd.units(share_cents)
  Account { club_id, tally, share, balance: tally.allowed - share + tally.refunded - tally.charged }
}

fn tally_by_club(entries: [Entry]) -> Map<Text, Tally> {
  claim every club_id: Text { adds_up(result.get(club_id) else Tally {}, club_id, entries) }
  claim every club_id: Text {
    result.has(club_id) == entries.any(entry => involves(entry, club_id))
  }

  claim result.values().sum(tally => tally.played) == entries.count(entry => entry is :played(_, _))
  claim result.values().sum(tally => tally.allowed.units) == entries.sum(shared_cents)
  claim result.values().sum(tally => tally.refunded.units)
    == result.values().sum(tally => tally.charged.units)

  var tallies = Map<Text, Tally>()
  for at, entry in entries {
    invariant every id: Text { adds_up(tallies.get(id) else Tally {}, id, entries[..at]) }
    invariant every id: Text { tallies.has(id) == entries[..at].any(it => involves(it, id)) }
    invariant tallies.values().sum(it => it.played)
      == entries[..at].count(it => it is :played(_, _))
    invariant tallies.values().sum(it => it.allowed.units) == entries[..at].sum(shared_cents)
    invariant tallies.values().sum(it => it.refunded.units)
      == tallies.values().sum(it => it.charged.units)

    match entry {
      :played(club_id, cost) => {
        edit tally = tallies.get_or_insert(club_id, Tally {})
        tally.played += 1
        tally.allowed += cost
      }
      :wasted(club_id, absent_id, cost) => {
        tallies.get_or_insert(club_id, Tally {}).refunded += cost
        tallies.get_or_insert(absent_id, Tally {}).charged += cost
      }
    }
  }

  tallies
}

// Divides `cents` in proportion to the weights. What's left over from each share is carried to the
// next, so that no cent is lost.
fn split(cents: Int, weights: [Size]) -> List<Int> {
  require cents >= 0
  claim result.size == weights.size
  claim if weights.sum() > 0 { result.sum() == cents } else { result.sum() == 0 }
  claim every i in 0..weights.size { is_fair(result[i], weights[i], cents, weights.sum()) }

  whole = weights.sum()
  if whole == 0 { return List.filled(weights.size, 0) }
  var shares = List<Int>(), carry = 0
  for at, weight in weights {
    invariant 0 <= carry < whole and shares.sum() * whole + carry == cents * weights[..at].sum()

    due = cents * weight + carry
    shares.push(due / whole)
    carry = due % whole
  }

  shares
}

// ## What the claims mean

// Whether `share` is less than a cent from `played` times the average, which is `cents / whole`.
pub spec fn is_fair(share: Int, played: Int, cents: Int, whole: Int) -> Bool {
  if whole == 0 { share == 0 } else { -whole < share * whole - cents * played < whole }
}

pub spec fn shared_cents(entry: Entry) -> Int {
  if entry is :played(_, cost) { cost.units } else { 0 }
}

spec fn involves(entry: Entry, club_id: Str) -> Bool {
  match entry {
    :played(id, _) => id == club_id
    :wasted(id, absent_id, _) => id == club_id or absent_id == club_id
  }
}

spec fn adds_up(tally: Tally, club_id: Str, entries: [Entry]) -> Bool {
  tally.played == played_by(club_id, entries)
    and tally.allowed.units == allowed_to(club_id, entries)
    and tally.refunded.units == refunded_to(club_id, entries)
    and tally.charged.units == charged_to(club_id, entries)
}

pub spec fn played_by(club_id: Str, entries: [Entry]) -> Int {
  entries.count(entry => entry is :played(id, _) and id == club_id)
}

pub spec fn allowed_to(club_id: Str, entries: [Entry]) -> Int {
  entries.sum(entry => if entry is :played(id, cost) and id == club_id { cost.units } else { 0 })
}

pub spec fn refunded_to(club_id: Str, entries: [Entry]) -> Int {
  entries.sum(entry => if entry is :wasted(id, _, cost) and id == club_id { cost.units } else { 0 })
}

pub spec fn charged_to(club_id: Str, entries: [Entry]) -> Int {
  entries.sum(entry => if entry is :wasted(_, id, cost) and id == club_id { cost.units } else { 0 })
}

proof fn balances_add_up(accounts: [Account], totals: [Tally], shares: [Int]) {
  require accounts.size == totals.size and shares.size == totals.size
  require every i, it in totals {
    accounts[i].balance.units == it.allowed.units - shares[i] + it.refunded.units - it.charged.units
  }

  claim accounts.sum(account => account.balance.units)
    == totals.sum(it => it.allowed.units)
      - shares.sum()
      + totals.sum(it => it.refunded.units)
      - totals.sum(it => it.charged.units)

  if totals.size > 0 { balances_add_up(accounts[1..], totals[1..], shares[1..]) }
}

proof fn nothing_played_costs_nothing(entries: [Entry]) {
  claim if entries.count(entry => entry is :played(_, _)) == 0 { entries.sum(shared_cents) == 0 }

  if entries.size > 0 { nothing_played_costs_nothing(entries[1..]) }
}
