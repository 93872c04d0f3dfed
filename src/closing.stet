// Closing a season, which fixes what each club pays or draws.
import calls { Seen }
import time
import server/backend { Staff, Tx }
import ../share/money { Jmd }
import ./books { Books, Due }
import ./calendar
import ./conditions
import ./loose_ends { LooseEnds }
import ./seasons { Season }
import ./state { State }
import ./travel

// What the treasurer has in front of them when they close a season.
pub data Proposal {
  season_id: Int,
  revision: Int,
  balances: List<Balance>,
  loose_ends: LooseEnds,
  refusal: Text?,
}

pub data Balance { key club_id: Text, club: Text, balance: Jmd }

pub fn proposal(db: State, today: time.Date, season_id: Int) -> Proposal {
  ends = loose_ends.of_season(db, today, season_id)
  balances = travel.season_pool(db, season_id).accounts.map(account => Balance {
    club_id: account.club_id,
    club: db.club(account.club_id).name,
    balance: account.balance,
  })

  Proposal {
    season_id,
    revision: db.seasons.get(season_id)?.revision else panic("the caller has found the season"),
    balances: balances.sorted_by(it => it.balance),
    refusal: refusal(ends, match_count: db.matches.count_under(season_id)),
    loose_ends: ends,
  }
}

// A trip that hasn't been claimed doesn't stop it, or one club could keep the rest waiting.
fn refusal(ends: LooseEnds, match_count: Int) -> Text? {
  if match_count == 0 { return "It has no matches." }
  if ends.upcoming > 0 { return "It has matches that are still to come." }
  if ends.needs_result > 0 { return "It has matches with no result." }
  if ends.disputed > 0 { return "It has results that are disputed." }
  if ends.needs_agreement > 0 {
    return "It has results that are waiting for a club to agree."
  }

  if ends.needs_fare > 0 { return "It has trips that are waiting for a fare." }
  none
}

export mutation close(_: Staff, edit db: State, edit tx: Tx, seen: Seen<Proposal>) {
  spec id = seen.value.season_id

  // Nothing else stops the treasurer from closing a season.
  claim succeeds
    == (old db.seasons.row(id) is some(saved)
      and saved.books is none
      and seen.value == proposal(old db, calendar.today(tx.now), id)
      and old db.matches.count_under(id) > 0
      and (old db).matches_in(id).all(game => conditions.is_decided(old db, game)))
  claim if succeeds { not db.is_open(id) }

  (season_id, today) = (seen.value.season_id, calendar.today(tx.now))
  var season = seasons.find_open(db, season_id)
  current = proposal(db, today, season_id)
  seen.check_unchanged(current, message: "The figures have just changed. Have another look.")
  if current.refusal is some(reason) {
    fail calls.invalid("The season can't be closed yet. {reason}")
  }

  dues = current.balances.map(it => Due { club_id: it.club_id, balance: it.balance })
  season.books = Books { closed_on: today, dues }
  season.revision += 1
  db.seasons.put(season_id, season)
}

export mutation reopen(_: Staff, edit db: State, seen: Seen<Season>) {
  // Payments don't stop it.
  claim succeeds
    == (old db.seasons.row(seen.value.id) is some(saved)
      and seen.value == Season {
        id: seen.value.id,
        name: saved.name,
        is_closed: saved.books is not none,
        revision: saved.revision,
      })

  claim if succeeds { db.is_open(seen.value.id) }

  season_id = seen.value.id
  seen.check_unchanged(seasons.shown(db, season_id))
  var season = seasons.find(db, season_id)
  season.books = none
  season.revision += 1
  db.seasons.put(season_id, season)
}
