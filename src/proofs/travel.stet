// That joining the matches' entries loses nothing, by induction on the matches.
part of travel

spec fn has_all_of(db: State, games: [MatchRow], club_id: Text, entries: [Entry]) -> Bool {
  pool.played_by(club_id, entries) == games.count(game => played_in(db, game, club_id))
    and pool.allowed_to(club_id, entries) == games.sum(game => allowed_cents(db, game, club_id))
    and pool.refunded_to(club_id, entries) == games.sum(game => refunded_cents(db, game, club_id))
    and pool.charged_to(club_id, entries) == games.sum(game => charged_cents(db, game, club_id))
}

proof fn totals_are_gathered(db: State, games: [MatchRow]) {
  require every game in games { entries_of(db, game) returns _ }

  spec entries = games.flat_map(game => entries_of(db, game))
  claim entries.count(entry => entry is :played(_, _))
    == 2 * games.count(game => was_played(db, game))
  claim entries.sum(pool.shared_cents) == games.sum(game => shared_cents(db, game))

  if games.size > 0 {
    totals_are_gathered(db, games[1..])
    prove identical(
      entries,
      entries_of(db, games[0]) + games[1..].flat_map(game => entries_of(db, game)),
    )
  }
}

proof fn tally_is_gathered(db: State, games: [MatchRow], club_id: Text) {
  require every game in games { entries_of(db, game) returns _ }

  spec entries = games.flat_map(game => entries_of(db, game))
  claim pool.played_by(club_id, entries) == games.count(game => played_in(db, game, club_id))
  claim pool.allowed_to(club_id, entries) == games.sum(game => allowed_cents(db, game, club_id))
  claim pool.refunded_to(club_id, entries) == games.sum(game => refunded_cents(db, game, club_id))
  claim pool.charged_to(club_id, entries) == games.sum(game => charged_cents(db, game, club_id))

  if games.size > 0 {
    tally_is_gathered(db, games[1..], club_id)
    prove identical(
      entries,
      entries_of(db, games[0]) + games[1..].flat_map(game => entries_of(db, game)),
    )
  }
}
