// Compares the pool with a plain model of the spec, on generated seasons.
import ./samples { Game, Part, saved, total_of }

fn in_cents(tally: Tally) -> Part {
  Tally { played, allowed, refunded, charged } = tally
  Part { played, allowed: allowed.units, refunded: refunded.units, charged: charged.units }
}

test "each club's balance is within a cent of what the spec says" (games: List<Game>) {
  db = saved(games)
  for season in 1..=2 {
    parts = List.filled_by(4, club => total_of(games, season, club))
    (allowed, appearances) = (parts.sum(it => it.allowed), parts.sum(it => it.played))
    found = season_pool(db, season)
    expect found.allowed.units == allowed and found.played == appearances

    for club, part in parts {
      account = found.accounts.first_where(it => it.club_id == "{club}")
      expect in_cents(account?.tally else Tally {}) == part

      // Both sides are multiplied by the appearances, so that the average is exact.
      scale = max(1, appearances)
      exact = part.net() * scale - allowed * part.played
      expect ((account?.balance.units else 0) * scale - exact).abs() < scale
    }
  }
}
