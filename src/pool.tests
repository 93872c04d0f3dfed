fn balances(pool: Pool) -> List<(Text, Jmd)> {
  pool.accounts.map(account => (account.club_id, account.balance))
}

test "a town club pays in what a country club draws" {
  // Each has played at home and away, so 24,000 is shared over four appearances.
  pool = share_out([
    :played("town", 0),
    :played("country", 20_000),
    :played("country", 0),
    :played("town", 4_000),
  ])

  expect per_match(pool.allowed, pool.played) == some(6_000)
  expect balances(pool) == [("town", -8_000), ("country", 8_000)]
}

test "a wasted journey goes from the absent club to its opponent, and leaves the average alone" {
  pool = share_out([:played("a", 0), :played("b", 1_000), :wasted("b", "c", 700)])
  expect per_match(pool.allowed, pool.played) == some(500)
  expect balances(pool) == [("a", -500), ("b", 1_200), ("c", -700)]
}

test "a cent that won't divide isn't lost, and never falls on a club that hasn't played" {
  pool = share_out([:played("a", 1), :played("b", 0), :played("c", 0), :wasted("d", "e", 0)])
  expect pool.accounts.map(account => account.share) == [0.33, 0.33, 0.34, 0, 0]
}

test "with no match played there's no average, but a wasted journey is still paid for" {
  expect share_out([]).accounts.is_empty()
  pool = share_out([:wasted("a", "b", 900)])
  expect per_match(pool.allowed, pool.played) is none
  expect balances(pool) == [("a", 900), ("b", -900)]
}

expect per_match(2, 3) == some(0.67)
