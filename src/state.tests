// These tests break each rule in `State.rules` on purpose. The mutations never do, so nothing else
// would notice if a rule were weakened or removed.
import ./books { Amount, Books, Due, Payment }
import ./records { Dispute, Outcome }

const treasurer = "tia"
const now = Moment.checked_from_ms(1_798_761_600_000) else never  // 2027-01-01T00:00:00Z
const first: MatchKey = (1, "first")

// Town, whose secretary is Ann, was at home two days ago to Country, whose secretary is Bo.
fn sample_state() -> State {
  var sample = State {}
  sample.clubs.insert("town", Club { name: "Town", town: "Kingston" })
  sample.clubs.insert("country", Club { name: "Country", town: "Lucea" })
  sample.clubs.insert("other", Club { name: "Other", town: "May Pen" })
  sample.secretaries.insert("ann", "town")
  sample.secretaries.insert("bo", "country")
  sample.secretaries.insert("cy", "other")
  sample.seasons.insert(1, Season { name: "League" })
  sample.matches.insert(first, meeting("town", "country"))
  sample
}

fn meeting(home_id: Str, away_id: Str) -> Fixture {
  Fixture { date: time.date(now - 48h), home_id, away_id, venue_id: none, division: "" }
}

// Returns the name of the rule that stops `user_id` from making this edit, or "" if none does.
fn broken_rule(before: State, user_id: Str, make_edit: fn(edit State)) -> Text {
  role = if user_id == treasurer { Role.treasurer } else { Role.member }
  var after = copy before, tx = saved_state.fake_tx(user_id, now, role.rank())
  make_edit(edit after)
  saved_state.run_rules(before, after, edit tx)
  if tx.broken_rule is some(rule) { "{rule.text()}" } else { "" }
}

test "only the treasurer can set someone else's name" {
  db = sample_state()
  expect broken_rule(db, each("ann", treasurer), it => it.names.put("ann", "Ann")) == ""
  expect broken_rule(db, "bo", it => it.names.put("ann", "Ann"))
    == "only the treasurer can set someone else's name"
}

fn change_setup(edit db: State, table_name: Str) {
  match table_name {
    "clubs" => db.clubs.put("new", Club { name: "New", town: "Lucea" })
    "secretaries" => db.secretaries.put("mal", "town")
    "venues" => db.venues.put("new", "New courts")
    "seasons" => db.seasons.put(9, Season { name: "New" })
    "matches" => db.matches.put((1, "new"), meeting("town", "other"))
    "fares" => db.fares.put((1, "town", "country"), 500)
    "last_season_id" => db.last_season_id += 1
    else => panic("there's no such table")
  }
}

test "only the treasurer runs the association" {
  table_name =
    each("clubs", "secretaries", "venues", "seasons", "matches", "fares", "last_season_id")
  expect broken_rule(sample_state(), treasurer, it => change_setup(edit it, table_name)) == ""
  expect broken_rule(sample_state(), each("ann", "mal"), it => change_setup(edit it, table_name))
    == "only the treasurer runs the association"
}

test "a match's season, clubs and venue exist" {
  rule = "a match's season, clubs and venue exist"
  var db = sample_state()
  at_nowhere = Fixture { ..meeting("town", "other"), venue_id: "nowhere" }
  expect broken_rule(db, treasurer, it => it.matches.put((1, "new"), at_nowhere)) == rule
  expect broken_rule(db, treasurer, it => it.matches.put((1, "new"), meeting("town", "x"))) == rule
  expect broken_rule(db, treasurer, it => it.clubs.remove(each("town", "country"))) == rule
  expect broken_rule(db, treasurer, it => it.seasons.remove(1)) == rule
  expect broken_rule(db, treasurer, it => it.matches.put((1, "new"), meeting("x", "town"))) == rule
  expect broken_rule(db, treasurer, it => it.matches.put((9, "new"), meeting("town", "other")))
    == rule

  db.venues.put("arena", "Arena")
  db.matches.put(first, Fixture { ..meeting("town", "country"), venue_id: "arena" })
  expect broken_rule(db, treasurer, it => it.venues.remove("arena")) == rule
}

fn reported(outcome: Outcome, by_id: Str = "ann") -> Report {
  club_id = sample_state().secretaries.get(by_id)
  Report { outcome, by_id, club_id, is_final: by_id == treasurer }
}

fn disputed(report: Report, by_id: Str) -> Report {
  added = Dispute { by_id, reason: "No", club_id: sample_state().secretaries.get(by_id) }
  Report { ..report, disputes: report.disputes + [added] }
}

const reporting_rule =
  "a secretary only gives, agrees to or disputes a result, once, for their own club's match"

fn reporting(db: State, user_id: Str, report: Report) -> Text {
  broken_rule(db, user_id, it => it.reports.put(first, report))
}

test "a secretary gives the first result of their own club's match, in their own name" {
  (db, played) = (sample_state(), reported(:played))
  (allowed, other) = (each("ann", "bo", treasurer), each("cy", "mal"))
  expect reporting(db, allowed, reported(:played, allowed)) == ""
  expect reporting(db, other, reported(:played, other)) == reporting_rule
  expect reporting(db, "bo", played) == reporting_rule
  expect reporting(db, "ann", Report { ..played, club_id: none, is_final: true }) == reporting_rule
  expect reporting(db, "ann", disputed(played, "bo")) == reporting_rule
}

test "a secretary can dispute a result, but can't change it" {
  var db = sample_state()
  saved = reported(:home_absent)
  db.reports.put(first, saved)
  expect reporting(db, "bo", disputed(saved, "bo")) == ""
  expect reporting(db, "cy", disputed(saved, "cy")) == reporting_rule
  expect reporting(db, "bo", disputed(saved, "ann")) == reporting_rule
  expect reporting(db, "ann", reported(:played)) == reporting_rule
  expect reporting(db, "bo", disputed(reported(:played), "bo")) == reporting_rule
  expect reporting(db, "bo", Report { ..saved, by_id: "bo" }) == reporting_rule
  expect broken_rule(db, "ann", it => it.reports.remove(first)) == reporting_rule
}

test "a secretary can't wipe out a dispute, or put their own in its place" {
  var db = sample_state()
  saved = reported(:played)
  db.reports.put(first, disputed(saved, "bo"))
  expect reporting(db, "ann", each(saved, disputed(saved, "ann"))) == reporting_rule
  expect reporting(db, treasurer, reported(:played, treasurer)) == ""
}

test "each club adds one dispute, in its own name, even if it has a new secretary" {
  var db = sample_state()
  db.secretaries.put("bea", "country")
  saved = disputed(reported(:played), "bo")
  db.reports.put(first, saved)
  expect reporting(db, "ann", disputed(saved, "ann")) == ""
  for (by_id, club_id) in [("bea", "country"), ("bea", "town"), ("ann", "country")] {
    disputes = saved.disputes + [Dispute { by_id, reason: "Again", club_id }]
    expect reporting(db, by_id, Report { ..saved, disputes }) == reporting_rule
  }
}

fn agreed(report: Report, by_id: Text) -> Report { Report { ..report, agreed_by_id: by_id } }

test "nobody can save a result as agreed already, or as needing no agreement" {
  var db = sample_state()
  db.secretaries.put(treasurer, "town")
  by_id = each("ann", treasurer)
  report = Report { ..reported(:called_off), by_id }
  expect reporting(db, by_id, report) == ""
  for forged in [
    agreed(report, "bo"),
    Report { ..report, club_id: none },
    Report { ..report, club_id: "country" },
  ] {
    expect reporting(db, by_id, forged) == reporting_rule
  }
}

// The rule above refuses these first, so the condition is asked by itself.
test "one club's word doesn't decide that a match was called off, or that the other stayed away" {
  outcome = each(Outcome.all)
  var after = sample_state()
  after.reports.put(first, Report { ..reported(outcome), club_id: none })
  expect conditions.takes_no_club_at_its_word(sample_state(), after, "town")
    == (outcome is :played | :home_absent)
}

test "only the other club agrees, once, and only to the result that's saved" {
  var db = sample_state()
  db.secretaries.put("abe", "town")
  db.secretaries.put("bea", "country")
  saved = reported(:called_off)
  db.reports.put(first, saved)
  expect reporting(db, "bo", agreed(saved, "bo")) == ""
  expect reporting(db, "bo", agreed(saved, "bea")) == reporting_rule
  expect reporting(db, "bo", agreed(reported(:home_absent), "bo")) == reporting_rule
  for other in ["ann", "abe", "cy", treasurer] {
    expect reporting(db, other, agreed(saved, other)) == reporting_rule
  }

  db.secretaries.put("ann", "country")
  expect reporting(db, "ann", agreed(saved, "ann")) == reporting_rule

  db.reports.put(first, agreed(saved, "bo"))
  expect reporting(db, "bea", each(saved, agreed(saved, "bea"))) == reporting_rule
  expect reporting(db, "bo", disputed(agreed(saved, "bo"), "bo")) == ""
}

test "a secretary can't reopen or dispute the treasurer's result" {
  var db = sample_state()
  open = Report { ..reported(:played), by_id: treasurer }
  decided = reported(:played, treasurer)
  db.reports.put(first, decided)
  expect reporting(db, "ann", each(open, disputed(open, "ann"), disputed(decided, "ann")))
    == reporting_rule
}

test "a match has no result before its day" {
  var db = sample_state()
  db.matches.put(first, Fixture { ..meeting("town", "country"), date: time.date(now) })
  by_id = each("ann", treasurer)
  expect reporting(db, by_id, reported(:played, by_id)) == "a match has no result before its day"
}

test "a result's match exists" {
  var db = sample_state()
  db.reports.put(first, reported(:played))
  rule = "a result's match exists"
  expect broken_rule(db, treasurer, it => it.reports.put((1, "x"), reported(:played, treasurer)))
    == rule

  // An earlier rule refuses this too, so the condition is asked by itself.
  var removed = copy db
  removed.matches.remove(first)
  expect not conditions.results_have_matches(db, removed)
}

fn put_trip(edit db: State, club_id: Str, owner: Str) {
  db.trips.put((1, "first", club_id), Private(owner, Trip { spent: 500, note: "", by_id: "bo" }))
  db.history.put((1, "first", club_id, 0), Private(owner, by_bo(none, 500)))
}

fn by_bo(before: Cost?, after: Cost?) -> ClaimChange {
  ClaimChange { by_id: "bo", date: calendar.today(now), before, after }
}

test "only a club's own secretary can make or change its claim" {
  rule = "only a club's own secretary can make or change its claim"
  var db = sample_state()
  other = each("ann", "mal", treasurer)
  expect broken_rule(db, "bo", it => put_trip(edit it, "country", "country")) == ""
  expect broken_rule(db, other, it => put_trip(edit it, "country", "country")) == rule
  expect broken_rule(db, "bo", it => put_trip(edit it, "country", "town")) == rule
  put_trip(edit db, "country", "country")
  expect broken_rule(db, other, it => it.trips.remove((1, "first", "country"))) == rule
}

test "a club only claims for a journey that it has had to make" {
  rule = "a club only claims for a journey that it has had to make"
  var db = sample_state()
  expect broken_rule(db, "ann", it => put_trip(edit it, "town", "town")) == rule
  expect broken_rule(db, "cy", it => put_trip(edit it, "other", "other")) == rule
  db.matches.put(first, Fixture { ..meeting("town", "country"), date: time.date(now) })
  expect broken_rule(db, "bo", it => put_trip(edit it, "country", "country")) == rule
}

test "a claim or a result stays with the match that it was made for" {
  rule = "a claim or a result stays with the match that it was made for"
  var db = sample_state()
  db.venues.put("arena", "Arena")
  arranged = meeting("town", "country")
  changed = each(
    meeting("other", "country"),
    meeting("town", "other"),
    Fixture { ..arranged, venue_id: "arena" },
    Fixture { ..arranged, date: time.date(now) },
  )
  expect broken_rule(db, treasurer, it => it.matches.put(first, changed)) == ""

  expect broken_rule(db, treasurer, it => it.matches.remove(first)) == ""

  if each(true, false) {
    put_trip(edit db, "country", "country")
  } else {
    db.reports.put(first, reported(:played))
  }

  expect broken_rule(db, treasurer, it => it.matches.put(first, changed)) == rule

  corrected = Fixture { ..arranged, date: calendar.today(now), division: "Juniors" }
  expect broken_rule(db, treasurer, it => it.matches.put(first, corrected)) == ""
  expect broken_rule(db, treasurer, it => {
    it.reports.remove(first)
    it.matches.remove(first)
  }) == rule

  expect broken_rule(db, treasurer, it => {
    it.reports.remove(first)
    it.matches.put(first, changed)
  }) == rule
}

const country_trip: TripKey = (1, "first", "country")

fn put_entry(edit db: State, number: Int, change: ClaimChange, owner: Str = "country") {
  db.history.put((1, "first", "country", number), Private(owner, change))
}

fn set_claim(edit db: State, amount: Cost?) {
  spent = amount else return db.trips.remove(country_trip)
  db.trips.put(country_trip, Private("country", Trip { spent, note: "Bus", by_id: "bo" }))
}

test "a claim's history gets one true entry for each change to it, and no others" {
  rule = "a claim's history gets one true entry for each change to it, and no others"
  var db = sample_state()
  put_trip(edit db, "country", "country")
  amount: Cost? = each(none, 500, 700)
  entry = by_bo(500, amount)
  expect broken_rule(db, "bo", it => set_claim(edit it, amount)) == rule
  expect broken_rule(db, "bo", it => put_entry(edit it, 1, entry)) == rule

  tried: List<(Int, ClaimChange, Text)> = [
    (1, entry, "country"),
    (0, entry, "country"),
    (2, entry, "country"),
    (1, entry, "town"),
    (1, ClaimChange { ..entry, by_id: "ann" }, "country"),
    (1, ClaimChange { ..entry, date: time.date(now) }, "country"),
    (1, ClaimChange { ..entry, before: none }, "country"),
    (1, ClaimChange { ..entry, after: 1 }, "country"),
  ]
  for i, (number, change, owner) in tried {
    expect broken_rule(db, "bo", it => {
      set_claim(edit it, amount)
      put_entry(edit it, number, change, owner)
    }) == (if i == 0 { "" } else { rule })
  }
}

test "an entry in a claim's history is never altered or erased" {
  rule = "an entry in a claim's history is never altered or erased"
  var db = sample_state()
  put_trip(edit db, "country", "country")
  by_id = each("bo", treasurer)
  expect broken_rule(db, by_id, it => put_entry(edit it, 0, by_bo(none, 1))) == rule
  expect broken_rule(db, by_id, it => it.history.remove((1, "first", "country", 0))) == rule
}

test "a match keeps each club that has a history on it" {
  rule = "a match keeps each club that has a history on it"
  var db = sample_state()
  put_entry(edit db, 0, by_bo(500, none))
  expect broken_rule(db, treasurer, it => it.matches.remove(first)) == rule
  expect broken_rule(db, treasurer, it => it.matches.put(first, meeting("town", "other"))) == rule
  kept = each(meeting("other", "country"), meeting("country", "town"))
  expect broken_rule(db, treasurer, it => it.matches.put(first, kept)) == ""
}

test "a match is only listed once" {
  var db = sample_state()
  db.seasons.put(2, Season { name: "Cup" })
  key: MatchKey = (each(1, 2), "again")
  again = each(meeting("town", "country"), meeting("country", "town"))
  expect broken_rule(db, treasurer, it => it.matches.put(key, again))
    == "a match is only listed once"
  for other in [
    Fixture { ..again, division: "Juniors" },
    Fixture { ..again, away_id: "other" },
    Fixture { ..again, date: time.date(now) },
  ] {
    expect broken_rule(db, treasurer, it => it.matches.put(key, other)) == ""
  }
}

test "a double that an earlier release saved can stay as it's listed, and no more are made" {
  var db = sample_state()
  db.venues.put("arena", "Arena")
  key: MatchKey = (1, "double")
  double = Fixture { ..meeting("town", "country"), division: "U 21" }
  db.matches.put(first, Fixture { ..double, division: "U21" })
  db.matches.put(key, double)
  db.matches.put((1, "other"), Fixture { ..double, away_id: "other" })
  earlier = Fixture { ..double, date: time.date(now - 96h) }
  db.matches.put((1, "earlier"), earlier)
  for kept in [
    Fixture { ..double, venue_id: "arena" },
    Fixture { ..double, home_id: "country", away_id: "town" },
    Fixture { ..double, division: "U12" },
  ] {
    expect broken_rule(db, treasurer, it => it.matches.put(key, kept)) == ""
  }

  for doubled in [
    earlier,
    Fixture { ..double, away_id: "other" },
    Fixture { ..double, division: "U21" },
  ] {
    expect broken_rule(db, treasurer, it => it.matches.put(key, doubled))
      == "a match is only listed once"
  }
}

const years_rule = "a match or a payment is only saved with a date from 2000 to 2099"

fn new_year(year: Int) -> time.Date { time.Date.of(year, 1, 1) else panic("that's a year") }

test "a match or a payment is only saved with a date from 2000 to 2099" {
  (year, rule) =
    each((27, years_rule), (1999, years_rule), (2000, ""), (2099, ""), (2100, years_rule))
  db = sample_state()
  dated = Fixture { ..meeting("town", "country"), date: new_year(year) }
  key: MatchKey = (1, each("first", "new"))
  expect broken_rule(db, treasurer, it => it.matches.put(key, dated)) == rule
  expect recording(db, [Payment { ..payment("a", 1), date: new_year(year) }])
    == (if year == 2099 { payments_rule } else { rule })
}

test "a payment that an earlier release saved with a wrong year holds nothing up" {
  slip = Payment { ..payment("a", 50), date: new_year(27) }
  var db = played_state()
  save_payments(edit db, [slip])
  expect recording(db, [payout("b", 50)]) == ""
  expect broken_rule(db, treasurer, it => save_books(edit it, fair_dues, [slip])) == ""
  expect broken_rule(db, treasurer, it => {
    save_payments(edit it, [])
    it.struck_out.put((1, "a"), struck(slip))
  }) == ""
}

test "nothing in a closed season changes" {
  rule = "nothing in a closed season changes"
  var db = sample_state()
  closed = Books { closed_on: time.date(now), dues: [] }
  db.seasons.put(1, Season { name: "League", books: closed })
  table_name = each("matches", "fares")
  expect broken_rule(db, treasurer, it => change_setup(edit it, table_name)) == rule
  expect broken_rule(db, treasurer, it => it.reports.put(first, reported(:played, treasurer)))
    == rule
  expect broken_rule(db, "bo", it => put_trip(edit it, "country", "country")) == rule
}

// Country's trip counts at 400, so Town pays it 200.
fn played_state() -> State {
  var db = sample_state()
  db.reports.put(first, reported(:played))
  db.fares.put((1, "country", "town"), 400)
  put_trip(edit db, "country", "country")
  db
}

const fair_dues: List<Due> = [
  Due { club_id: "town", balance: -200 },
  Due { club_id: "country", balance: 200 },
]

fn save_books(edit db: State, dues: List<Due>, payments: List<Payment> = []) {
  books = Books { closed_on: calendar.today(now), dues }
  db.seasons.put(1, Season { name: "League", books, payments })
}

fn payment(id: Str, amount: Amount) -> Payment {
  date = calendar.today(now)
  Payment { id, club_id: "town", is_in: true, amount, date, reference: "", by_id: treasurer }
}

fn payout(id: Str, amount: Amount, club_id: Str = "country") -> Payment {
  Payment { ..payment(id, amount), club_id, is_in: false }
}

test "a season only closes once every result and fare is decided" {
  var db = played_state()
  match each("no result", "not agreed", "disputed", "no fare") {
    "no result" => db.reports.remove(first)
    "not agreed" => db.reports.put(first, reported(each(:called_off, :away_absent)))
    "disputed" => db.reports.put(first, disputed(reported(:played), "bo"))
    else => db.fares.remove((1, "country", "town"))
  }

  expect broken_rule(db, treasurer, it => save_books(edit it, fair_dues))
    == "a season only closes once every result and fare is decided"
}

test "a season closes with its pool's balances" {
  (db, town, country) = (played_state(), copy fair_dues[0], copy fair_dues[1])
  expect broken_rule(
    db,
    treasurer,
    it => save_books(edit it, each(fair_dues, fair_dues.reversed())),
  ) == ""

  wrong: List<List<Due>> = [
    [],
    [Due { ..town, balance: -250 }, Due { ..country, balance: 250 }],
    [Due { ..town, balance: 200 }, Due { ..country, balance: -200 }],
    [Due { ..town, club_id: "other" }, country],
    fair_dues + fair_dues,
  ]
  for dues in wrong {
    expect broken_rule(db, treasurer, it => save_books(edit it, dues))
      == "a season closes with its pool's balances"
  }
}

test "the change that closes a season can't also edit it" {
  expect broken_rule(played_state(), treasurer, it => {
    it.fares.put((1, "country", "town"), 100)
    save_books(edit it, fair_dues)
  }) == "nothing in a closed season changes"
}

test "a closed season keeps its balances" {
  rule = "a closed season keeps its balances"
  (date, open) = (time.date(now), Season { name: "League" })
  var db = sample_state()
  books = Books {
    closed_on: date,
    dues: [Due { club_id: "town", balance: -5 }, Due { club_id: "country", balance: 5 }],
  }

  db.seasons.put(1, Season { ..open, books })
  wiped = Season { ..open, books: Books { closed_on: date, dues: [] } }
  expect broken_rule(db, treasurer, it => it.seasons.put(1, wiped)) == rule
  backdated = Season { ..open, books: Books { ..books, closed_on: time.date(now - 96h) } }

  expect broken_rule(db, treasurer, it => it.seasons.put(1, backdated)) == rule
  expect broken_rule(db, treasurer, it => it.seasons.put(1, open)) == ""
}

test "closing or reopening a season leaves its payments as they are" {
  a = payment("a", 50)
  payments: List<Payment> = each([a], [], [Payment { ..a, amount: 51 }], [a, payment("b", 1)])
  rule = if payments == [a] {
    ""
  } else {
    "closing or reopening a season leaves its payments as they are"
  }

  var db = played_state()
  save_payments(edit db, [a])
  expect broken_rule(db, treasurer, it => save_books(edit it, fair_dues, payments)) == rule
  save_books(edit db, fair_dues, [a])
  reopened = Season { name: "League", payments }
  expect broken_rule(db, treasurer, it => it.seasons.put(1, reopened)) == rule
}

test "a season isn't removed once it has a payment, even one that's struck out" {
  var db = sample_state()
  db.seasons.put(2, Season { name: "Cup" })
  expect broken_rule(db, treasurer, it => it.seasons.remove(2)) == ""
  if each(true, false) {
    db.seasons.put(2, Season { name: "Cup", payments: [payment("a", 1)] })
  } else {
    db.struck_out.put((2, "a"), struck(payment("a", 1)))
  }

  expect broken_rule(db, treasurer, it => it.seasons.remove(2))
    == "a season isn't removed once it has a payment, even one that's struck out"
}

test "a payment's club exists" {
  var db = sample_state()
  expect broken_rule(db, treasurer, it => it.clubs.remove("other")) == ""
  expect recording(db, [Payment { ..payment("a", 1), club_id: "x" }]) == "a payment's club exists"
  save_payments(edit db, [Payment { ..payment("a", 1), club_id: "other" }])
  expect broken_rule(db, treasurer, it => it.clubs.remove("other")) == "a payment's club exists"
}

fn save_payments(edit db: State, payments: List<Payment>) {
  _ = db.seasons.update(1, season => { season.payments = payments })
}

const payments_rule = "a payment is recorded once it's made, and is never rewritten or lost"

test "a payment is recorded once it's made, and is never rewritten" {
  (a, b, c) = (payment("a", 50), payment("b", 20), payment("c", 10))
  var db = played_state()
  save_books(edit db, fair_dues, [a, b])
  added = each(c, payout("c", 10))
  expect broken_rule(db, treasurer, it => save_payments(edit it, [a, b, added])) == ""

  refused: List<List<Payment>> = [
    [a, Payment { ..b, amount: 21 }],
    [Payment { ..a, reference: "Cheque" }, b, c],
    [a, a],
    [a, Payment { ..b, club_id: "country" }],
    [a, Payment { ..b, is_in: false }],
    [a, b, Payment { ..c, date: time.date(now) }],
    [a, b, Payment { ..c, by_id: "ann" }],
  ]
  for payments in refused {
    expect broken_rule(db, treasurer, it => save_payments(edit it, payments)) == payments_rule
  }
}

const limit_rule = "a payment is within its club's limit"

fn recording(db: State, added: List<Payment>) -> Text {
  broken_rule(db, treasurer, it => save_payments(edit it, db.payments_in(1) + added))
}

test "in a closed season, money only goes the way that settles a club, up to what it has left" {
  var db = played_state()
  save_books(edit db, fair_dues, [payment("a", 150)])
  expect recording(db, [payment("b", 50), payout("c", 200)]) == ""
  refused: List<List<Payment>> = [
    [payment("b", 50.01)],
    [payment("b", 30), payment("c", 30)],
    [payment("b", 50), payout("c", 200.01)],
    [payout("b", 1, "town")],
    [Payment { ..payment("b", 1), club_id: each("country", "other") }],
  ]
  for added in refused { expect recording(db, added) == limit_rule }
}

test "in an open season, any club pays in up to the limit, and draws no more than it has left" {
  db = played_state()
  deposit = Payment { ..payment("a", 1_000_000), club_id: each("town", "country", "other") }
  expect recording(db, [deposit]) == ""
  expect recording(db, [Payment { ..deposit, amount: 1_000_000.01 }]) == limit_rule
  expect recording(db, [payment("a", 500), payout("b", 200), payout("c", 300, "town")]) == ""
  for over in [payout("b", 200.01), payout("b", 300.01, "town"), payout("b", 0.01, "other")] {
    expect recording(db, [payment("a", 500), over]) == limit_rule
  }
}

test "a club doesn't draw while one of its own results is disputed or not yet agreed" {
  var db = played_state()
  save_payments(edit db, [payment("a", 500), Payment { ..payment("b", 5), club_id: "other" }])
  unagreed = reported(:home_absent, "bo")
  db.reports.put(first, each(unagreed, disputed(reported(:played), "bo")))
  drawing = payout("c", 1, each("town", "country"))
  expect recording(db, [drawing]) == limit_rule
  expect recording(db, [payment("c", 1), payout("d", 5, "other")]) == ""
  db.reports.put(first, agreed(unagreed, "ann"))
  expect recording(db, [drawing]) == ""
}

test "the pool never holds less than nothing" {
  rule = "the pool never holds less than nothing"
  var db = played_state()
  save_books(edit db, fair_dues, [payment("a", 50), payout("b", 20)])
  expect recording(db, [payout("c", 30)]) == ""
  expect recording(db, [payout("c", 30.01)]) == rule
  expect broken_rule(db, treasurer, it => {
    save_payments(edit it, [payout("b", 20)])
    it.struck_out.put((1, "a"), struck(payment("a", 50)))
  }) == rule
}

fn struck(wrong: Payment) -> StruckOut {
  StruckOut { payment: wrong, club: "Town", by_id: treasurer, date: calendar.today(now) }
}

test "a payment is kept as struck out just when it leaves the books" {
  rule = "a payment that's struck out leaves the books, and is kept as it was, with who and when"
  (a, b) = (payment("a", 50), payment("b", 20))
  var db = played_state()
  save_books(edit db, fair_dues, [a, b])
  (wrong, kept) = each((a, b), (b, a))
  row = struck(wrong)
  expect broken_rule(db, treasurer, it => save_payments(edit it, [kept])) == payments_rule
  expect broken_rule(db, treasurer, it => it.struck_out.put((1, wrong.id), row)) == rule
  for tried in [
    row,
    struck(Payment { ..wrong, amount: 1 }),
    struck(Payment { ..wrong, club_id: "country" }),
    struck(Payment { ..wrong, is_in: false }),
    StruckOut { ..row, by_id: "ann" },
    StruckOut { ..row, date: time.date(now) },
  ] {
    expect broken_rule(db, treasurer, it => {
      save_payments(edit it, [kept])
      it.struck_out.put((1, wrong.id), tried)
    }) == (if tried == row { "" } else { rule })
  }
}

test "a payment that was struck out is never altered or erased" {
  rule = "a payment that was struck out is never altered or erased"
  var db = played_state()
  db.struck_out.put((1, "a"), struck(payment("a", 50)))
  expect broken_rule(db, treasurer, it => it.struck_out.remove((1, "a"))) == rule
  expect broken_rule(db, treasurer, it => it.struck_out.put((1, "a"), struck(payment("a", 5))))
    == rule
}
