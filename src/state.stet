// What the server saves. Rows are held in memory, and each change is synced to a log on disk before
// the reply is sent. Every change has to pass the rules at the end of this file.
import time
import server/members
import server/private_rows { Private }
import server/saved_state
import server/store
import ../share/money { Cost }
import ./books { Payment }
import ./calendar
import ./conditions
import ./records {
  ClaimChange, Club, Dispute, Fixture, Name, Report, Season, StruckOut, Trip, UserName,
}
import ./roles { Role }

pub type MatchKey = (Int, Text)  // the season's id and the match's
pub type FareKey = (Int, Text, Text)  // the ids of the season, the club and where it's going
pub type TripKey = (Int, Text, Text)  // the ids of the season, the match and the club
pub type HistoryKey = (Int, Text, Text, Int)  // a TripKey, and a number that counts from 0

pub type MatchRow = (MatchKey, Fixture)

// Give any new table a rule, since nothing else limits who may change it.
pub type State {
  // By user id. Show these to others, and not email addresses.
  pub names: store.Table<Text, UserName> = store.Table(),
  pub clubs: store.Table<Text, Club> = store.Table(),        // by id
  pub secretaries: store.Table<Text, Text> = store.Table(),  // each one's club, by user id
  pub venues: store.Table<Text, Name> = store.Table(),       // by id
  pub seasons: store.Table<Int, Season> = store.Table(),     // by id
  pub last_season_id: Int = 0,
  pub matches: store.Table<MatchKey, Fixture, store.InMemory, MatchIndexes> = store.Table(),
  pub reports: store.Table<MatchKey, Report> = store.Table(),
  pub fares: store.Table<FareKey, Cost> = store.Table(),

  // The key has room for just one claim by each club for each match. A row's owner is that club.
  pub trips: store.Table<TripKey, Private<Trip>> = store.Table(),

  // Every change to a claim, which outlasts it. A row's owner is the club.
  pub history: store.Table<HistoryKey, Private<ClaimChange>> = store.Table(),

  // By the ids of the season and the payment. They're kept apart from those that stand, so that no
  // sum can count one.
  pub struck_out: store.Table<(Int, Text), StruckOut> = store.Table(),
}

pub State is store.Tables

// `named` has the ids of a match's clubs and of its venue.
pub data MatchIndexes { date: store.Index<time.Date>, named: store.Index<Text> }

pub MatchIndexes is store.Indexes<MatchKey, Fixture> {
  fn add_keys(edit self, _key: MatchKey, fixture: Fixture) {
    @date.add(fixture.date)
    @named.add(fixture.home_id)
    @named.add(fixture.away_id)
    if fixture.venue_id is some(venue_id) { @named.add(venue_id) }
  }
}

// For an id that's taken from another row.
pub fn State.club(self, id: Str) -> Club { @clubs.get(id) else panic("a club that's in use stays") }

// The name of a neutral venue, or else of the town where a club plays.
pub fn State.place_name(self, id: Str) -> Text { @venues.get(id) else @club(id).town }

// The club that a dispute speaks for. One that was saved without its club goes by its author's.
pub fn State.club_behind(self, dispute: Dispute) -> Text? {
  claim if dispute.club_id is not none { result == dispute.club_id }

  if dispute.club_id is none { @secretaries.get(dispute.by_id) } else { dispute.club_id }
}

// A season that doesn't exist yet counts as open, so that it can be started with its fares.
pub fn State.is_open(self, season_id: Int) -> Bool {
  claim result != (@seasons.row(season_id) is some(season) and season.books is not none)

  // `get` would copy all of its payments.
  @seasons.read(season_id, season => season.books is none) else true
}

// The season's payments that stand.
pub fn State.payments_in(self, season_id: Int) -> List<Payment> {
  claim result == (@seasons.row(season_id)?.payments else [])

  @seasons.get(season_id)?.payments else []
}

// Each of the season's matches, once, with its key.
pub fn State.matches_in(self, season_id: Int) -> List<MatchRow> {
  claim every (key, fixture) in result { key.0 == season_id and @matches.row(key) == fixture }
  claim every key: MatchKey {
    if key.0 == season_id and @matches.row(key) is not none { result.any(row => row.0 == key) }
  }

  claim result.all_distinct(row => row.0)

  @matches.all().under(season_id).to_list()
}

// Whether a club or a venue has matches in any season.
pub fn State.has_matches(self, id: Str) -> Bool {
  claim every key: MatchKey {
    if @matches.row(key) is some(fixture)
        and (fixture.home_id == id or fixture.away_id == id or fixture.venue_id == id) {
      result
    }
  }

  @matches.count_by(it => it.named, id) > 0
}

// Whether a club has a payment that stands, in any season.
pub fn State.has_payments(self, club_id: Str) -> Bool {
  claim every id: Int {
    if @seasons.row(id) is some(season) and season.payments.any(it => it.club_id == club_id) {
      result
    }
  }

  @seasons.all().values().any(season => season.payments.any(it => it.club_id == club_id))
}

pub fn State.has_history(self, key: MatchKey, club_id: Text) -> Bool {
  claim every number: Int {
    if @history.row((key.0, key.1, club_id, number)) is not none { result }
  }

  claim if result { @history.count_in(:under(key)) > 0 }

  @history.count_under((key.0, key.1, club_id)) > 0
}

pub const database = saved_state.Database<State>.new()

// Users sign in with an email address that they've shown is theirs. Their session is in a cookie.
pub const store_options: saved_state.Options = saved_state.Options {
  members: members.Options {
    token_transport: :cookie,
    names: :confirmed_emails,
    // So that an admin who leaves can be removed by another.
    top_role: Role.admin.rank(),
  },
}

pub State is saved_state.Stored {
  keeps_members = true
  keeps_jobs = true
  staff_role = Role.treasurer.rank()  // The lowest rank for an export that takes `Staff`.

  // This runs after every change, whichever mutation, job or sign-up made it. If a rule is broken,
  // nothing is saved. Each `proved require` has `stet prove` show that no mutation breaks it.
  // The sections are those of conditions.stet.
  fn rules(before: State, after: State, edit tx: saved_state.Tx) {
    is_treasurer = tx.role >= Role.treasurer.rank()
    club_id = before.secretaries.get(tx.user_id)
    today = calendar.today(tx.now)

    // ## Who may change what

    only_own_name_is_set = tx.keeps_rule(
      "only the treasurer can set someone else's name",
      is_treasurer or conditions.sets_only_own_name(before, after, tx.user_id),
    )
    proved require only_own_name_is_set

    only_treasurer_sets_up = tx.keeps_rule(
      "only the treasurer runs the association",
      is_treasurer or conditions.leaves_treasurers_rows_alone(before, after),
    )
    proved require only_treasurer_sets_up

    only_own_matches_are_reported = tx.keeps_rule(
      "a secretary only gives, agrees to or disputes a result, once, for their own club's match",
      conditions.only_reports_for(before, after, tx.user_id, club_id, is_treasurer),
    )
    proved require only_own_matches_are_reported

    only_own_club_claims = tx.keeps_rule(
      "only a club's own secretary can make or change its claim",
      conditions.only_claims_for(before, after, club_id),
    )
    proved require only_own_club_claims

    // ## Claims, results and their matches

    claims_are_for_journeys = tx.keeps_rule(
      "a club only claims for a journey that it has had to make",
      conditions.only_claims_for_journeys(before, after, today),
    )
    proved require claims_are_for_journeys

    results_wait_for_the_day = tx.keeps_rule(
      "a match has no result before its day",
      conditions.only_reports_from_the_day(before, after, today),
    )
    proved require results_wait_for_the_day

    records_stay_with_their_match = tx.keeps_rule(
      "a claim or a result stays with the match that it was made for",
      conditions.keeps_recorded_matches(before, after, today),
    )
    proved require records_stay_with_their_match

    matches_are_listed_once =
      tx.keeps_rule("a match is only listed once", conditions.lists_matches_once(before, after))
    proved require matches_are_listed_once

    // ## Dates

    years_are_allowed = tx.keeps_rule(
      "a match or a payment is only saved with a date from 2000 to 2099",
      conditions.dates_within_the_century(before, after),
    )
    proved require years_are_allowed

    // ## Claims' histories

    history_has_each_change = tx.keeps_rule(
      "a claim's history gets one true entry for each change to it, and no others",
      conditions.traces_claims(before, after, tx.user_id, today),
    )
    proved require history_has_each_change

    history_is_never_altered = tx.keeps_rule(
      "an entry in a claim's history is never altered or erased",
      after.history.all_old_rows(before.history, _ => false),
    )
    proved require history_is_never_altered

    clubs_with_history_stay = tx.keeps_rule(
      "a match keeps each club that has a history on it",
      conditions.keeps_clubs_with_history(before, after),
    )
    proved require clubs_with_history_stay

    // ## Closed seasons

    closed_seasons_are_frozen = tx.keeps_rule(
      "nothing in a closed season changes",
      conditions.only_changes_open_seasons(before, after),
    )
    proved require closed_seasons_are_frozen

    closing_waits_for_decisions = tx.keeps_rule(
      "a season only closes once every result and fare is decided",
      conditions.closes_only_when_decided(before, after),
    )
    proved require closing_waits_for_decisions

    no_club_is_taken_at_its_word = tx.keeps_rule(
      "one club's word doesn't decide that a match was called off, or that the other stayed away",
      conditions.takes_no_club_at_its_word(before, after, club_id),
    )
    proved require no_club_is_taken_at_its_word

    closing_saves_the_pools_balances = tx.keeps_rule(
      "a season closes with its pool's balances",
      conditions.closes_at_the_pools_balances(before, after),
    )
    proved require closing_saves_the_pools_balances

    closed_balances_stay =
      tx.keeps_rule("a closed season keeps its balances", conditions.keeps_balances(before, after))
    proved require closed_balances_stay

    // ## Payments

    payments_outlast_closing_and_reopening = tx.keeps_rule(
      "closing or reopening a season leaves its payments as they are",
      conditions.switches_with_its_payments(before, after),
    )
    proved require payments_outlast_closing_and_reopening

    seasons_with_payments_stay = tx.keeps_rule(
      "a season isn't removed once it has a payment, even one that's struck out",
      conditions.keeps_seasons_with_payments(before, after),
    )
    proved require seasons_with_payments_stay

    payments_are_never_rewritten = tx.keeps_rule(
      "a payment is recorded once it's made, and is never rewritten or lost",
      conditions.only_records_or_strikes_out(before, after, tx.user_id, today),
    )
    proved require payments_are_never_rewritten

    payments_are_within_limits = tx.keeps_rule(
      "a payment is within its club's limit",
      conditions.pays_within_limits(before, after),
    )
    proved require payments_are_within_limits

    striking_out_is_recorded_truly = tx.keeps_rule(
      "a payment that's struck out leaves the books, and is kept as it was, with who and when",
      conditions.strikes_out_truly(before, after, tx.user_id, today),
    )
    proved require striking_out_is_recorded_truly

    struck_out_rows_are_never_altered = tx.keeps_rule(
      "a payment that was struck out is never altered or erased",
      after.struck_out.all_old_rows(before.struck_out, _ => false),
    )
    proved require struck_out_rows_are_never_altered
  }

  // These are true of all the rows, so a release also tests them on the rows that it starts with.
  fn invariants(before: State, after: State, edit checks: saved_state.Checks) {
    matches_refer_to_rows = checks.keeps_rule(
      "a match's season, clubs and venue exist",
      conditions.matches_refer_to_rows(before, after)
        and conditions.keeps_rows_with_matches(before, after),
    )
    proved require matches_refer_to_rows

    results_have_matches =
      checks.keeps_rule("a result's match exists", conditions.results_have_matches(before, after))
    proved require results_have_matches

    payments_have_clubs =
      checks.keeps_rule("a payment's club exists", conditions.payments_have_clubs(before, after))
    proved require payments_have_clubs

    no_pool_is_overdrawn = checks.keeps_rule(
      "the pool never holds less than nothing",
      conditions.overdraws_no_pool(before, after),
    )
    proved require no_pool_is_overdrawn
  }
}
