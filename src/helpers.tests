// What the scenes share.
import calls { Edit, ExportCall, Seen }
import test_tabs { BrowserTab, css }
import time
import server/scenarios { TestClient }
import ../share/money { Cost }
import ./account { signed_in }
import ./books { Amount }
import ./closing { Proposal }
import ./clubs
import ./fares
import ./matches { Match }
import ./overview { Overview }
import ./payments { Position }
import ./people { id_of, secretary_of }
import ./records { Outcome, Reason }
import ./results { Question, Standing }
import ./schedule
import ./seasons
import ./settlement { Ledger, Movement }
import ./sides { Side }
import ./trips
import ./venues

// The treasurer, the ids of a season, a venue and three clubs, and a secretary for each club.
pub data Association {
  treasurer: TestClient,
  season: Int,
  arena: Text,
  kingston: Text,
  portland: Text,
  hanover: Text,
  kim: TestClient,
  pat: TestClient,
  hal: TestClient,
}

pub fn association() -> Association {
  treasurer = signed_in("admin")
  kingston = add_club(treasurer, "Kingston", "Half Way Tree")
  portland = add_club(treasurer, "Portland", "Port Antonio")
  hanover = add_club(treasurer, "Hanover", "Lucea")
  Association {
    season: treasurer.send(Server.seasons.start("2027 League")),
    arena: treasurer.send(Server.venues.add("National Arena")),
    kim: secretary_of(kingston, "kim"),
    pat: secretary_of(portland, "pat"),
    hal: secretary_of(hanover, "hal"),
    treasurer,
    kingston,
    portland,
    hanover,
  }
}

pub fn add_club(treasurer: TestClient, name: Str, town: Str) -> Text {
  treasurer.send(Server.clubs.add(clubs.Details { name, town }))
}

pub fn date(text: Str) -> time.Date { time.Date.parse(text) else panic("that isn't a date") }

// A scene starts two days after this.
const last_saturday = "2027-02-27"

pub fn fixture(
  home_id: Str,
  away_id: Str,
  on: Str = last_saturday,
  venue: Text? = none,
) -> matches.Details {
  matches.Details { date: date(on), home_id, away_id, venue_id: venue }
}

pub fn Association.add_match(
  self,
  home: Str,
  away: Str,
  on: Str = last_saturday,
  venue: Text? = none,
) -> Match {
  details = fixture(home, away, on, venue)
  Match { season_id: @season, id: @treasurer.send(Server.matches.add(@season, details)), details }
}

pub fn Association.set_fare(self, club_id: Str, place_id: Str, fare: Cost) {
  _ = @treasurer.send(Server.fares.set(@season, club_id, place_id, Edit.of(none, fare)))
}

pub fn Association.record(self, shown: Match, outcome: Outcome) {
  report(@treasurer, shown, outcome)
}

pub fn claim_call(shown: Match, club_id: Str, spent: Cost) -> ExportCall<()> {
  Server.trips.add(Seen.of(shown), club_id, trips.Details { spent })
}

pub fn side_of(person: TestClient, shown: Match, club_id: Str) -> Side {
  page = person.send(Server.schedule.one(shown.season_id, shown.id))
  copy (page.sides.first_where(side => side.club_id == club_id) else panic("it's in the match"))
}

// Kingston hosts Portland, whose fare is 20,000. There's no result or claim.
pub fn Association.unclaimed_match(self) -> Match {
  shown = @add_match(@kingston, @portland, on: "2026-12-05")
  @set_fare(@portland, @kingston, 20_000)
  shown
}

// Portland has claimed 18,000 for that match.
pub fn Association.claimed_match(self) -> Match {
  shown = @unclaimed_match()
  @pat.send(claim_call(shown, @portland, 18_000))
  shown
}

// That match is played, so Kingston pays 9,000 and Portland draws it.
pub fn Association.played_match(self) -> Match {
  shown = @claimed_match()
  @record(shown, :played)
  shown
}

// Kingston hosts Portland a week later too, and Portland claims 17,000 for that. Both matches are
// played, so Kingston pays 17,500 and Portland draws it.
pub fn Association.two_played_matches(self) -> (Match, Match) {
  (first, second) = (@played_match(), @add_match(@kingston, @portland, on: "2026-12-12"))
  @play(second, :played, away: 17_000)
  (first, second)
}

// Plays four matches, whose trips are allowed 64,000 in all, so the average is 64,000 / 8 = 8,000.
// - Kingston plays 3, is allowed 18,000, and wastes 28,000 of Hanover's. It pays 34,000.
// - Portland plays 3, and is allowed 15,000 + 11,000. It draws 2,000.
// - Hanover plays 2, is allowed 20,000, and has the 28,000 back. It draws 32,000.
pub fn Association.play_season(self) {
  @set_fare(@portland, @kingston, 15_000)
  @set_fare(@portland, @arena, 14_000)
  @set_fare(@kingston, @portland, 19_000)
  @set_fare(@hanover, @arena, 20_000)
  @set_fare(@hanover, @kingston, 28_000)
  @play(@add_match(@kingston, @portland, on: "2027-01-09"), :played, away: 16_500)
  @play(@add_match(@portland, @kingston, on: "2027-01-16"), :played, away: 18_000)
  @play(
    @add_match(@portland, @hanover, on: "2027-01-23", venue: @arena),
    :played,
    home: 11_000,
    away: 26_000,
  )
  @play(@add_match(@kingston, @hanover, on: "2027-01-30"), :home_absent, away: 31_000)

  // None of these trips counts, since one isn't claimed and the other's match is called off.
  @play(@add_match(@hanover, @kingston, on: "2027-02-06"), :played)
  @play(@add_match(@kingston, @portland, on: "2027-02-13"), :called_off, away: 9_000)
}

// That season is closed, so Kingston pays 34,000, Portland draws 2,000 and Hanover draws 32,000.
pub fn closed_season() -> Association {
  it = association()
  it.play_season()
  it.close()
  it
}

// Has each club claim what it spent, if that's given, and then records the result.
pub fn Association.play(
  self,
  shown: Match,
  outcome: Outcome,
  home: Cost? = none,
  away: Cost? = none,
) {
  if home is some(spent) { @claim_for(shown, shown.details.home_id, spent) }
  if away is some(spent) { @claim_for(shown, shown.details.away_id, spent) }
  @record(shown, outcome)
}

fn Association.claim_for(self, shown: Match, club_id: Str, spent: Cost) {
  secretary = if club_id == @kingston { @kim } else if club_id == @portland { @pat } else { @hal }
  secretary.send(claim_call(shown, club_id, spent))
}

pub table Team | club: Str {
  hosts        | "Kingston"
  visitors     | "Portland"
  others       | "Hanover"
}

pub type Person = kim | pat | hal

// Makes the person that team's secretary, wherever they were before, and returns their client.
pub fn Association.acting_for(self, team: Team, person: Person) -> TestClient {
  client = copy [@kim, @pat, @hal][Int(person)]
  club_id = copy [@kingston, @portland, @hanover][Int(team)]
  moving = Edit.of(client.send(Server.account.me()).club?.id, some(club_id))
  _ = @treasurer.send(Server.people.set_club(id_of(@treasurer, person.name), moving))
  client
}

pub fn Association.pool_for(self, person: TestClient) -> Overview {
  person.send(Server.overview.of_season(@season)).overview
}

pub fn Association.proposal(self) -> Seen<Proposal> {
  :open(proposal) =
    @treasurer.send(Server.settlement.of_season(@season)).progress else panic("it's open")
  Seen.of(proposal)
}

pub fn Association.close(self) { @treasurer.send(Server.closing.close(@proposal())) }

pub fn Association.reopening(self) -> ExportCall<()> {
  Server.closing.reopen(Seen.of(@treasurer.send(Server.settlement.of_season(@season)).season))
}

pub fn Association.ledger(self) -> Ledger {
  @treasurer.send(Server.settlement.of_season(@season)).ledger
}

// The newest first, as a secretary sees them.
pub fn Association.movements(self) -> List<Movement> {
  @kim.send(Server.settlement.of_season(@season)).movements
}

pub fn Association.position(self, club_id: Str) -> Position {
  Ledger { positions, others, .. } = @ledger()
  copy ((positions + others).first_where(it => it.club_id == club_id) else panic("it's listed"))
}

// A scene starts on this day.
const today = "2027-03-01"

pub fn Association.paying_in(
  self,
  club_id: Str,
  amount: Amount,
  on: Str = today,
) -> ExportCall<()> {
  Server.payments.record(Seen.of(@position(club_id)), true, amount, date(on))
}

pub fn Association.paying_out(self, club_id: Str, amount: Amount) -> ExportCall<()> {
  Server.payments.record(Seen.of(@position(club_id)), false, amount, date(today))
}

pub fn Association.pay_in(self, club_id: Str, amount: Amount, on: Str = today) {
  @treasurer.send(@paying_in(club_id, amount, on))
}

pub fn Association.pay_out(self, club_id: Str, amount: Amount) {
  @treasurer.send(@paying_out(club_id, amount))
}

pub fn Association.strike_out_latest(self) {
  @treasurer.send(Server.payments.strike_out(@season, @movements()[0].id))
}

pub fn address_of(shown: Match) -> Text { "/seasons/{shown.season_id}/matches/{shown.id}" }

pub fn standing_of(person: TestClient, shown: Match) -> Seen<Standing> {
  Seen.of(person.send(Server.schedule.one(shown.season_id, shown.id)).result.standing)
}

// Gives a result, from a screen that's up to date.
pub fn report(person: TestClient, shown: Match, outcome: Outcome) {
  person.send(Server.results.record(standing_of(person, shown), outcome))
}

pub fn dispute(person: TestClient, shown: Match, reason: Reason) {
  person.send(Server.results.dispute(standing_of(person, shown), reason))
}

pub fn withdraw(person: TestClient, shown: Match, club_id: Str) {
  claimed = side_of(person, shown, club_id).claimed else panic("the club has claimed")
  person.send(Server.trips.withdraw(Seen.of(claimed)))
}

// What the person would be agreeing to.
pub fn question_for(person: TestClient, shown: Match) -> Seen<Question> {
  page = person.send(Server.schedule.one(shown.season_id, shown.id))
  Seen.of(page.result.question else panic("they're being asked"))
}

// Whether the text is anywhere on the screen.
pub fn says(tab: BrowserTab, text: Str) -> Bool { tab.has_text(css("body"), text) }

// The rows of the table that has this label, or of the only one, with a bar between their cells.
pub fn rows(tab: BrowserTab, label: Str = "") -> List<Text> {
  within = if label.is_empty() { "table" } else { "table[aria-label='{label}']" }
  width = max(1, tab.count(css("{within} tbody tr:first-child td")))
  tab.texts(css("{within} tbody td")).chunks(width).map(cells => cells.join(" | "))
}

// Each cell of the table whose row goes missing when its text is searched for.
pub fn cells_not_found(tab: BrowserTab) -> List<Text> {
  var missed = List<Text>()
  for number, row in rows(tab) {
    tab.type(css("input[type=search]"), "")
    for cell in tab.texts(css("tbody tr:nth-child({number + 1}) td")) {
      tab.type(css("input[type=search]"), cell)
      if not rows(tab).has(row) { missed.push(cell) }
    }
  }

  missed
}
