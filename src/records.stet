// The rows that the server saves. A form shows the message that follows each `where`. Their earlier
// versions are in upgrades.stet.
part upgrades

import time
import ../share/money { Cost }
import ./books { Books, Payment }

pub type UserName = Text
  where not it.is_blank() and it.char_count() <= 100, "Enter a name of up to 100 characters."

pub type Name = Text
  where not it.is_blank() and it.char_count() <= 60, "Enter a name of up to 60 characters."

// A club and the town where it plays at home.
pub data Club { name: Name, town: Name }

// A season is closed once it has books. `payments` has those that stand, in the order that they
// were recorded. `revision` goes up each time that it's closed or reopened, so that a request to do
// either can't undo a later one.
pub data Season {
  name: Name,
  books: Books? = none,
  payments: List<Payment> = [],
  revision: Int = 0,
}

// A payment that no longer stands, with who struck it out and when. It says what its club was
// called, since that club may be removed.
pub data StruckOut { payment: Payment, club: Name, by_id: Text, date: time.Date }

pub type Division = Text where it.char_count() <= 40, "Keep this to 40 characters."

// A match as it was arranged. With no venue, it's on the home club's own court.
pub data Fixture {
  date: time.Date,
  home_id: Text,
  away_id: Text,
  venue_id: Text?,
  division: Division,
} where home_id != away_id

// The store's rules call these methods too, so only their own claims would notice a slip in one.

// The id of the venue, or of the club whose court it is.
pub fn Fixture.place_id(self) -> Text {
  claim if @venue_id is some(neutral_id) { result == neutral_id } else { result == @home_id }

  @venue_id else @home_id
}

pub fn Fixture.has_club(self, club_id: Str) -> Bool {
  claim result == @club_ids().has(Text(club_id))

  club_id == @home_id or club_id == @away_id
}

pub fn Fixture.club_ids(self) -> List<Text> {
  claim result.size == 2 and result[0] == @home_id and result[1] == @away_id

  [@home_id, @away_id]
}

pub fn Fixture.opponent_of(self, club_id: Str) -> Text {
  claim @has_club(result) and result != club_id

  if club_id == @home_id { @away_id } else { @home_id }
}

// Whether the club has to travel to this match.
pub fn Fixture.is_away_for(self, club_id: Str) -> Bool {
  claim if club_id == @away_id { result }
  claim if club_id == @home_id { result == (@venue_id is not none) }
  claim if not @has_club(club_id) { not result }

  club_id == @away_id or (club_id == @home_id and @venue_id is not none)
}

pub fn Fixture.has_same_journeys(self, other: Fixture) -> Bool {
  claim result == (other == Fixture { ..self, date: other.date, division: other.division })

  @home_id == other.home_id and @away_id == other.away_id and @venue_id == other.venue_id
}

// `called_off` is for when it's neither club's fault, or both's.
pub type Outcome = played | home_absent | away_absent | called_off

// The club that failed to turn up, if one did.
pub fn Fixture.absent_id(self, outcome: Outcome) -> Text? {
  claim (result == @home_id) == (outcome is :home_absent)
  claim (result == @away_id) == (outcome is :away_absent)
  claim (result is none) == (outcome is :played | :called_off)

  match outcome {
    :home_absent => @home_id
    :away_absent => @away_id
    :played | :called_off => none
  }
}

pub type Reason = Text
  where not it.is_blank() and it.char_count() <= 300, "Say what happened, in up to 300 characters."

// `club_id` is none only in a dispute from before each club had its own. See `State.club_behind`.
pub data Dispute { by_id: Text, reason: Reason, club_id: Text? = none }

// A match's result. It's final if it's the treasurer's, and otherwise `club_id` is the club that
// reported it. `id` tells it from the same result reported again. One from before clubs had to
// agree has neither, and needs no agreement.
pub data Report {
  id: Text = "",
  outcome: Outcome,
  by_id: Text,
  club_id: Text? = none,
  is_final: Bool,
  agreed_by_id: Text? = none,
  disputes: List<Dispute> = [],
} where not is_final or club_id is none

// The club that's asked to agree, if the result needs that.
pub fn Report.asked_id(self, fixture: Fixture) -> Text? {
  reporter_id = try @club_id
  if @outcome is :played or fixture.absent_id(@outcome) == reporter_id { return none }
  fixture.opponent_of(reporter_id)
}

// The club that's asked to agree, until it has agreed or disputed.
pub fn Report.awaited_id(self, fixture: Fixture) -> Text? {
  club_id = try @asked_id(fixture)
  has_answered = @agreed_by_id is not none or @disputes.any(it => it.club_id == club_id)
  if has_answered { none } else { club_id }
}

pub type Note = Text where it.char_count() <= 300, "Keep the note to 300 characters."

// What a club spent on getting to a match and back. `by_id` is the secretary who last saved it.
pub data Trip { spent: Cost, note: Note, by_id: Text }

// An entry in a claim's history. `before` is none if it was made, and `after` if it was withdrawn.
pub data ClaimChange { by_id: Text, date: time.Date, before: Cost?, after: Cost? }
