// Draws up a league's fixtures in one go, so that the treasurer needn't enter each of them.
import calls
import time
import server/backend { Staff, Tx }
import ./calendar
import ./conditions
import ./matches
import ./records { Division }
import ./seasons
import ./state { MatchKey, State }

pub type DaysApart = Int where 1 <= it <= 60, "Enter a number of days from 1 to 60."

pub data Plan {
  club_ids: List<Text>,
  first_date: time.Date,
  days_apart: DaysApart,
  has_return_matches: Bool,
  division: Division = "",
}

// A league's matches grow with the square of its clubs, and one call adds them all.
const max_clubs = 30

// Returns how many matches it added. If any of them is already listed, it adds none.
export mutation draw(_: Staff, edit db: State, edit tx: Tx, season_id: Int, plan: Plan) -> Int {
  _ = seasons.find_open(db, season_id)
  ids = Set.of(plan.club_ids).keys()
  if not (2 <= ids.size <= max_clubs) { fail calls.invalid("Choose from 2 to {max_clubs} clubs.") }

  all_rounds = rounds(ids.size, plan.has_return_matches)
  for number, round in all_rounds {
    invariant only_adds_matches(old db, db)

    date = date_of(plan, number)
    for (home, away) in round {
      invariant only_adds_matches(old db, db)

      details = matches.Details {
        date,
        home_id: ids[home],
        away_id: ids[away],
        venue_id: none,
        division: plan.division,
      }

      matches.insert(edit db, season_id, tx.new_id(), details)
    }
  }

  all_rounds.sum(round => round.size)
}

// The first round's number is 0.
fn date_of(plan: Plan, round: Int) -> time.Date {
  if plan.first_date.plus_days(round * plan.days_apart) is some(date)
      and calendar.has_allowed_year(date) {
    return date
  }

  fail calls.invalid(
    "Every round has to be in a year {calendar.allowed_years}.",
    field: "first_date",
  )
}

// Each pair is the home club's position and then the away club's. The return matches come last.
fn rounds(club_count: Int, has_return_matches: Bool) -> List<List<(Int, Int)>> {
  // With an odd number of clubs, the one that's drawn against the spare seat has a rest.
  seats = club_count + club_count % 2
  first_half = List.filled_by(seats - 1, number => {
    pairings(seats, number).filter(((home, away)) => home < club_count and away < club_count)
  })

  if not has_return_matches { return first_half }
  first_half + first_half.map(round => round.map(((home, away)) => (away, home)))
}

// The clubs sit in a circle that turns each round, with the last one in the middle. Every other
// pair is swapped, so that each club is at home about half the time.
fn pairings(seats: Int, round: Int) -> List<(Int, Int)> {
  circle = seats - 1
  List.filled_by(seats / 2, step => {
    one = (round + step) % circle
    other = if step == 0 { circle } else { (round + circle - step) % circle }
    is_swapped = (if step == 0 { round } else { step }) % 2 == 1
    if is_swapped { (other, one) } else { (one, other) }
  })
}

// Whether the matches that were listed are as they were, and no new one is listed twice or has a
// wrong year.
spec fn only_adds_matches(before: State, after: State) -> Bool {
  every key: MatchKey {
    identical(after.matches.row(key), before.matches.row(key))
      or (before.matches.row(key) is none
        and after.matches.row(key) is some(added)
        and calendar.has_allowed_year(added.date)
        and conditions.has_no_twin(after, key, added))
  }
}
