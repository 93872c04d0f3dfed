// The association's calendar.
import calls
import time
import ../share/dates

// Jamaica is five hours behind UTC all year round.
pub fn today(now: Moment) -> time.Date {
  // A day begins at 05:00 UTC. This covers any clock from 1970 to about the year 9900.
  claim if 0 <= now.ms() < 250_000_000_000_000 {
    5 * 3_600_000 <= now.ms() - result.start_of_day().ms() < 29 * 3_600_000
  }

  time.date(now - 5h)
}

pub fn check_has_come(match_day: time.Date, now: Moment) {
  if match_day > today(now) {
    fail calls.invalid("That match isn't until {dates.day(match_day)}.")
  }
}

// A match or a payment in any other year is a slip of the finger.
pub fn has_allowed_year(date: time.Date) -> Bool { 2000 <= date.year <= 2099 }

pub const allowed_years = "from 2000 to 2099"

pub fn check_year(date: time.Date) {
  claim succeeds == (2000 <= date.year <= 2099)

  if not has_allowed_year(date) {
    fail calls.invalid("The year has to be {allowed_years}.", field: "date")
  }
}

test "a day ends at midnight in Jamaica" {
  (evening, midnight) = (time.parse("2027-07-03T04:59:59Z"), time.parse("2027-07-03T05:00:00Z"))
  expect evening.map(it => "{today(it)}") == "2027-07-02"
  expect midnight.map(it => "{today(it)}") == "2027-07-03"
}
