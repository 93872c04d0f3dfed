// Dates as they're written in Jamaica, whatever language a phone is set to.
import time
import zone

// As in "Sat 6 Feb 2027".
pub fn day(date: time.Date) -> Text { zone.format("%a %-d %b %Y", date.start_of_day()) }

expect time.Date.of(2027, 2, 6).map(day) == "Sat 6 Feb 2027"
