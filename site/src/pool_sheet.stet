// The pool as a spreadsheet, for a committee's papers.
import browser
import csv
import ../../src/overview { Overview }

const headings: List<Text> = [
  "Club",
  "Matches played",
  "Allowed trips",
  "Fair share",
  "Own wasted journeys",
  "Charged for no-shows",
  "Pays in",
  "Draws out",
]

pub fn pool_sheet(page: Overview) -> File {
  var sheet = csv.Writer.for_people(',', [:words])
  sheet.write_row(headings)
  for line in page.lines {
    sheet.write_cell(line.club)
    sheet.write_cell("{line.played}")
    for amount in [
      line.allowed,
      line.share,
      line.refunded,
      line.charged,
      max(-line.balance, 0),
      max(line.balance, 0),
    ] {
      sheet.write_cell("{amount}")
    }

    sheet.end_row()
  }

  // Excel needs the byte-order mark to read letters outside ASCII.
  File(["\u{feff}{sheet.take_text()}"], "{page.season.name} pool.csv")
}
