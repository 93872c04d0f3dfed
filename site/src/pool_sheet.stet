// The pool as a spreadsheet, for a committee's papers.
import browser
import csv
import extra/text_order
import ../../share/money { Jmd }
import ../../src/overview { ClubLine, Overview }
import ../../src/payments { Position }

const headings: List<Text> = [
  "Club",
  "Matches played",
  "Allowed trips",
  "Fair share",
  "Own wasted journeys",
  "Charged for no-shows",
  "Pays in",
  "Draws out",
  "Paid in",
  "Drawn",
  "Left to pay",
  "Left to draw",
]

pub fn pool_sheet(page: Overview) -> File {
  var sheet = csv.Writer.for_people(',', [:words])
  sheet.write_row(headings)
  for (club_id, club) in clubs_in(page) {
    line = page.lines.first_where(it => it.club_id == club_id)
    position = page.positions.first_where(it => it.club_id == club_id)
    sheet.write_cell(club)
    sheet.write_cell("{line?.played else 0}")
    for amount in amounts(line, position) { sheet.write_cell("{amount}") }
    sheet.end_row()
  }

  // Excel needs the byte-order mark to read letters outside ASCII.
  File(["\u{feff}{sheet.take_text()}"], "{page.season.name} pool.csv")
}

// The id and the name of each club that has a match that counts or a payment, in order of name.
fn clubs_in(page: Overview) -> List<(Text, Text)> {
  var clubs = Set.of(
    page.lines.map(it => (it.club_id, it.club)) + page.positions.map(it => (it.club_id, it.club))
  ).keys()
  text_order.sort_by(edit clubs, it => it.1)
  clubs
}

fn amounts(line: ClubLine?, position: Position?) -> List<Jmd> {
  (balance, left) = (line?.balance else 0, position?.left else 0)
  [
    line?.allowed else 0,
    line?.share else 0,
    line?.refunded else 0,
    line?.charged else 0,
    max(-balance, 0),
    max(balance, 0),
    position?.paid_in else 0,
    position?.drawn else 0,
    max(-left, 0),
    max(left, 0),
  ]
}
