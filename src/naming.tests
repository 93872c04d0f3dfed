// Types the same words in two ways that read alike, and checks everything that compares names.
import time
import unicode
import ./conditions
import ./matches
import ./records { Division, Fixture }
import ./samples

table Word   | spelling: Str {
  under      | "Under"
  twenty_one | "21"
  womens     | "Women's"
}

table Gap  | spelling: Str {
  space    | " "
  double   | "  "
  no_break | "\u{a0}"
  tab      | "\t"
}

// These show as nothing, and come along with text that's pasted.
table Mark    | spelling: Str {
  plain       | ""
  zero_width  | "\u{200b}"
  soft_hyphen | "\u{ad}"
  direction   | "\u{200e}"
}

data Style { gap: Gap, mark: Mark, is_upper: Bool, is_curly: Bool }
data TypedTwice { word: Word, first: Style, second: Style }

fn typed(word: Word, style: Style) -> Text {
  cased = if style.is_upper { unicode.upper(word.spelling) } else { Text(word.spelling) }
  letters = if style.is_curly { cased.replace("'", "’") } else { cased }
  "{letters[..1]}{style.mark.spelling}{letters[1..]}{style.gap.spelling}{style.mark.spelling}"
}

// Whether `other` is refused as a second name, as a second match, and by the store's rule.
fn refusals(saved: Str, other: Str) -> List<Bool> {
  (some(division), some(other_division)) =
    (Division.of(saved), Division.of(other)) else panic("those are short")
  date = time.date(Moment.epoch())
  listed = Fixture { date, home_id: "0", away_id: "1", venue_id: none, division }
  again = Fixture { ..listed, division: other_division }
  var before = samples.saved([])
  before.matches.put((1, "listed"), listed)
  var after = copy before
  after.matches.put((1, "again"), again)
  is_against_rule = not conditions.lists_matches_once(before, after)
  [
    check_is_free("club", 2, other, [(1, Text(saved))]) fails _,
    matches.insert(edit before, 1, "again", matches.Details(again)) fails _,
    is_against_rule,
  ]
}

test "names and divisions clash just when they read alike" (drawn: List<TypedTwice>) {
  words = drawn[..min(drawn.size, 3)]
  first = words.map(it => typed(it.word, it.first)).join("")
  second = words.map(it => typed(it.word, it.second)).join("")
  expect refusals(first, second) == [true, true, true]
  expect refusals(first, "{second}B") == [false, false, false]
  expect refusals("{first}1 2", "{second}12") == [false, false, false]
}
