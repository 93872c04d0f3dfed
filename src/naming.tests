// Types the same symbols in two ways, and checks everything that compares names.
import time
import unicode
import ./conditions
import ./matches
import ./records { Division, Fixture }
import ./samples

table Symbol | spelling: Str {
  one        | "1"
  two        | "2"
  apostrophe | "'"
  u          | "u"
  e          | "e"
  e_acute    | "é"
  hyphen     | "-"
}

table Apostrophe | spelling: Str {
  straight       | "'"
  closing        | "’"
  opening        | "‘"
  modifier       | "ʼ"
  grave          | "`"
  acute          | "´"
}

table Gap  | spelling: Str {
  closed   | ""
  space    | " "
  double   | "  "
  no_break | "\u{a0}"
  tab      | "\t"
}

// These show as nothing, and come along with text that's pasted.
table Mark    | spelling: Str {
  plain       | ""
  zero_width  | "\u{200b}"
  soft_hyphen | "\u{ad}"
  direction   | "\u{200e}"
}

// `gap` comes before the symbol.
data Style { gap: Gap, mark: Mark, is_upper: Bool, apostrophe: Apostrophe }
data TypedTwice { symbol: Symbol, first: Style, second: Style }

fn typed(symbol: Symbol, style: Style) -> Text {
  cased = if style.is_upper { unicode.upper(symbol.spelling) } else { Text(symbol.spelling) }
  shaped = cased.replace("'", style.apostrophe.spelling)
  "{style.mark.spelling}{style.gap.spelling}{style.mark.spelling}{shaped}"
}

// Whether `other` is refused as a second name, as a second match, and by the store's rule.
fn refusals(saved: Str, other: Str) -> List<Bool> {
  (some(division), some(other_division)) =
    (Division.of(saved), Division.of(other)) else panic("those are short")
  date = time.Date.of(2026, 12, 5) else never
  listed = Fixture { date, home_id: "0", away_id: "1", venue_id: none, division }
  again = Fixture { ..listed, division: other_division }
  var before = samples.saved([])
  before.matches.put((1, "listed"), listed)
  var after = copy before
  after.matches.put((1, "again"), again)
  is_against_rule = not conditions.lists_matches_once(before, after)
  [
    check_is_free("club", 2, other, [(1, Text(saved))]) fails _,
    matches.insert(edit before, 1, "again", matches.Details(again)) fails _,
    is_against_rule,
  ]
}

test "names and divisions clash just when they read alike" (drawn: List<TypedTwice>, end: Gap) {
  symbols = drawn[..min(drawn.size, 6)]
  first = symbols.map(it => typed(it.symbol, it.first)).join("") + end.spelling
  second = symbols.map(it => typed(it.symbol, it.second)).join("")
  has_same_numbers = every i in 1..symbols.size {
    if symbols[i - 1].symbol is :one | :two and symbols[i].symbol is :one | :two {
      (symbols[i].first.gap is :closed) == (symbols[i].second.gap is :closed)
    }
  }

  expect refusals(first, second) == List.filled(3, has_same_numbers)
  expect refusals(first, "{second}B") == [false, false, false]
  expect refusals("{first}1 2", "{second}12") == [false, false, false]
}

test "any other spelling is a different name" (
  first: List<Symbol>,
  second: List<Symbol>,
  style: Style,
) {
  (one, other) = (first[..min(first.size, 3)], second[..min(second.size, 3)])
  spellings = [one, other].map(symbols => symbols.map(it => typed(it, style)).join(""))
  expect refusals(spellings[0], spellings[1]) == List.filled(3, one == other)
}

test "a gap between two symbols only counts if both are digits" {
  (left, right) = (each(Symbol.all), each(Symbol.all))
  is_same = left is not :one | :two or right is not :one | :two
  expect refusals("{left.spelling} {right.spelling}", "{left.spelling}{right.spelling}")
    == List.filled(3, is_same)
}

test "a name that an earlier release saved twice can be kept, but not given to another" {
  names: List<(Int, Text)> = [(1, "St Ann's"), (2, "StAnn's"), (3, "Hanover")]
  check_is_free("club", 2, "StAnn's", names)
  check_is_free("club", 2, "St Ann's Bay", names)
  expect check_is_free("club", 2, "St Ann's", names) fails _
  expect check_is_free("club", each(3, 4), "StAnn's", names) fails _
}
