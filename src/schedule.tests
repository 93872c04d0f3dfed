import calls { Edit }
import test_tabs { BrowserTab, css }
import time
import server/scenarios
import ./helpers { add_club, association, cells_not_found, date, rows }
import ./main { play }
import ./records { Division, Name, Outcome }

with scenarios

// The names of the matches that the search lists.
fn search(tab: BrowserTab, typed: Str) -> List<Text> {
  tab.type(css("input[type=search]"), typed)
  tab.texts(css("tbody a"))
}

test "a search for a match's name or its date finds it" with test_tabs {
  play(() => {
    it = association()
    first = it.add_match(it.portland, it.kingston, on: "2026-10-03")
    second = it.add_match(it.kingston, it.portland, on: "2026-11-21")
    _ = it.add_match(it.kingston, it.hanover, on: "2026-11-28")
    tab = it.pat.open_tab("/seasons/{it.season}/matches")
    both: List<Text> = ["Portland v Kingston", "Kingston v Portland"]
    for typed in both + ["portland v kingston", "Kingston Portland"] {
      expect search(tab, typed) == both
    }

    expect search(tab, "Sat 3 Oct 2026") == ["Portland v Kingston"]
    expect search(tab, "2026-11-28") == ["Kingston v Hanover"]

    // With no "Nov" in a date, only a match's name has a "v".
    for (shown, day) in [(first, "2026-12-05"), (second, "2026-12-19")] {
      moving = Edit.of(shown.details, matches.Details { ..shown.details, date: date(day) })
      _ = it.treasurer.send(Server.matches.update(it.season, shown.id, moving))
    }

    tab.reload()
    for name in both { expect search(tab, name) == both }
    expect search(tab, "Sat 5 Dec 2026") == ["Portland v Kingston"]
  })
}

type DayOfCentury = Int where 0 <= it < 36_525

fn check_each_cell_finds_it(club: Name, division: Division, day: time.Date, outcome: Outcome?) {
  play(() => {
    it = association()
    details = matches.Details {
      date: day,
      home_id: add_club(it.treasurer, club, "Ocho Rios"),
      away_id: it.portland,
      venue_id: none,
      division,
    }

    id = it.treasurer.send(Server.matches.add(it.season, details))
    if outcome is some(known) and day.year < 2027 {
      it.record(matches.Match { season_id: it.season, id, details }, known)
    }

    tab = it.pat.open_tab("/seasons/{it.season}/matches")
    expect rows(tab).size == 1
    expect cells_not_found(tab) == []
  })
}

test "whatever the list writes about a match, a search for that finds it" (
  club: Name,
  division: Division,
  day: DayOfCentury,
  outcome: Outcome?,
) with test_tabs {
  set_time_limit(2m)
  check_each_cell_finds_it(club, division, date("2000-01-01").plus_days(day) else never, outcome)
}

test "a search finds a name that's long, or has punctuation or accents" with test_tabs {
  club: Name = each(
    "St Ann’s \"A\" -B",
    "Bélé (U-21) + 50% & Co.",
    "St\u{a0}Ann\u{ad}s  Bay",
    "a b c d e f g h i j k l m n o p q r s t u w x y z 1 2 3 4 56",
  )
  check_each_cell_finds_it(club, "Women's", date("2026-09-05"), none)
}
