import calls { Edit }
import test_tabs { BrowserTab, css }
import server/scenarios
import ./helpers { association, date }
import ./main { play }

with scenarios

// The names of the matches that the search lists.
fn search(tab: BrowserTab, typed: Str) -> List<Text> {
  tab.type(css("input[type=search]"), typed)
  tab.texts(css("tbody a"))
}

test "a search for a match's name or its date finds it" with test_tabs {
  play(() => {
    it = association()
    first = it.add_match(it.portland, it.kingston, on: "2026-10-03")
    second = it.add_match(it.kingston, it.portland, on: "2026-11-21")
    _ = it.add_match(it.kingston, it.hanover, on: "2026-11-28")
    tab = it.pat.open_tab("/seasons/{it.season}/matches")
    both: List<Text> = ["Portland v Kingston", "Kingston v Portland"]
    for typed in both + ["portland v kingston", "Kingston Portland"] {
      expect search(tab, typed) == both
    }

    expect search(tab, "Sat 3 Oct 2026") == ["Portland v Kingston"]
    expect search(tab, "2026-11-28") == ["Kingston v Hanover"]

    // With no "Nov" in a date, only a match's name has a "v".
    for (shown, day) in [(first, "2026-12-05"), (second, "2026-12-19")] {
      moving = Edit.of(shown.details, matches.Details { ..shown.details, date: date(day) })
      _ = it.treasurer.send(Server.matches.update(it.season, shown.id, moving))
    }

    tab.reload()
    for name in both { expect search(tab, name) == both }
    expect search(tab, "Sat 5 Dec 2026") == ["Portland v Kingston"]
  })
}
