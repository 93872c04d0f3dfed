import test_tabs { css }
import server/scenarios
import ./account { signed_in }
import ./helpers { says }
import ./main { play }
import ./people { without_club }

with scenarios

test "the treasurer starts, renames and removes seasons" with test_tabs {
  play(() => {
    tab = signed_in("admin").open_tab("/seasons")
    for name in ["2026 League", "2027 Leage"] {
      tab.click("Start a season")
      tab.type("Name", name)
      tab.click("Save")
    }

    tab.click("Edit 2027 Leage")
    tab.type("Name", "2026 league")
    tab.click("Save")
    expect says(tab, "There's already a season with that name.")
    tab.type("Name", "2027 League")
    tab.click("Save")
    expect tab.texts(css(".list strong")) == ["2027 League", "2026 League"]

    tab.click("Remove 2026 League")
    tab.click("Remove")
    expect tab.texts(css(".list strong")) == ["2027 League"]
  })
}

test "a removed season's number isn't used again, so an old link can't lead to another" {
  play(() => {
    treasurer = signed_in("admin")
    first = treasurer.send(Server.seasons.start("Mistake"))
    treasurer.send(Server.seasons.remove(Seen.of(Season { id: first, name: "Mistake" })))
    expect treasurer.send(Server.seasons.start("2027")) != first
  })
}

test "a stranger sees no seasons, and can't start one" {
  play(() => {
    _ = signed_in("admin").send(Server.seasons.start("2027"))
    stranger = without_club("mal")
    expect stranger.send(Server.seasons.list()).is_empty()
    expect stranger.send(Server.seasons.start("Mine")) fails e and e.kind is :forbidden
  })
}
