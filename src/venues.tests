import test_tabs { css }
import server/scenarios
import ./account { signed_in }
import ./helpers { says }
import ./main { play }

test "the treasurer adds, renames and removes a venue" with scenarios, test_tabs {
  play(() => {
    treasurer = signed_in("admin")
    _ = treasurer.send(Server.venues.add("National Arena"))
    tab = treasurer.open_tab("/venues")
    tab.click("Add a venue")
    tab.type("Name", "national arena")
    tab.click("Save")
    expect says(tab, "There's already a venue with that name.")
    tab.type("Name", "Leila Robinson")
    tab.click("Save")

    tab.click("Edit Leila Robinson")
    tab.type("Name", "National Arena")
    tab.click("Save")
    expect says(tab, "There's already a venue with that name.")
    tab.type("Name", "Leila Robinson Courts")
    tab.click("Save")
    tab.click("Remove National Arena")
    tab.click("Remove")
    expect tab.texts(css(".list strong")) == ["Leila Robinson Courts"]
  })
}

test "a missing space doesn't make a new venue" with scenarios {
  play(() => {
    treasurer = signed_in("admin")
    _ = treasurer.send(Server.venues.add("National Arena"))
    expect treasurer.send(Server.venues.add("NationalArena")) fails e
      and e.message == "There's already a venue with that name."
  })
}
