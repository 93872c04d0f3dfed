import test_tabs { css }
import server/scenarios
import ./account { signed_in }
import ./main { play }
import ./people { without_club }

with scenarios

test "the treasurer adds, renames and removes clubs" with test_tabs {
  play(() => {
    tab = signed_in("admin").open_tab("/clubs")
    expect tab.is_visible("There are no clubs yet.")
    for (name, town) in [("Portland Petrels", "Port Antonio"), ("Kingston Comets", "Kingston")] {
      tab.click("Add a club")
      tab.type("Name", name)
      tab.type("Town", town)
      tab.click("Save")
    }

    expect tab.texts(css(".list strong")) == ["Kingston Comets", "Portland Petrels"]
    tab.click("Edit Kingston Comets")
    tab.type("Name", "Waterhouse Comets")
    tab.click("Save")
    expect tab.texts(css(".list strong")) == ["Portland Petrels", "Waterhouse Comets"]

    tab.click("Remove Portland Petrels")
    tab.click("Remove")
    expect tab.texts(css(".list strong")) == ["Waterhouse Comets"]
  })
}

test "two clubs can't share a name, however it's typed" {
  play(() => {
    treasurer = signed_in("admin")
    _ = treasurer.send(Server.clubs.add(Details { name: "Comets", town: "Kingston" }))
    expect treasurer.send(Server.clubs.add(Details { name: " comets", town: "Lucea" })) fails e
      and e.message == "There's already a club with that name."

    petrels = Details { name: "Petrels", town: "Lucea" }
    id = treasurer.send(Server.clubs.add(petrels))
    renaming = Server.clubs.update(id, Edit.of(petrels, Details { ..petrels, name: "COMETS" }))
    expect treasurer.send(renaming) fails e
      and e.message == "There's already a club with that name."
  })
}

test "a missing space or another apostrophe doesn't make a new club" {
  play(() => {
    treasurer = signed_in("admin")
    _ = treasurer.send(Server.clubs.add(Details { name: "St Ann's", town: "Ocho Rios" }))
    hanover = Details { name: "Hanover", town: "Lucea" }
    id = treasurer.send(Server.clubs.add(hanover))
    expect treasurer.send(Server.clubs.add(Details { ..hanover, name: "StAnn's" })) fails e
      and e.message == "There's already a club with that name."
    renaming = Server.clubs.update(id, Edit.of(hanover, Details { ..hanover, name: "St Ann‘s" }))
    expect treasurer.send(renaming) fails e
      and e.message == "There's already a club with that name."
  })
}

test "nobody but the treasurer can add a club" {
  play(() => {
    adding = Server.clubs.add(Details { name: "Comets", town: "Kingston" })
    expect without_club("mal").send(adding) fails e and e.kind is :forbidden
  })
}
