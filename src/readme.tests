// Follows the example in README.md, so change the two together.
import test_tabs { BrowserTab, css, open_tab }
import server/scenarios { checkpoint }
import ./account { mailed_code, sign_in_by_form }
import ./helpers { rows }
import ./main { play }

test "the README's example ends with the figures that it shows" with scenarios, test_tabs {
  play(() => {
    (office, since) = (open_tab("/"), checkpoint())
    sign_in_by_form(office, "admin", "a-password")
    set_up(office)

    pat = open_tab("/reset#{mailed_code("pat", since)}", browser: "private")
    pat.type("Password", "a-password")
    pat.click("Set password")
    pat.click("Sign in with it")
    sign_in_by_form(pat, "pat", "a-password")
    expect pat.texts(css(".to-do li"))
      == ["Claim for the trip, and say if it was played Against Kingston, Sat 5 Dec 2026"]
    pat.click(css(".to-do a"))
    pat.click("It was played")
    pat.click("Claim for this trip")
    pat.type("What the trip cost", "18000")
    pat.click("Save")

    pat.click("Pool")
    expect pat.texts(css(".lead dd"))[0] == "$9,000.00"
    expect rows(pat, "Working") == [
      "Kingston | 1 | $0.00 | $9,000.00 | $0.00 | Pays $9,000.00",
      "Portland | 1 | $18,000.00 | $9,000.00 | $0.00 | Draws $9,000.00",
    ]
  })
}

fn set_up(office: BrowserTab) {
  office.click("Set-up")
  for (name, town) in [("Kingston", "Half Way Tree"), ("Portland", "Port Antonio")] {
    office.click("Add a club")
    office.type("Name", name)
    office.type("Town", town)
    office.click("Save")
  }

  office.click("People")
  office.click("Invite someone")
  office.type("Their name", "Pat")
  office.type("Their email", "pat@example.com")
  office.type("Secretary of", "Portland")
  office.click("Invite")

  office.click("Seasons")
  office.click("Start a season")
  office.type("Name", "League")
  office.click("Save")

  office.click("Matches")
  office.click("Add a match")
  office.type("Date", "2026-12-05")
  office.type("Home club", "Kingston")
  office.type("Away club", "Portland")
  office.click("Save")

  office.click("Fares")
  office.type("Fare from Portland to Kingston", "20000")
  office.click("Save Portland to Kingston")
}
