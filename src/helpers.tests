// What the scenes share.
import test_tabs { BrowserTab, css }
import server/scenarios { TestClient }
import ./account { signed_in }
import ./clubs
import ./people { secretary_of }

// The treasurer, three clubs by their ids, and a secretary for each of those.
pub data Association {
  treasurer: TestClient,
  kingston: Text,
  portland: Text,
  hanover: Text,
  kim: TestClient,
  pat: TestClient,
  hal: TestClient,
}

pub fn association() -> Association {
  treasurer = signed_in("admin")
  kingston = add_club(treasurer, "Kingston", "Half Way Tree")
  portland = add_club(treasurer, "Portland", "Port Antonio")
  hanover = add_club(treasurer, "Hanover", "Lucea")
  Association {
    kim: secretary_of(kingston, "kim"),
    pat: secretary_of(portland, "pat"),
    hal: secretary_of(hanover, "hal"),
    treasurer,
    kingston,
    portland,
    hanover,
  }
}

pub fn add_club(treasurer: TestClient, name: Str, town: Str) -> Text {
  treasurer.send(Server.clubs.add(clubs.Details { name, town }))
}

// Whether the text is anywhere on the screen.
pub fn says(tab: BrowserTab, text: Str) -> Bool { tab.has_text(css("body"), text) }
