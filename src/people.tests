import calls { Seen }
import test_tabs { css, open_tab }
import server/scenarios { TestClient, anonymous, becomes_true, checkpoint }
import ./account { mailed_code, sign_in_by_form, signed_in }
import ./helpers { add_club, address_of, association, says }
import ./main { play }
import ./people
import ./reset
import ./roles { Role }

// Returns someone whom the admin has invited, and their account's id.
pub fn invited(name: Str, role: Role = :member, club_id: Text? = none) -> (TestClient, Text) {
  (admin, since) = (signed_in("admin"), checkpoint())
  admin.send(Server.people.invite(name, "{name}@example.com", role, club_id))
  anonymous().send(Server.reset.set_password(mailed_code(name, since), "a-password"))
  (signed_in(name), id_of(admin, name))
}

pub fn secretary_of(club_id: Text, name: Str) -> TestClient { invited(name, club_id: club_id).0 }

// A member who has accepted an invitation, and is waiting for a club.
pub fn without_club(name: Str) -> TestClient { invited(name).0 }

pub fn id_of(staff: TestClient, name: Str) -> Text {
  everyone = staff.send(Server.people.list())
  copy (everyone.first_where(it => it.email == "{name}@example.com") else panic("not listed")).id
}

test "an admin invites someone as treasurer, demotes them, and disables them"
    with scenarios, test_tabs {
  play(() => {
    (office, since) = (signed_in("admin").open_tab("/people"), checkpoint())
    office.click("Invite someone")
    office.type("Their name", "ann")
    office.type("Their email", "ann@example.com")
    office.type("Their role", "treasurer")
    office.click("Invite")
    anonymous().send(Server.reset.set_password(mailed_code("ann", since), "a-password"))

    ann = signed_in("ann")
    expect ann.send(Server.people.list()).size == 2
    office.click("Change ann@example.com")
    office.click("Make member")
    expect ann.send(Server.people.list()) fails e and e.kind is :forbidden
    office.click("Change ann@example.com")
    office.click("Disable")
    expect ann.send(Server.people.list()) fails e and e.kind is :signed_out
  })
}

test "a treasurer can't give a role, or change their equals or an admin" with scenarios {
  play(() => {
    ((ann, _), _) = (invited("ann", :treasurer), invited("bo", :treasurer))
    inviting = Server.people.invite("cy", "cy@example.com", :treasurer, none)
    expect ann.send(inviting) fails e and e.kind is :forbidden
    for person in ann.send(Server.people.list()) {
      expect ann.send(Server.people.set_disabled(person.id, true)) fails e and e.kind is :forbidden
    }
  })
}

test "an admin can disable another, even the first, but not themselves" with scenarios {
  play(() => {
    ((ann, ann_id), first) = (invited("ann", :admin), signed_in("admin"))
    ann.send(Server.people.set_disabled(id_of(ann, "admin"), true))
    expect first.send(Server.people.list()) fails e and e.kind is :signed_out
    expect ann.send(Server.people.set_disabled(ann_id, true)) fails e and e.kind is :forbidden
  })
}

test "someone who is invited with no club waits until the treasurer gives them one"
    with scenarios, test_tabs {
  play(() => {
    treasurer = signed_in("admin")
    _ = add_club(treasurer, "Portland", "Port Antonio")
    newcomer = open_tab("/")
    _ = invited("pat")
    sign_in_by_form(newcomer, "pat", "a-password")
    expect says(newcomer, "The treasurer hasn't given you a club yet.")

    office = treasurer.open_tab("/people")
    office.click("Choose a club for pat@example.com")
    office.type("Secretary of", "Portland")
    office.click("Save")
    expect office.has_text(css("tr", showing: "pat@example.com"), "Portland")
    expect becomes_true(15s, () => not says(newcomer, "hasn't given you a club"))
  })
}

test "a stranger can't join, and a secretary who's invited sees their club's match"
    with scenarios, test_tabs {
  play(() => {
    it = association()
    shown = it.claimed_match()
    (tab, since) = (open_tab("/"), checkpoint())
    expect tab.texts(css("main button, main a")) == ["Sign in", "Forgot your password?"]
    joining = Server.account.join("mal", "mal@example.com", "a-password", none)
    expect anonymous().send(joining) fails e and e.message == "You need an invitation to join."

    it.treasurer.send(Server.people.invite("Pam", "pam@example.com", :member, it.portland))
    tab.visit("/reset#{mailed_code("pam", since)}")
    tab.type("Password", "a-password")
    tab.click("Set password")
    tab.click("Sign in with it")
    sign_in_by_form(tab, "pam", "a-password")
    tab.visit(address_of(shown))
    expect says(tab, "Kingston v Portland") and tab.is_visible("Edit the claim")
    expect since.outgoing_calls("MAIL mal@example.com").is_empty()
  })
}

test "a secretary can't move themselves to another club" with scenarios {
  play(() => {
    it = association()
    moving = Edit.of(some(it.kingston), some(it.hanover))
    expect it.kim.send(Server.people.set_club(id_of(it.treasurer, "kim"), moving)) fails e
      and e.kind is :forbidden
  })
}

test "a club's secretaries are left waiting when it's removed" with scenarios {
  play(() => {
    it = association()
    club = it.kim.send(Server.account.me()).club else panic("Kim has a club")
    it.treasurer.send(Server.clubs.remove(Seen.of(club)))
    expect it.kim.send(Server.account.me()).is_waiting
    expect not it.pat.send(Server.account.me()).is_waiting
  })
}
