// The treasurer's list of accounts, and of which club each person is the secretary of.
import editing { Draft }
import icons { Icon }
import extra/data_table
import widgets/menus
import widgets/toasts
import ../../src/account
import ../../src/clubs { Club }
import ../../src/people { Person }
import ../../src/roles { Role }
import ./layout { Field, FormButtons, FormDialog, Pages }
import ./setup { SetupHeader }
import ./shell { Shell }

view PeopleScreen() at "/people" in Shell {
  live everyone = await Server.people.list()
  live all_clubs = await Server.clubs.list()
  live me = await Server.account.me()
  live columns = [
    data_table.column("name", "Name", also_shows: ["email"]),
    data_table.column("role", "Role"),
    data_table.column("club", "Secretary of"),
    data_table.actions_column("Changes"),
  ]
  live table = data_table.table(@everyone, person => person.id, @columns, default_sort: "name")
  var is_inviting = false
  var appointing_id: Text? = none

  <title>"People"</title>
  <SetupHeader add="Invite someone" on.add={@is_inviting = true}/>
  <data_table.Table table={@table} label="People">
    view cell(person, field) {
      match field {
        "name" => <span class="two-lines">{person.name}<small>{person.email}</small></span>
        "role" => <RoleBadges person={person}/>
        "club" => <button
          class="link"
          aria-label="Choose a club for {person.email}"
          on.click={@appointing_id = person.id}
        >
          {person.club else "Choose a club"}
        </button>
        else => if person.may_change { <PersonMenu person={person} is_admin={@me.is_admin}/> }
      }
    }
  </data_table.Table>
  <Pages table={@table}/>
  if @is_inviting {
    <InviteDialog choices={@all_clubs} is_admin={@me.is_admin} on.close={@is_inviting = false}/>
  }
  if @everyone.first_where(it => it.id == @appointing_id) is some(person) {
    <AppointDialog person={person} choices={@all_clubs} on.close={@appointing_id = none}/>
  }
}

view RoleBadges(person: Person) {
  <span class="row">
    match person.role {
      :admin => "Admin"
      :treasurer => "Treasurer"
      :member if person.club is none => <span class="badge warning">"Waiting for a club"</span>
      :member => "Secretary"
    }
    if person.is_invited { <span class="badge">"Invited"</span> }
    if person.is_disabled { <span class="badge danger">"Disabled"</span> }
  </span>
}

view PersonMenu(person: Person, is_admin: Bool) {
  <menus.Menu class="ghost icon" aria-label="Change {person.email}">
    view label() { <Icon name={icons.ellipsis}/> }
    for role in Role.all.filter(it => is_admin and it != person.role) key role {
      <menus.MenuItem on.click={await Server.people.set_role(person.id, role)}>
        "Make {role.name}"
      </menus.MenuItem>
    }
    <menus.MenuItem on.click={await Server.people.set_disabled(person.id, not person.is_disabled)}>
      if person.is_disabled { "Enable" } else { "Disable" }
    </menus.MenuItem>
    if person.is_invited {
      <menus.MenuItem on.click={await Server.people.withdraw(person.id)}>
        "Withdraw the invitation"
      </menus.MenuItem>
    }
  </menus.Menu>
}

view AppointDialog(person: Person, choices: List<Club>, on.close) {
  var draft = Draft.of(person.club_id)

  <FormDialog title="{person.name}'s club" on.close={on.close()}>
    <form
      edits={edit @draft}
      key={person.id}
      on.submit={
        await Server.people.set_club(person.id, form)
        on.close()
      }
    >
      <label>
        "Secretary of"
        <select value={edit @draft}><ClubOptions choices={choices}/></select>
      </label>
      <p class="muted">"{person.email} will be able to claim for this club, and for no other."</p>
      <FormButtons on.cancel={on.close()}/>
    </form>
  </FormDialog>
}

view InviteDialog(choices: List<Club>, is_admin: Bool, on.close) {
  <FormDialog title="Invitation" on.close={on.close()}>
    <form
      on.submit={
        await Server.people.invite(form)
        toasts.show("We've emailed them a link.", kind: :success)
        on.close()
      }
    >
      <Field label="Their name" name="name" required autocomplete="off" autofocus/>
      <Field label="Their email" name="email" type="email" required autocomplete="off"/>
      <label>
        "Secretary of"
        <select name="club_id"><ClubOptions choices={choices}/></select>
      </label>
      <label>
        "Their role"
        <select name="role">
          for role in Role.all.filter(it => is_admin or it is :member) key role {
            <option value={role}>{role.name}</option>
          }
        </select>
      </label>
      if is_admin {
        <p class="muted">"An admin can demote or disable any other admin, including you."</p>
      }
      <FormButtons save="Invite" on.cancel={on.close()}/>
    </form>
  </FormDialog>
}

view ClubOptions(choices: List<Club>) {
  <option value="">"No club"</option>
  for club in choices { <option value={club.id}>{club.details.name}</option> }
}
