// The treasurer's list of clubs.
import calls
import editing { Draft }
import ../../src/clubs { Club }
import ./layout { Field, FormButtons, FormDialog }
import ./setup { SetupHeader, SetupRow }
import ./shell { Shell }

view ClubsScreen() at "/clubs" in Shell {
  live all_clubs = await Server.clubs.list()
  var is_adding = false

  <title>"Clubs"</title>
  <SetupHeader add="Add a club" on.add={@is_adding = true}/>
  if @all_clubs.is_empty() { <p class="empty">"There are no clubs yet."</p> }
  <ul class="list">
    for club in @all_clubs { <ClubRow club={club}/> }
  </ul>
  if @is_adding { <ClubDialog club={none} on.close={@is_adding = false}/> }
}

view ClubRow(club: Club) {
  live decision = calls.deciding_on(club)
  var is_editing = false

  <SetupRow
    name={club.details.name}
    detail={club.details.town}
    on.edit={@is_editing = true}
    on.remove={await Server.clubs.remove(@decision.seen)}
  >
    if @is_editing { <ClubDialog club={club} on.close={@is_editing = false}/> }
  </SetupRow>
}

// Adds a club, or else edits the one that's given.
view ClubDialog(club: Club?, on.close) {
  var draft = Draft.of(club?.details)

  <FormDialog title={if club is none { "New club" } else { "Edit club" }} on.close={on.close()}>
    <form
      edits={edit @draft}
      key={club?.id}
      on.submit={
        if club is some(saved) {
          await Server.clubs.update(saved.id, form)
        } else {
          _ = await Server.clubs.add(form)
        }
        on.close()
      }
    >
      <Field label="Name" value={edit @draft.name} required autofocus/>
      <Field label="Town" hint="Where it plays at home." value={edit @draft.town} required/>
      <FormButtons on.cancel={on.close()}/>
    </form>
  </FormDialog>
}
