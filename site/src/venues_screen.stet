// The treasurer's list of neutral venues.
import calls
import editing { Draft }
import ../../src/venues { Venue }
import ./layout { Field, FormButtons, FormDialog }
import ./setup { SetupHeader, SetupRow }
import ./shell { Shell }

view VenuesScreen() at "/venues" in Shell {
  live all_venues = await Server.venues.list()
  var is_adding = false

  <title>"Venues"</title>
  <SetupHeader add="Add a venue" on.add={@is_adding = true}/>
  <p class="muted">"These are courts that are no club's home, so both clubs travel to them."</p>
  if @all_venues.is_empty() { <p class="empty">"There are no neutral venues."</p> }
  <ul class="list">
    for venue in @all_venues { <VenueRow venue={venue}/> }
  </ul>
  if @is_adding {
    <VenueDialog venue={none} on.close={@is_adding = false}/>
  }
}

view VenueRow(venue: Venue) {
  live decision = calls.deciding_on(venue)
  var is_editing = false

  <SetupRow
    name={venue.name}
    on.edit={@is_editing = true}
    on.remove={await Server.venues.remove(@decision.seen)}
  >
    if @is_editing {
      <VenueDialog venue={venue} on.close={@is_editing = false}/>
    }
  </SetupRow>
}

// Adds a venue, or else renames the one that's given.
view VenueDialog(venue: Venue?, on.close) {
  var draft = Draft.of(venue?.name)

  <FormDialog title={if venue is none { "New venue" } else { "Edit venue" }} on.close={on.close()}>
    <form
      edits={edit @draft}
      key={venue?.id}
      on.submit={
        if venue is some(saved) {
          await Server.venues.rename(saved.id, form)
        } else {
          _ = await Server.venues.add(form)
        }
        on.close()
      }
    >
      <Field label="Name" value={edit @draft} required autofocus/>
      <FormButtons on.cancel={on.close()}/>
    </form>
  </FormDialog>
}
