// The treasurer's list of seasons.
import calls
import editing { Draft }
import ../../src/seasons { Season }
import ./layout { Field, FormButtons, FormDialog }
import ./setup { SetupHeader, SetupRow }
import ./shell { Shell }

view SeasonsScreen() at "/seasons" in Shell {
  live all_seasons = await Server.seasons.list_to_edit()
  var is_adding = false

  <title>"Seasons"</title>
  <SetupHeader add="Start a season" on.add={@is_adding = true}/>
  <p class="muted">
    "Each season has its own matches, fares and pool. A new one starts with the last one's fares."
  </p>
  if @all_seasons.is_empty() { <p class="empty">"There are no seasons yet."</p> }
  <ul class="list">
    for season in @all_seasons { <SeasonRow season={season}/> }
  </ul>
  if @is_adding {
    <SeasonDialog season={none} on.close={@is_adding = false}/>
  }
}

view SeasonRow(season: Season) {
  live decision = calls.deciding_on(season)
  var is_editing = false

  <SetupRow
    name={season.name}
    detail={if season.is_closed { "Closed" } else { "Open" }}
    on.edit={@is_editing = true}
    on.remove={await Server.seasons.remove(@decision.seen)}
  >
    if @is_editing {
      <SeasonDialog season={season} on.close={@is_editing = false}/>
    }
  </SetupRow>
}

// Starts a season, or else renames the one that's given.
view SeasonDialog(season: Season?, on.close) {
  var draft = Draft.of(season?.name)

  <FormDialog
    title={if season is none { "New season" } else { "Edit season" }}
    on.close={on.close()}
  >
    <form
      edits={edit @draft}
      key={season?.id}
      on.submit={
        if season is some(saved) {
          await Server.seasons.rename(saved.id, form)
        } else {
          _ = await Server.seasons.start(form)
        }
        on.close()
      }
    >
      <Field label="Name" placeholder="2027 League" value={edit @draft} required autofocus/>
      <FormButtons on.cancel={on.close()}/>
    </form>
  </FormDialog>
}
