// The treasurer's form for a fixture.
import editing { Draft }
import widgets/toasts
import ../../src/clubs { Club }
import ../../src/matches { Match }
import ../../src/venues { Venue }
import ./layout { Field, FormButtons, FormDialog, any_year }

// Adds a match, or else edits the one that's given.
pub view MatchDialog(season_id: Int, saved: Match?, on.close) {
  live all_clubs = Server.clubs.list()
  live all_venues = Server.venues.list()

  <FormDialog title={if saved is none { "New match" } else { "Edit match" }} on.close={on.close()}>
    if @all_clubs is some(choices) and @all_venues is some(courts) {
      <MatchForm
        season_id={season_id}
        saved={saved}
        choices={choices}
        courts={courts}
        on.close={on.close()}
      />
    } else {
      <p class="spinner" aria-label="Loading"></p>
    }
  </FormDialog>
}

view MatchForm(season_id: Int, saved: Match?, choices: List<Club>, courts: List<Venue>, on.close) {
  var draft = Draft.of(saved?.details)

  <form
    edits={edit @draft}
    key={saved?.id}
    on.submit={
      if saved is some(edited) {
        await Server.matches.update(season_id, edited.id, form)
      } else {
        _ = await Server.matches.add(season_id, form)
        toasts.show("The match has been added.", kind: :success)
      }
      on.close()
    }
  >
    <Field label="Date" type="date" min={any_year} value={edit @draft.date} required autofocus/>
    <div class="pair">
      <ClubSelect label="Home club" choices={choices} club_id={edit @draft.home_id}/>
      <ClubSelect label="Away club" choices={choices} club_id={edit @draft.away_id}/>
    </div>
    <label>
      "Where"
      <select value={edit @draft.venue_id}>
        <option value="">"The home club's court"</option>
        for venue in courts { <option value={venue.id}>{venue.name}</option> }
      </select>
    </label>
    <Field
      label="Division or round"
      hint="Optional. It tells apart two matches between the same clubs on one day."
      value={edit @draft.division}
    />
    <FormButtons on.cancel={on.close()}/>
  </form>
}

view ClubSelect(label: Str, choices: List<Club>, edit club_id: Draft<Text>) {
  <div>
    <label>
      {label}
      <select value={edit @club_id} required>
        <option value="">"Choose…"</option>
        for club in choices { <option value={club.id}>{club.details.name}</option> }
      </select>
    </label>
  </div>
}
