// The treasurer's form that draws up a whole league.
import widgets/toasts
import ../../src/clubs
import ../../src/league
import ./layout { Field, FormButtons, FormDialog, any_year }

pub view LeagueDialog(season_id: Int, on.close) {
  live all_clubs = Server.clubs.list()

  <FormDialog title="New league" on.close={on.close()}>
    <form
      on.submit={
        added = await Server.league.draw(season_id, form)
        toasts.show("{added.with_noun("match has", "matches have")} been added.", kind: :success)
        on.close()
      }
    >
      <fieldset class="pair ticks">
        <legend>"Each of these clubs plays all the others"</legend>
        for club in @all_clubs else [] {
          <label>
            <input type="checkbox" name="club_ids" value={club.id} checked/>{club.details.name}
          </label>
        }
      </fieldset>
      <div class="pair">
        <Field label="First round" name="first_date" type="date" min={any_year} required/>
        <Field label="Days between rounds" name="days_apart" type="number" value="7" required/>
      </div>
      <Field label="Division" hint="Optional, such as Under 21." name="division"/>
      <label>
        <input type="checkbox" role="switch" name="has_return_matches" checked/>"Home and away"
      </label>
      <FormButtons save="Add the matches" on.cancel={on.close()}/>
    </form>
  </FormDialog>
}
