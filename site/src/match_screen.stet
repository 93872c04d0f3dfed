// One match.
import calls
import icons { Icon }
import router
import widgets/dialog
import ../../share/dates
import ../../src/matches { Match }
import ../../src/schedule
import ./match_form { MatchDialog }
import ./result_panel { ResultSection }
import ./shell { Shell }
import ./trip_card { TripCard }

view MatchScreen(season_id: Int, id: Text) at "/seasons/{season_id}/matches/{id}" in Shell {
  live page = await Server.schedule.one(season_id, id)
  live listed = @page.listed
  live name = "{@listed.home} v {@listed.away}"

  <title>{@name}</title>
  <a class="back" href="/seasons/{season_id}/matches">
    <Icon name={icons.arrow_left}/>
    "{@page.season.name} matches"
  </a>
  <header>
    <hgroup>
      <h1>{@name}</h1>
      <p class="facts">
        <span><Icon name={icons.calendar}/>{dates.day(@listed.date)}</span>
        <span><Icon name={icons.map_pin}/>{@listed.place}</span>
        if not @listed.division.is_blank() {
          <span><Icon name={icons.trophy}/>{@listed.division}</span>
        }
      </p>
    </hgroup>
    if @page.may_edit { <FixtureButtons shown={@page.shown}/> }
  </header>
  <ResultSection panel={@page.result} listed={@listed}/>
  <section>
    <h2>"Trips"</h2>
    <div class="columns">
      for side in @page.sides {
        <TripCard shown={@page.shown} side={side} place={@listed.place}/>
      }
    </div>
  </section>
}

view FixtureButtons(shown: Match) {
  live decision = calls.deciding_on(shown)
  var is_editing = false

  <button class="ghost" on.click={@is_editing = true}>"Edit match"</button>
  <button
    class="ghost"
    on.click={
      if await dialog.confirm("Remove this match?", accept: "Remove", is_destructive: true) {
        season_id = shown.season_id
        await Server.matches.remove(@decision.seen)
        router.replace("/seasons/{season_id}/matches")
      }
    }
  >
    "Remove match"
  </button>
  if @is_editing {
    <MatchDialog season_id={shown.season_id} saved={shown} on.close={@is_editing = false}/>
  }
}
