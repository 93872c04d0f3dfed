// A season's standard fares, which the treasurer edits in place, and what each journey has cost.
import editing { Draft }
import extra/data_table { DataTable }
import ../../share/money { dollars }
import ../../src/fares { Journey }
import ./season_header { SeasonHeader }
import ./shell { Shell }

table Journeys | label: Str {
  needed       | "Needed"
  missing      | "Missing"
  possible     | "All"
}

view FaresScreen(
  season_id: Int,
  edit show: Journeys = :needed,
) at "/seasons/{season_id}/fares" in Shell {
  live page = await Server.fares.list(season_id)
  live shown = @page.journeys.filter(it => is_among(it, @show))
  live missing = @page.journeys.count(it => is_among(it, :missing))
  live columns = [
    data_table.column("from", "From", filter: true, also_shows: ["from_town"]),
    data_table.column("to", "To", also_shows: ["to_town"]),
    data_table.column("matches", "Matches"),
    data_table.column("average", "Average spent", cell_class: "spent", also_shows: ["trips"]),
    data_table.column("fare", "Standard fare"),
  ]
  live table = data_table.table(@shown, it => "{it.club_id} {it.place_id}", @columns)

  <SeasonHeader title="Fares" season={@page.season}>
    if @page.may_edit and can_mirror(@page.journeys) {
      <button on.click={await Server.fares.mirror(season_id)}>
        "Fill blanks from the opposite direction"
      </button>
    }
  </SeasonHeader>
  <p class="muted">
    "A standard fare takes one team there and back. A trip counts at that, or at what it really cost if that was less."
    if @page.journeys.any(it => it.trips > 0 and it.average is none) {
      " Another club's average is private unless all of those trips cost less than the fare."
    }
  </p>
  if @missing > 0 {
    <p class="alert warning">"{@missing.with_noun("journey needs", "journeys need")} a fare."</p>
  }
  <DataTable
    table={@table}
    class="in-pane"
    label="Fares"
    empty={if @show is :missing { "No fares are missing." } else { "There are no journeys yet." }}
  >
    view filters() {
      <div class="segmented" role="group" aria-label="Journeys">
        for choice in Journeys.all {
          <button aria-pressed={@show == choice} on.click={@show = choice}>{choice.label}</button>
        }
      </div>
    }
    view cell(journey, field) {
      match field {
        "from" => <span class="two-lines">{journey.from}<small>{journey.from_town}</small></span>
        "to" => <span class="two-lines">{journey.to}<small>{journey.to_town}</small></span>
        "matches" => "{journey.matches}"
        "average" => <AverageSpent journey={journey}/>
        "fare" if @page.may_edit => <FareForm season_id={season_id} journey={journey}/>
        else => "{journey.fare.map(it => dollars(it)) else "Not set"}"
      }
    }
  </DataTable>
}

view AverageSpent(journey: Journey) {
  if journey.trips == 0 {
    <span class="muted">"—"</span>
    return
  }

  <span class="two-lines">
    if journey.average is some(average) {
      <span class.above-fare={journey.is_above_fare}>{dollars(average)}</span>
    } else {
      <span class="muted">"Private"</span>
    }
    <small>
      {journey.trips.with_noun("trip", "trips")}
      if journey.is_above_fare { " " <span class="badge warning">"Above the fare"</span> }
    </small>
  </span>
}

view FareForm(season_id: Int, journey: Journey) {
  var draft = Draft.of(journey.fare)
  live name = "{journey.from} to {journey.to}"

  <form
    class="fare"
    class.is-saved={@draft.text() == Draft.of(journey.fare).text()}
    edits={edit @draft}
    key={(journey.club_id, journey.place_id)}
    on.submit={await Server.fares.set(season_id, journey.club_id, journey.place_id, form)}
  >
    <button class="primary small" aria-label="Save {@name}">"Save"</button>
    <span class="input">
      <span>"$"</span>
      <input
        aria-label="Fare from {@name}"
        inputmode="decimal"
        placeholder="Not set"
        value={edit @draft}
      />
    </span>
  </form>
}

fn is_among(journey: Journey, journeys: Journeys) -> Bool {
  match journeys {
    :needed => journey.matches > 0
    :missing => journey.matches > 0 and journey.fare is none
    :possible => true
  }
}

fn can_mirror(journeys: [Journey]) -> Bool {
  priced = Set.of(journeys.filter(it => it.fare is not none).map(it => (it.club_id, it.place_id)))
  journeys.any(it => it.fare is none and priced.has((it.place_id, it.club_id)))
}
