// A season's standard fares, which the treasurer edits in place, and what each journey has cost.
import editing { Draft }
import fields
import extra/data_table { DataTable }
import ../../share/money { dollars }
import ../../src/fares { Journey }
import ./season_header { SeasonHeader }
import ./shell { Shell }

table Journeys | label: Str {
  needed       | "Needed"
  missing      | "Missing"
  possible     | "All"
}

// The search only reads a row's fields, so these have the words that its cells show.
data Row { journey: Journey, average: Text, trips: Text, mark: Text, fare: Text }

Row is fields.Fields

fn Row.new(journey: Journey) -> Row {
  Row {
    journey,
    average: if journey.trips == 0 { "—" } else { journey.average.map(dollars) else "Private" },
    trips: if journey.trips == 0 { "" } else { journey.trips.with_noun("trip", "trips") },
    mark: if journey.is_above_fare { "Above the fare" } else { "" },
    fare: journey.fare.map(it => dollars(it)) else "Not set",
  }
}

view FaresScreen(
  season_id: Int,
  edit show: Journeys = :needed,
) at "/seasons/{season_id}/fares" in Shell {
  live page = await Server.fares.list(season_id)
  live shown = @page.journeys.filter(it => is_among(it, @show)).map(it => Row(it))
  live missing = @page.journeys.count(it => is_among(it, :missing))
  live columns = [
    data_table.column("journey.from", "From", filter: true, also_shows: ["journey.from_town"]),
    data_table.column("journey.to", "To", also_shows: ["journey.to_town"]),
    data_table.column("journey.matches", "Matches"),
    data_table.column("journey.average", "Average spent", cell_class: "spent", also_shows: [
      "average", "trips", "mark",
    ]),
    data_table.column("journey.fare", "Standard fare", also_shows: ["fare"]),
  ]
  live table =
    data_table.table(@shown, it => "{it.journey.club_id} {it.journey.place_id}", @columns)

  <SeasonHeader title="Fares" season={@page.season}>
    if @page.may_edit and can_mirror(@page.journeys) {
      <button on.click={await Server.fares.mirror(season_id)}>
        "Fill blanks from the opposite direction"
      </button>
    }
  </SeasonHeader>
  <p class="muted">
    "A standard fare takes one team there and back. A trip counts at that, or at what it really cost if that was less."
    if @page.journeys.any(it => it.trips > 0 and it.average is none) {
      " Another club's average is private unless all of those trips cost less than the fare."
    }
  </p>
  if @missing > 0 {
    <p class="alert warning">"{@missing.with_noun("journey needs", "journeys need")} a fare."</p>
  }
  <DataTable
    table={@table}
    class="in-pane"
    label="Fares"
    empty={if @show is :missing { "No fares are missing." } else { "There are no journeys yet." }}
  >
    view filters() {
      <div class="segmented" role="group" aria-label="Journeys">
        for choice in Journeys.all {
          <button aria-pressed={@show == choice} on.click={@show = choice}>{choice.label}</button>
        }
      </div>
    }
    view cell(row, field) {
      journey = row.journey
      match field {
        "journey.from" => <span class="two-lines">
          {journey.from}<small>{journey.from_town}</small>
        </span>
        "journey.to" => <span class="two-lines">{journey.to}<small>{journey.to_town}</small></span>
        "journey.matches" => "{journey.matches}"
        "journey.average" => <AverageSpent row={row}/>
        "journey.fare" if @page.may_edit => <FareForm season_id={season_id} journey={journey}/>
        else => "{row.fare}"
      }
    }
  </DataTable>
}

view AverageSpent(row: Row) {
  if row.journey.trips == 0 {
    <span class="muted">{row.average}</span>
    return
  }

  <span class="two-lines">
    <span class.muted={row.journey.average is none} class.above-fare={row.journey.is_above_fare}>
      {row.average}
    </span>
    <small>
      {row.trips}
      if row.journey.is_above_fare { " " <span class="badge warning">{row.mark}</span> }
    </small>
  </span>
}

view FareForm(season_id: Int, journey: Journey) {
  var draft = Draft.of(journey.fare)
  live name = "{journey.from} to {journey.to}"

  <form
    class="fare"
    class.is-saved={@draft.text() == Draft.of(journey.fare).text()}
    edits={edit @draft}
    key={(journey.club_id, journey.place_id)}
    on.submit={await Server.fares.set(season_id, journey.club_id, journey.place_id, form)}
  >
    <button class="primary small" aria-label="Save {@name}">"Save"</button>
    <span class="input">
      <span>"$"</span>
      <input
        aria-label="Fare from {@name}"
        inputmode="decimal"
        placeholder="Not set"
        value={edit @draft}
      />
    </span>
  </form>
}

fn is_among(journey: Journey, journeys: Journeys) -> Bool {
  match journeys {
    :needed => journey.matches > 0
    :missing => journey.matches > 0 and journey.fare is none
    :possible => true
  }
}

fn can_mirror(journeys: [Journey]) -> Bool {
  priced = Set.of(journeys.filter(it => it.fare is not none).map(it => (it.club_id, it.place_id)))
  journeys.any(it => it.fare is none and priced.has((it.place_id, it.club_id)))
}
