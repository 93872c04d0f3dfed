// A season's matches.
import fields
import icons { Icon }
import time
import extra/data_table { DataTable, FilterOption, Query }
import widgets/dialog
import ../../share/dates
import ../../src/schedule { Listed, Stage }
import ./badges { StageBadge, stage_label }
import ./league_form { LeagueDialog }
import ./match_form { MatchDialog }
import ./season_header { SeasonHeader }
import ./shell { Shell }
import ../../src/matches

// The search only reads a row's fields, so the last three have the words that its cells show.
data Row {
  id: Text,
  home: Text,
  date: time.Date,
  place: Text,
  division: Text,
  stage: Stage,
  is_unclaimed: Bool,
  is_mine: Bool,
  name: Text,
  day: Text,
  trips: Text,
}

Row is fields.Fields

fn Row.new(listed: Listed) -> Row {
  Listed { id, date, home, away, place, division, stage, is_unclaimed, is_mine } = listed
  Row {
    id,
    home,
    date,
    place,
    division,
    stage,
    is_unclaimed,
    is_mine,
    name: "{home} v {away}",
    day: dates.day(date),
    trips: if is_unclaimed { "Not claimed" } else { "" },
  }
}

// The address keeps the table as it was left, for when someone comes back from a match.
view MatchesScreen(
  season_id: Int,
  edit search: Text = "",
  edit filter: Text = "",
  edit sort: Text = "",
  edit page: Int = 1,
  edit page_size: Int = 50,
) at "/seasons/{season_id}/matches" in Shell {
  live listing = await Server.schedule.list(season_id)
  live rows = @listing.matches.map(it => Row(it))
  live stages =
    Stage.all.map(stage => FilterOption { value: stage.name, label: stage_label(stage) })
  live trip_options = [FilterOption { value: "true", label: "Not claimed" }]
  live columns = [
    data_table.column("home", "Match", also_shows: ["name", "division"]),
    data_table.column("date", "Date", also_shows: ["day"]),
    data_table.column("place", "Where"),
    data_table.column("stage", "Status", options: @stages, cell_class: "card-top"),
    data_table.column(
      "is_unclaimed",
      "Trips",
      options: @trip_options,
      cell_class: "wide-only",
      also_shows: ["trips"],
    ),
  ]
  live query = Query {
    search: @search,
    filter: @filter,
    sort: @sort,
    page: @page,
    page_size: @page_size,
  }

  live table = data_table.table(
    @rows,
    it => it.id,
    @columns,
    @query,
    default_sort: "date",
    selectable: @listing.may_edit,
    on.query: (@search, @filter, @sort, @page, @page_size) = value.parts(),
  )
  var is_adding = false
  var is_drawing = false

  fn remove_selected() {
    ids = @table.selected_rows().map(it => it.id)
    question = "Remove {ids.size.with_noun("match", "matches")}?"
    if await dialog.confirm(question, accept: "Remove", is_destructive: true) {
      await Server.matches.remove_unplayed(season_id, ids)
      @table.clear_selection()
    }
  }

  <SeasonHeader title="Matches" season={@listing.season}>
    if @listing.may_edit {
      <button on.click={@is_drawing = true}>"Draw up a league"</button>
      <button class="primary" on.click={@is_adding = true}>
        <Icon name={icons.plus}/>"Add a match"
      </button>
    }
  </SeasonHeader>
  <DataTable table={@table} label="Matches" empty="There are no matches in this season yet.">
    view buttons() {
      if @table.selected.size > 0 {
        <button class="danger" on.click={await remove_selected()}>
          "Remove {@table.selected.size.with_noun("match", "matches")}"
        </button>
      }
    }
    view cell(row, field) {
      match field {
        "home" => <span class="two-lines">
          <a class="row-link" class.mine={row.is_mine} href="/seasons/{season_id}/matches/{row.id}">
            {row.name}
          </a>
          if not row.division.is_blank() { <small>{row.division}</small> }
        </span>
        "date" => "{row.day}"
        "place" => "{row.place}"
        "stage" => <StageBadge stage={row.stage}/>
        else => if row.is_unclaimed { <span class="muted">{row.trips}</span> }
      }
    }
  </DataTable>
  if @is_drawing {
    <LeagueDialog season_id={season_id} on.close={@is_drawing = false}/>
  }
  if @is_adding {
    <MatchDialog season_id={season_id} saved={none} on.close={@is_adding = false}/>
  }
}
