// One club's statement for a season.
import extra/data_table
import ../../share/dates
import ../../share/money { Jmd, dollars }
import ../../src/overview { ClubLine }
import ../../src/statement { Item, Statement }
import ./badges { StatusBadge, stage_label }
import ./layout { Pages }
import ./season_header { SeasonHeader }
import ./shell { Shell }

view ClubScreen(season_id: Int, club_id: Text) at "/seasons/{season_id}/clubs/{club_id}" in Shell {
  live page = await Server.statement.of_club(season_id, club_id)

  <SeasonHeader title={@page.club.details.name} season={@page.season}/>
  if @page.line is not none or not @page.payments.is_empty() {
    <div class="columns statement">
      <Balance page={@page}/>
      <Sum page={@page}/>
    </div>
  }
  <section>
    <h2>"Match by match"</h2>
    <Items page={@page}/>
  </section>
}

view Balance(page: Statement) {
  live balance = page.line?.balance else 0
  live has_payments = not page.payments.is_empty()
  live above_fares = page.items.filter(it => it.status is :counted | :wasted).sum(over_fare)

  <dl class="stats headlines">
    <div class="lead">
      <dt>
        if @has_payments {
          {left_label(page.left)}
        } else if @balance < 0 {
          "Pays into the pool"
        } else if @balance > 0 {
          "Draws from the pool"
        } else {
          "Comes out even"
        }
      </dt>
      <dd>
        {dollars((if @has_payments { page.left } else { @balance }).abs())}
      </dd>
      <dd>
        if page.season.is_closed { "for the whole season" } else { "as things stand" }
        if @has_payments { ", after its payments" }
      </dd>
    </div>
    if page.shows_spending {
      <div>
        <dt>"Spent above the fares"</dt>
        <dd>{dollars(@above_fares)}</dd>
        <dd>"which the club bears itself"</dd>
      </div>
    }
  </dl>
}

fn left_label(left: Jmd) -> Str {
  if left == 0 { return "Settled" }
  if left < 0 { "Left to pay" } else { "Left to draw" }
}

fn over_fare(item: Item) -> Jmd { (item.spent else 0) - (item.amount else 0) }

view Sum(page: Statement) {
  <dl class="sum">
    if page.line is some(line) { <Working line={line} average={page.average}/> }
    <div class="total"><dt>"Balance"</dt><dd>{dollars(page.line?.balance else 0)}</dd></div>
    for payment in page.payments {
      <div>
        <dt>"{if payment.is_in { "Paid in" } else { "Drawn" }} on {dates.day(payment.date)}"</dt>
        <dd>
          {dollars(if payment.is_in { payment.amount } else { -payment.amount })}
        </dd>
      </div>
    }
    <div class="total"><dt>{left_label(page.left)}</dt><dd>{dollars(page.left.abs())}</dd></div>
  </dl>
}

view Working(line: ClubLine, average: Jmd?) {
  <div><dt>"Allowed trips"</dt><dd>{dollars(line.allowed)}</dd></div>
  if average is some(cost) {
    <div>
      <dt>"Fair share: {line.played.with_noun("match", "matches")} at {dollars(cost)}"</dt>
      <dd>{dollars(-line.share)}</dd>
    </div>
  }
  if line.refunded > 0 {
    <div><dt>"Its wasted journeys"</dt><dd>{dollars(line.refunded)}</dd></div>
  }
  if line.charged > 0 {
    <div><dt>"Journeys that it made others waste"</dt><dd>{dollars(-line.charged)}</dd></div>
  }
}

view Items(page: Statement) {
  live columns = [
    data_table.column("opponent", "Against"),
    data_table.column("date", "Match"),
    data_table.column("status", "Trip", cell_class: "card-top"),
    data_table.column("spent", "Spent", hidden: not page.shows_spending),
    data_table.column("fare", "Fare"),
    data_table.column("amount", "Counts at"),
  ]
  var query = data_table.Query { page_size: 100 }
  live table =
    data_table.table(page.items, it => it.match_id, @columns, @query, on.query: @query = value)

  <data_table.Table table={@table} label="Matches" empty="This club has no matches in this season.">
    view cell(item, field) {
      match field {
        "opponent" => <span class="two-lines">
          <a class="row-link" href="/seasons/{page.season.id}/matches/{item.match_id}">
            {item.opponent}
          </a>
          <small>
            {item.place}
            if not item.division.is_blank() { " · {item.division}" }
          </small>
        </span>
        "date" => <span class="two-lines">
          {dates.day(item.date)}<small>{stage_label(item.stage)}</small>
        </span>
        "status" => <StatusBadge status={item.status}/>
        "spent" => "{item.spent.map(dollars) else ""}"
        "fare" => "{item.fare.map(dollars) else ""}"
        else => if item.amount is some(amount) { <strong>{dollars(amount)}</strong> }
      }
    }
  </data_table.Table>
  <Pages table={@table}/>
}
