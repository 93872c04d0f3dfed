// A season's pool: the average, who pays in, who draws out, and how that's worked out.
import icons { Icon }
import extra/data_table
import ../../share/money { balance_text, dollars }
import ../../src/overview { ClubLine, Overview }
import ./cost_chart { CostChart }
import ./layout { Pages }
import ./pool_sheet { pool_sheet }
import ./season_header { SeasonHeader }
import ./shell { Shell }
import ./to_do { ToDoLists }

view PoolScreen(season_id: Int) at "/seasons/{season_id}" in Shell {
  live page = await Server.overview.of_season(season_id)

  <PoolView page={@page.overview}>
    if @page.to_do is some(to_do) { <ToDoLists to_do={to_do}/> }
  </PoolView>
}

// `children` is the to-do lists.
pub view PoolView(page: Overview, children: view()) {
  live payers = page.lines.filter(it => it.balance < 0).sorted_by(it => it.balance)
  live drawers = page.lines.filter(it => it.balance > 0).sorted_by(it => -it.balance)
  live has_payments = page.positions.any(it => it.paid_in > 0 or it.drawn > 0)

  <SeasonHeader title="The pool" season={page.season}>
    if not page.lines.is_empty() or not page.positions.is_empty() {
      <button class="ghost" aria-label="Download" on.click={Files.download(pool_sheet(page))}>
        <Icon name={icons.download}/><span class="wide-only">"Download"</span>
      </button>
    }
  </SeasonHeader>
  children()
  if page.lines.is_empty() {
    <div class="empty">
      <p>"The pool starts with the first match that's played."</p>
      <a class="button" href="/seasons/{page.season.id}/matches">"Go to the matches"</a>
    </div>
  } else {
    <Headlines page={page}/>
    if @has_payments {
      <p class="alert">
        <span>
          "Who pays in and who draws out is shown before payments. "
          <a href="/seasons/{page.season.id}/payments">"See what each club has left"</a>
        </span>
      </p>
    }
    <div class="columns">
      <BalanceList title="Pays in" lines={@payers} own_club_id={page.own_club_id} class="pays"/>
      <BalanceList title="Draws out" lines={@drawers} own_club_id={page.own_club_id} class="draws"/>
    </div>
    if page.average is some(average) and average > 0 {
      <section>
        <h2>"Cost per match, before the pool"</h2>
        <CostChart lines={page.lines} average={average}/>
      </section>
    }
    <Working page={page}/>
  }
}

view Headlines(page: Overview) {
  <dl class="stats headlines">
    <div class="lead">
      <dt>"Average cost per match"</dt>
      <dd>{page.average.map(dollars) else "None yet"}</dd>
      <dd>"for every club, at home or away"</dd>
    </div>
    <div>
      <dt>"Allowed travel"</dt>
      <dd>{dollars(page.allowed)}</dd>
      <dd>"to {(page.appearances / 2).with_noun("match", "matches")} played"</dd>
    </div>
    <div>
      <dt>"Wasted journeys"</dt>
      <dd>{dollars(page.lines.sum(it => it.charged))}</dd>
      <dd>"kept out of the average"</dd>
    </div>
  </dl>
}

view BalanceList(title: Str, lines: List<ClubLine>, own_club_id: Text?, ...section) {
  <section ...>
    <h2>{title}</h2>
    <dl class="sum">
      for line in lines {
        <div>
          <dt>
            {line.club}
            if line.club_id == own_club_id { " " <span class="badge primary">"Your club"</span> }
          </dt>
          <dd>{dollars(line.balance.abs())}</dd>
        </div>
      }
      <div class="total"><dt>"Total"</dt><dd>{dollars(lines.sum(it => it.balance.abs()))}</dd></div>
    </dl>
  </section>
}

view Working(page: Overview) {
  live columns = [
    data_table.column("club", "Club"),
    data_table.column("played", "Played"),
    data_table.column("allowed", "Allowed"),
    data_table.column("share", "Fair share"),
    data_table.column("wasted", "No-shows", numeric: true, has_data: false),
    data_table.column("balance", "Balance"),
  ]
  var query = data_table.Query { page_size: 100 }
  live table =
    data_table.table(page.lines, it => it.club_id, @columns, @query, on.query: @query = value)

  <section>
    <h2>"How it's worked out"</h2>
    <p class="muted">
      if page.average is some(average) {
        "Each match has two clubs, so the average is {dollars(page.allowed)} ÷ {page.appearances}, or {dollars(average)}. "
      }
      "A club's fair share is the average, before it's rounded, for each match that it played, to within a cent. Its balance is what its trips were allowed, less that share, plus or minus any journeys wasted by no-shows."
      if not page.season.is_closed {
        " The season is open, so these will change as results and claims come in."
      }
    </p>
    <data_table.Table table={@table} label="Working">
      view cell(line, field) {
        match field {
          "club" => <a class="row-link" href="/seasons/{page.season.id}/clubs/{line.club_id}">
            {line.club}
          </a>
          "played" => "{line.played}"
          "allowed" => "{dollars(line.allowed)}"
          "share" => "{dollars(line.share)}"
          "wasted" => "{dollars(line.refunded - line.charged)}"
          else => <strong>{balance_text(line.balance)}</strong>
        }
      }
    </data_table.Table>
    <Pages table={@table}/>
  </section>
}
