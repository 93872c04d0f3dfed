// A season's payments, and closing or reopening it.
import calls
import icons { Icon }
import widgets/dialog
import ../../share/dates
import ../../src/closing { Proposal }
import ../../src/seasons { Season }
import ../../src/settlement
import ./ledger { Positions, Totals }
import ./loose_end_words { LooseEnd, reasons_to_wait }
import ./movements { Movements }
import ./payment_form { Choice, PaymentDialog }
import ./season_header { SeasonHeader }
import ./shell { Shell }
import ./to_do { LooseEndList }

view SettlementScreen(season_id: Int) at "/seasons/{season_id}/payments" in Shell {
  live page = await Server.settlement.of_season(season_id)
  live proposal: Proposal? = if @page.progress is :open(it) { it } else { none }
  live reasons = @proposal.map(it => reasons_to_wait(it.loose_ends)) else []
  var chosen: Choice? = none

  <SeasonHeader title="Payments" season={@page.season}>
    if @page.may_edit and @page.season.is_closed {
      <ReopenButton season={@page.season}/>
    }
  </SeasonHeader>
  if @page.progress is :closed(day) {
    <p class="muted">"The season was closed on {dates.day(day)}."</p>
    if @page.ledger.positions.all(it => it.left == 0) {
      <p class="alert success">"Every club has settled up."</p>
    }
  } else {
    <p class="alert">
      "The season is open, so these figures may still change as results and claims come in."
    </p>
  }
  <Totals ledger={@page.ledger}/>
  <Positions
    ledger={@page.ledger}
    is_season_open={not @page.season.is_closed}
    may_edit={@page.may_edit}
    on.choose={@chosen = value}
  />
  for position in @page.ledger.positions + @page.ledger.others {
    <PaymentDialog
      position={position}
      chosen={@chosen}
      reasons_to_wait={@reasons}
      today={@page.ledger.today}
      on.close={@chosen = none}
    />
  }
  if @page.may_edit and @proposal is some(proposal) { <Closing proposal={proposal}/> }
  <Movements season_id={season_id} movements={@page.movements} may_edit={@page.may_edit}/>
}

view Closing(proposal: Proposal) {
  <section>
    <h2>"Closing the season"</h2>
    <p class="muted">
      "Closing fixes each club's balance as it's shown above, and ends its claims."
    </p>
    <LooseEndList season_id={proposal.season_id} ends={proposal.loose_ends}/>
    <CloseButton proposal={proposal}/>
  </section>
}

view CloseButton(proposal: Proposal) {
  live decision = calls.deciding_on(proposal)
  live warning = if proposal.loose_ends.not_claimed == 0 {
    "Its matches, fares and claims can't be changed while it's closed."
  } else {
    "{LooseEnd.not_claimed.in_list(proposal.loose_ends)}, and will count for nothing."
  }

  if proposal.refusal is some(reason) {
    <p class="alert">"The season can't be closed yet. {reason}"</p>
  } else {
    <button
      class="primary"
      on.click={
        if await dialog.confirm("Close the season?", detail: @warning, accept: "Close it") {
          await Server.closing.close(@decision.seen)
        }
      }
    >
      <Icon name={icons.lock}/>
      "Close the season"
    </button>
  }
}

view ReopenButton(season: Season) {
  live decision = calls.deciding_on(season)

  <button
    class="ghost"
    on.click={
      detail = "Clubs will be able to claim again, so every balance may change. The payments all stand, and count against the new balances."
      if await dialog.confirm("Reopen the season?", detail: detail, accept: "Reopen it") {
        await Server.closing.reopen(@decision.seen)
      }
    }
  >
    "Reopen the season"
  </button>
}
