// Closing a season, and then settling up.
import calls
import icons { Icon }
import widgets/dialog
import ../../src/closing { Proposal }
import ../../src/seasons { Season }
import ../../src/settlement
import ./ledger { LedgerView, Movements }
import ./pool_screen { balance_text }
import ./season_header { SeasonHeader }
import ./shell { Shell }
import ./to_do { LooseEndList }

view SettlementScreen(season_id: Int) at "/seasons/{season_id}/payments" in Shell {
  live page = await Server.settlement.of_season(season_id)

  <SeasonHeader title="Payments" season={@page.season}>
    if @page.may_edit
        and @page.season.is_closed
        and @page.movements.all(it => it.strike is not none) {
      <ReopenButton season={@page.season}/>
    }
  </SeasonHeader>
  match @page.progress {
    :open(proposal) => <StillOpen proposal={proposal} may_close={@page.may_edit}/>
    :closed(ledger) => <LedgerView ledger={ledger} may_edit={@page.may_edit}/>
  }
  if @page.season.is_closed or not @page.movements.is_empty() {
    <Movements season_id={season_id} movements={@page.movements} may_edit={@page.may_edit}/>
  }
}

view StillOpen(proposal: Proposal, may_close: Bool) {
  <p class="muted">
    "No money changes hands until the treasurer closes the season. That fixes each club's balance, and ends its claims."
  </p>
  if may_close {
    <LooseEndList season_id={proposal.season_id} ends={proposal.loose_ends}/>
  }
  <div class="card stack proposal">
    <h2>"If it closed today"</h2>
    if proposal.balances.is_empty() { <p class="muted">"No club would pay or draw anything."</p> }
    <dl class="sum">
      for it in proposal.balances {
        <div><dt>{it.club}</dt><dd>{balance_text(it.balance)}</dd></div>
      }
    </dl>
    if may_close { <CloseButton proposal={proposal}/> }
  </div>
}

view CloseButton(proposal: Proposal) {
  live decision = calls.deciding_on(proposal)
  live unclaimed = proposal.loose_ends.not_claimed
  live warning = if @unclaimed == 0 {
    "Its matches, fares and claims can't be changed while it's closed."
  } else {
    "{@unclaimed.with_noun("trip hasn't", "trips haven't")} been claimed, and will count for nothing."
  }

  if proposal.refusal is some(reason) {
    <p class="alert">"The season can't be closed yet. {reason}"</p>
  } else {
    <button
      class="primary"
      on.click={
        if await dialog.confirm("Close the season?", detail: @warning, accept: "Close it") {
          await Server.closing.close(@decision.seen)
        }
      }
    >
      <Icon name={icons.lock}/>
      "Close the season"
    </button>
  }
}

view ReopenButton(season: Season) {
  live decision = calls.deciding_on(season)

  <button
    class="ghost"
    on.click={
      detail = "Clubs will be able to claim again, so every balance may change."
      if await dialog.confirm("Reopen the season?", detail: detail, accept: "Reopen it") {
        await Server.closing.reopen(@decision.seen)
      }
    }
  >
    "Reopen the season"
  </button>
}
