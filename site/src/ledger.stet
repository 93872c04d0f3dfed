// A season's payments: who has settled up, and what the pool is holding.
import calls
import icons { Icon }
import time
import extra/data_table
import widgets/dialog
import widgets/menus
import ../../share/dates
import ../../share/money { Jmd, dollars }
import ../../src/loose_ends { LooseEnds }
import ../../src/payments { Position }
import ../../src/settlement { Ledger, Movement }
import ./layout { Field, FormButtons, FormDialog, Pages, any_year }
import ./loose_end_words { reasons_to_wait }
import ./pool_screen { balance_text }

// `ends` is none once the season is closed.
pub view LedgerView(ledger: Ledger, ends: LooseEnds?, may_edit: Bool) {
  <dl class="stats headlines">
    <div class="lead">
      <dt>"In the pool now"</dt>
      <dd>{dollars(ledger.in_hand)}</dd>
      <dd>"received, and not yet paid out"</dd>
    </div>
    <div>
      <dt>"Paid in"</dt>
      <dd>{dollars(ledger.positions.sum(it => it.paid_in))}</dd>
      <dd>"{dollars(ledger.positions.sum(it => max(-it.left, 0)))} left to pay"</dd>
    </div>
    <div>
      <dt>"Paid out"</dt>
      <dd>{dollars(ledger.positions.sum(it => it.drawn))}</dd>
      <dd>"{dollars(ledger.positions.sum(it => max(it.left, 0)))} left to draw"</dd>
    </div>
  </dl>
  <Positions ledger={ledger} ends={ends} may_edit={may_edit}/>
}

pub view Movements(season_id: Int, movements: List<Movement>, may_edit: Bool) {
  <section>
    <h2>"Payments so far"</h2>
    if movements.all(it => it.strike is not none) {
      <p class="empty">"No money has changed hands yet."</p>
    }
    <ul class="list movements">
      for movement in movements {
        <MovementRow season_id={season_id} movement={movement} may_edit={may_edit}/>
      }
    </ul>
  </section>
}

view Positions(ledger: Ledger, ends: LooseEnds?, may_edit: Bool) {
  live columns = [
    data_table.column("club", "Club"),
    data_table.column("balance", "Balance"),
    data_table.column("paid_in", "Paid in"),
    data_table.column("drawn", "Drawn"),
    data_table.column("left", "Left"),
    data_table.actions_column("Record", width: 170),
  ].filter(column => may_edit or not column.is_actions)
  var query = data_table.Query { page_size: 100 }
  live table =
    data_table.table(ledger.positions, it => it.club_id, @columns, @query, on.query: @query = value)
  var chosen_id: Text? = none
  var is_in = true

  fn choose(position: Position, pays_in: Bool) {
    (@chosen_id, @is_in) = (position.club_id, pays_in)
  }

  <section>
    <header>
      <h2>"Club by club"</h2>
      if not ledger.others.is_empty() {
        <menus.Menu class="small" popup_label="Clubs that aren't listed yet">
          view label() {
            "Record a deposit"
            <Icon name={icons.chevron_down}/>
          }
          for other in ledger.others {
            <menus.MenuItem on.click={choose(other, pays_in: true)}>{other.club}</menus.MenuItem>
          }
        </menus.Menu>
      }
    </header>
    <data_table.Table
      table={@table}
      class="in-pane"
      label="Clubs"
      empty="No club pays or draws anything."
    >
      view cell(position, field) {
        match field {
          "club" => "{position.club}"
          "balance" => "{balance_text(position.balance)}"
          "paid_in" => "{dollars(position.paid_in)}"
          "drawn" => "{dollars(position.drawn)}"
          "left" if position.left == 0 => <span class="badge success">"Settled"</span>
          "left" if position.left < 0 => <strong>"{dollars(-position.left)} to pay"</strong>
          "left" => <strong>"{dollars(position.left)} to draw"</strong>
          else => <div class="recording">
            if position.left < 0 or ends is not none {
              <button
                class="small"
                aria-label="Receive from club: {position.club}"
                on.click={choose(position, pays_in: true)}
              >
                "Receive from club"
              </button>
            }
            if position.left > 0 and ledger.held_ids.has(position.club_id) {
              <small class="muted">"No payout until its results are agreed or decided"</small>
            } else if position.left > 0 {
              <button
                class="small"
                aria-label="Pay out to club: {position.club}"
                on.click={choose(position, pays_in: false)}
              >
                "Pay out to club"
              </button>
            }
          </div>
        }
      }
    </data_table.Table>
    <Pages table={@table}/>
  </section>
  for position in ledger.positions + ledger.others {
    <PaymentDialog
      position={position}
      is_in={@is_in}
      ends={ends}
      today={ledger.today}
      is_open={position.club_id == @chosen_id}
      on.close={@chosen_id = none}
    />
  }
}

// This is drawn even while it's shut, so that it notices a payment from just before it opens.
view PaymentDialog(
  position: Position,
  is_in: Bool,
  ends: LooseEnds?,
  today: time.Date,
  is_open: Bool,
  on.close,
) {
  live decision = calls.deciding_on(position)
  live to_settle = if is_in { -position.left } else { position.left }
  live title = if is_in { "Payment from {position.club}" } else { "Payout to {position.club}" }

  if not is_open { return }

  <FormDialog title={@title} on.close={on.close()}>
    <form
      on.submit={
        await Server.payments.record(@decision.seen, is_in, form)
        on.close()
      }
    >
      if not is_in and ends is some(loose) { <PayoutWarning ends={loose}/> }
      <div class="pair">
        <Field
          label="Amount"
          name="amount"
          inputmode="decimal"
          value={if @to_settle > 0 { "{@to_settle}" } else { "" }}
          required
          autofocus
        />
        <Field label="Date" name="date" type="date" min={any_year} value="{today}" required/>
      </div>
      <Field
        label="Reference"
        hint="Optional, such as a cheque's number. Every secretary can see it."
        name="reference"
      />
      <FormButtons on.cancel={on.close()}/>
    </form>
  </FormDialog>
}

view PayoutWarning(ends: LooseEnds) {
  live reasons = reasons_to_wait(ends)

  if @reasons.is_empty() { return }

  <p class="alert warning">"What this club has left may still move. {@reasons.join(" ")}"</p>
}

view MovementRow(season_id: Int, movement: Movement, may_edit: Bool) {
  live summary =
    "{dollars(movement.amount)} {if movement.is_in { "from" } else { "to" }} {movement.club}"

  <li>
    <div>
      if movement.strike is none { <strong>{@summary}</strong> } else { <del>{@summary}</del> }
      <small>
        "{dates.day(movement.date)} · recorded by {movement.recorded_by}"
        if not movement.reference.is_blank() { " · {movement.reference}" }
      </small>
      if movement.strike is some(strike) {
        <small>"Struck out by {strike.by} on {dates.day(strike.date)}"</small>
      }
    </div>
    if may_edit and movement.strike is none {
      <button
        class="ghost"
        aria-label="Strike out {@summary}"
        on.click={
          if await dialog.confirm(
            "Strike out {@summary}?",
            detail: "It will count for nothing, and stay here crossed out.",
            accept: "Strike it out",
            is_destructive: true,
          ) {
            await Server.payments.strike_out(season_id, movement.id)
          }
        }
      >
        "Strike out"
      </button>
    }
  </li>
}
