// A season's payments: who has settled up, and what the pool is holding.
import calls
import time
import extra/data_table
import widgets/dialog
import ../../share/dates
import ../../share/money { Jmd, dollars }
import ../../src/payments { Position }
import ../../src/settlement { Ledger, Movement }
import ./layout { Field, FormButtons, FormDialog, Pages }
import ./pool_screen { balance_text }

pub view LedgerView(ledger: Ledger, may_edit: Bool) {
  <dl class="stats headlines">
    <div class="lead">
      <dt>"In the pool now"</dt>
      <dd>{dollars(ledger.in_hand)}</dd>
      <dd>"received, and not yet paid out"</dd>
    </div>
    <div>
      <dt>"Paid in"</dt>
      <dd>{dollars(ledger.positions.sum(it => it.paid_in))}</dd>
      <dd>"{dollars(ledger.positions.sum(it => max(-it.left, 0)))} left to pay"</dd>
    </div>
    <div>
      <dt>"Paid out"</dt>
      <dd>{dollars(ledger.positions.sum(it => it.drawn))}</dd>
      <dd>"{dollars(ledger.positions.sum(it => max(it.left, 0)))} left to draw"</dd>
    </div>
  </dl>
  <Positions ledger={ledger} may_edit={may_edit}/>
}

pub view Movements(season_id: Int, movements: List<Movement>, may_edit: Bool) {
  <section>
    <h2>"Payments so far"</h2>
    if movements.all(it => it.strike is not none) {
      <p class="empty">"No money has changed hands yet."</p>
    }
    <ul class="list movements">
      for movement in movements {
        <MovementRow season_id={season_id} movement={movement} may_edit={may_edit}/>
      }
    </ul>
  </section>
}

view Positions(ledger: Ledger, may_edit: Bool) {
  live columns = [
    data_table.column("club", "Club"),
    data_table.column("balance", "Balance"),
    data_table.column("paid_in", "Paid in"),
    data_table.column("drawn", "Drawn"),
    data_table.column("left", "Left"),
    data_table.actions_column("Record", width: 170),
  ].filter(column => may_edit or not column.is_actions)
  var query = data_table.Query { page_size: 100 }
  live table =
    data_table.table(ledger.positions, it => it.club_id, @columns, @query, on.query: @query = value)
  var chosen_id: Text? = none

  <section>
    <h2>"Club by club"</h2>
    <data_table.Table table={@table} label="Clubs" empty="No club pays or draws anything.">
      view cell(position, field) {
        match field {
          "club" => "{position.club}"
          "balance" => "{balance_text(position.balance)}"
          "paid_in" => "{dollars(position.paid_in)}"
          "drawn" => "{dollars(position.drawn)}"
          "left" if position.left == 0 => <span class="badge success">"Settled"</span>
          "left" if position.left < 0 => <strong>"{dollars(-position.left)} to pay"</strong>
          "left" => <strong>"{dollars(position.left)} to draw"</strong>
          else => if position.left != 0 {
            <button
              class="small"
              aria-label="Record for {position.club}"
              on.click={@chosen_id = position.club_id}
            >
              if position.left < 0 { "Record payment" } else { "Record payout" }
            </button>
          }
        }
      }
    </data_table.Table>
    <Pages table={@table}/>
  </section>
  for position in ledger.positions {
    <PaymentDialog
      position={position}
      today={ledger.today}
      is_open={position.club_id == @chosen_id}
      on.close={@chosen_id = none}
    />
  }
}

// This is drawn even while it's shut, so that it notices a payment from just before it opens.
view PaymentDialog(position: Position, today: time.Date, is_open: Bool, on.close) {
  live decision = calls.deciding_on(position)
  live title = if position.left < 0 {
    "Payment from {position.club}"
  } else {
    "Payout to {position.club}"
  }

  if not is_open { return }

  <FormDialog title={@title} on.close={on.close()}>
    <form
      on.submit={
        await Server.payments.record(@decision.seen, position.left < 0, form)
        on.close()
      }
    >
      <div class="pair">
        <Field
          label="Amount"
          name="amount"
          inputmode="decimal"
          value="{position.left.abs()}"
          required
          autofocus
        />
        <Field label="Date" name="date" type="date" value="{today}" required/>
      </div>
      <Field
        label="Reference"
        hint="Optional, such as a cheque's number. Every secretary can see it."
        name="reference"
      />
      <FormButtons on.cancel={on.close()}/>
    </form>
  </FormDialog>
}

view MovementRow(season_id: Int, movement: Movement, may_edit: Bool) {
  live summary =
    "{dollars(movement.amount)} {if movement.is_in { "from" } else { "to" }} {movement.club}"

  <li>
    <div>
      if movement.strike is none { <strong>{@summary}</strong> } else { <del>{@summary}</del> }
      <small>
        "{dates.day(movement.date)} · recorded by {movement.recorded_by}"
        if not movement.reference.is_blank() { " · {movement.reference}" }
      </small>
      if movement.strike is some(strike) {
        <small>"Struck out by {strike.by} on {dates.day(strike.date)}"</small>
      }
    </div>
    if may_edit and movement.strike is none {
      <button
        class="ghost"
        aria-label="Strike out {@summary}"
        on.click={
          if await dialog.confirm(
            "Strike out {@summary}?",
            detail: "It will count for nothing, and stay here crossed out.",
            accept: "Strike it out",
            is_destructive: true,
          ) {
            await Server.payments.strike_out(season_id, movement.id)
          }
        }
      >
        "Strike out"
      </button>
    }
  </li>
}
