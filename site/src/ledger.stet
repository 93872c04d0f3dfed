// Who has settled up, and what the pool is holding.
import icons { Icon }
import extra/data_table
import widgets/menus
import ../../share/money { balance_text, dollars }
import ../../src/payments { Position }
import ../../src/settlement { Ledger }
import ./layout { Pages }
import ./payment_form { Choice }

pub view Totals(ledger: Ledger) {
  <dl class="stats headlines">
    <div class="lead">
      <dt>"In the pool now"</dt>
      <dd>{dollars(ledger.in_hand)}</dd>
      <dd>"received, and not yet paid out"</dd>
    </div>
    <div>
      <dt>"Paid in"</dt>
      <dd>{dollars(ledger.positions.sum(it => it.paid_in))}</dd>
      <dd>"{dollars(ledger.positions.sum(it => max(-it.left, 0)))} left to pay"</dd>
    </div>
    <div>
      <dt>"Paid out"</dt>
      <dd>{dollars(ledger.positions.sum(it => it.drawn))}</dd>
      <dd>"{dollars(ledger.positions.sum(it => max(it.left, 0)))} left to draw"</dd>
    </div>
  </dl>
}

pub view Positions(ledger: Ledger, is_season_open: Bool, may_edit: Bool, on.choose: Choice) {
  live columns = [
    data_table.column("club", "Club"),
    data_table.column("balance", "Balance"),
    data_table.column("paid_in", "Paid in"),
    data_table.column("drawn", "Drawn"),
    data_table.column("left", "Left"),
    data_table.actions_column("Record", width: 170),
  ].filter(column => may_edit or not column.is_actions)
  var query = data_table.Query { page_size: 100 }
  live table =
    data_table.table(ledger.positions, it => it.club_id, @columns, @query, on.query: @query = value)

  <section>
    <header>
      <h2>"Club by club"</h2>
      <DepositMenu others={ledger.others} on.choose={on.choose(value)}/>
    </header>
    <data_table.Table
      table={@table}
      class="in-pane"
      label="Clubs"
      empty="No club pays or draws anything."
    >
      view cell(position, field) {
        match field {
          "club" => "{position.club}"
          "balance" => "{balance_text(position.balance)}"
          "paid_in" => "{dollars(position.paid_in)}"
          "drawn" => "{dollars(position.drawn)}"
          "left" if position.left == 0 => <span class="badge success">"Settled"</span>
          "left" if position.left < 0 => <strong>"{dollars(-position.left)} to pay"</strong>
          "left" => <strong>"{dollars(position.left)} to draw"</strong>
          else => <RecordButtons
            position={position}
            is_season_open={is_season_open}
            is_held={ledger.held_ids.has(position.club_id)}
            on.choose={on.choose(value)}
          />
        }
      }
    </data_table.Table>
    <Pages table={@table}/>
  </section>
}

// For the clubs that have no row yet.
view DepositMenu(others: List<Position>, on.choose: Choice) {
  if others.is_empty() { return }

  <menus.Menu class="small" popup_label="Clubs that aren't listed yet">
    view label() {
      "Record a deposit"
      <Icon name={icons.chevron_down}/>
    }
    for other in others {
      <menus.MenuItem on.click={on.choose(Choice { club_id: other.club_id, is_in: true })}>
        {other.club}
      </menus.MenuItem>
    }
  </menus.Menu>
}

// Any club can pay in while the season is open, and after that, only one that still owes.
view RecordButtons(position: Position, is_season_open: Bool, is_held: Bool, on.choose: Choice) {
  <div class="recording">
    if position.left < 0 or is_season_open {
      <button
        class="small"
        aria-label="Receive from club: {position.club}"
        on.click={on.choose(Choice { club_id: position.club_id, is_in: true })}
      >
        "Receive from club"
      </button>
    }
    if position.left > 0 and is_held {
      <small class="muted">"No payout until its results are agreed or decided"</small>
    } else if position.left > 0 {
      <button
        class="small"
        aria-label="Pay out to club: {position.club}"
        on.click={on.choose(Choice { club_id: position.club_id, is_in: false })}
      >
        "Pay out to club"
      </button>
    }
  </div>
}
