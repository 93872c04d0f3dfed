// The list of a season's payments, where the treasurer can strike one out.
import widgets/dialog
import ../../share/dates
import ../../share/money { dollars }
import ../../src/settlement { Movement }
import ../../src/payments

pub view Movements(season_id: Int, movements: List<Movement>, may_edit: Bool) {
  <section>
    <h2>"Payments so far"</h2>
    if movements.all(it => it.strike is not none) {
      <p class="empty">"No money has changed hands yet."</p>
    }
    <ul class="list movements">
      for movement in movements {
        <MovementRow season_id={season_id} movement={movement} may_edit={may_edit}/>
      }
    </ul>
  </section>
}

view MovementRow(season_id: Int, movement: Movement, may_edit: Bool) {
  live summary =
    "{dollars(movement.amount)} {if movement.is_in { "from" } else { "to" }} {movement.club}"

  <li>
    <div>
      if movement.strike is none { <strong>{@summary}</strong> } else { <del>{@summary}</del> }
      <small>
        "{dates.day(movement.date)} · recorded by {movement.recorded_by}"
        if not movement.reference.is_blank() { " · {movement.reference}" }
      </small>
      if movement.strike is some(strike) {
        <small>"Struck out by {strike.by} on {dates.day(strike.date)}"</small>
      }
    </div>
    if may_edit and movement.strike is none {
      <button
        class="ghost"
        aria-label="Strike out {@summary}"
        on.click={
          if await dialog.confirm(
            "Strike out {@summary}?",
            detail: "It will count for nothing, and stay here crossed out.",
            accept: "Strike it out",
            is_destructive: true,
          ) {
            await Server.payments.strike_out(season_id, movement.id)
          }
        }
      >
        "Strike out"
      </button>
    }
  </li>
}
