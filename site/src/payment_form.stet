// The treasurer's form for a payment in or a payout.
import calls
import time
import ../../src/payments { Position }
import ./layout { Field, FormButtons, FormDialog, any_year }

// The payment that the treasurer has chosen to record.
pub data Choice { club_id: Text, is_in: Bool }

// This opens when its club is chosen. It's drawn even while it's shut, so that it notices a payment
// from just before it opens.
pub view PaymentDialog(
  position: Position,
  chosen: Choice?,
  reasons_to_wait: List<Text>,
  today: time.Date,
  on.close,
) {
  live decision = calls.deciding_on(position)

  Choice { club_id, is_in } = chosen else return

  if club_id != position.club_id { return }

  to_settle = if is_in { -position.left } else { position.left }
  title = if is_in { "Payment from {position.club}" } else { "Payout to {position.club}" }

  <FormDialog title={title} on.close={on.close()}>
    <form
      on.submit={
        await Server.payments.record(@decision.seen, is_in, form)
        on.close()
      }
    >
      if not is_in and not reasons_to_wait.is_empty() {
        <p class="alert warning">
          "What this club has left may still move. {reasons_to_wait.join(" ")}"
        </p>
      }
      <div class="pair">
        <Field
          label="Amount"
          name="amount"
          inputmode="decimal"
          value={if to_settle > 0 { "{to_settle}" } else { "" }}
          required
          autofocus
        />
        <Field label="Date" name="date" type="date" min={any_year} value="{today}" required/>
      </div>
      <Field
        label="Reference"
        hint="Optional, such as a cheque's number. Every secretary can see it."
        name="reference"
      />
      <FormButtons on.cancel={on.close()}/>
    </form>
  </FormDialog>
}
