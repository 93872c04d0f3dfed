// One club's journey to a match, and its secretary's form to claim for it.
import calls { Seen }
import editing { Draft }
import icons { Icon }
import widgets/dialog
import ../../share/dates
import ../../share/money { Cost, dollars }
import ../../src/matches { Match }
import ../../src/sides { HistoryEntry, Side }
import ../../src/trips { Claim }
import ./badges { StatusBadge }
import ./layout { FormButtons, FormDialog }

pub view TripCard(shown: Match, side: Side, place: Str) {
  live has_journey = side.status is not :at_home | :absent | :called_off or side.claimed is not none
  live decision = calls.deciding_on(shown)
  var is_editing = false

  <article class="card trip" aria-label="{side.club}'s trip">
    <header class="row">
      <h3>{side.club}</h3>
      <StatusBadge status={side.status}/>
    </header>
    if @has_journey {
      <p class="muted route">{side.from} <Icon name={icons.arrow_right_left}/> {place}</p>
      <dl class="sum">
        if side.claimed is some(claimed) {
          <div><dt>"Spent"</dt><dd>{dollars(claimed.details.spent)}</dd></div>
        }
        <div>
          <dt>"Standard fare"</dt><dd>{side.fare.map(it => dollars(it)) else "Not set"}</dd>
        </div>
        if side.counts_at is some(cost) {
          <div class="total"><dt>"Counts at"</dt><dd>{dollars(cost)}</dd></div>
        }
      </dl>
    } else {
      <p class="muted">"There's no trip to claim for."</p>
    }
    if side.claimed is some(claimed) {
      <p class="muted note">
        if not claimed.details.note.is_blank() { "“{claimed.details.note}” " }
        "Claimed by {side.claimed_by}."
      </p>
      if side.may_change {
        <div class="row">
          <button on.click={@is_editing = true}>"Edit the claim"</button>
          <WithdrawButton claimed={claimed}/>
        </div>
      }
    } else if side.may_claim {
      <button class="primary" on.click={@is_editing = true}>"Claim for this trip"</button>
    }
    if not side.history.is_empty() { <History entries={side.history}/> }
    if @is_editing {
      <TripDialog seen={@decision.seen} side={side} place={place} on.close={@is_editing = false}/>
    }
  </article>
}

view History(entries: List<HistoryEntry>) {
  <div class="history">
    <h4>"The claim's history"</h4>
    <ol>
      for i, entry in entries key i {
        <li>
          <span class="two-lines">
            {describe(entry)}<small>"{entry.by} · {dates.day(entry.date)}"</small>
          </span>
        </li>
      }
    </ol>
  </div>
}

fn describe(entry: HistoryEntry) -> Text {
  match (entry.before, entry.after) {
    (none, some(after)) => "Made at {dollars(after)}"
    (some(before), some(after)) if before == after => "Changed, and still {dollars(after)}"
    (some(before), some(after)) => "Changed from {dollars(before)} to {dollars(after)}"
    (some(before), none) => "Withdrawn from {dollars(before)}"
    (none, none) => panic("a change has an amount before it or after it")
  }
}

view WithdrawButton(claimed: Claim) {
  live decision = calls.deciding_on(claimed)

  <button
    class="ghost"
    on.click={
      if await dialog.confirm("Withdraw this claim?", accept: "Withdraw", is_destructive: true) {
        await Server.trips.withdraw(@decision.seen)
      }
    }
  >
    "Withdraw the claim"
  </button>
}

// Makes the club's claim, or else edits the one that it had when the dialog opened.
view TripDialog(seen: Seen<Match>, side: Side, place: Str, on.close) {
  var is_new = side.claimed is none
  var draft = Draft.of(if @is_new { none } else { side.claimed?.details })

  <FormDialog title="{side.from} to {place} and back" on.close={on.close()}>
    <form
      edits={edit @draft}
      key={seen.value.id}
      on.submit={
        if @is_new {
          await Server.trips.add(seen, side.club_id, form)
        } else {
          await Server.trips.update(seen.value.season_id, seen.value.id, side.club_id, form)
        }
        on.close()
      }
    >
      <div>
        <label>
          "What the trip cost"
          <span class="input">
            <span>"$"</span>
            <input
              aria-label="What the trip cost"
              inputmode="decimal"
              value={edit @draft.spent}
              required
              autofocus
            />
          </span>
        </label>
        <small class="muted">
          "If one bus carried several teams, enter only this team's part."
        </small>
      </div>
      <p class="alert" role="status">{forecast(@draft.spent.value(), side.fare)}</p>
      <label>
        "Note for the treasurer"
        <textarea
          value={edit @draft.note}
          placeholder="Who drove, or the receipt's number"
        ></textarea>
      </label>
      <FormButtons on.cancel={on.close()}/>
    </form>
  </FormDialog>
}

fn forecast(typed: Cost?, standard: Cost?) -> Text {
  fare =
    standard else return "This journey has no standard fare yet. The trip will count once it has."
  spent = typed else return "The standard fare is {dollars(fare)}."
  if spent <= fare { return "That's within the standard fare of {dollars(fare)}." }
  "Only the standard fare of {dollars(fare)} counts, so your club bears the other {dollars(spent - fare)}."
}
