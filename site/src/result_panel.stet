// The part of a match's screen that says whether it was played.
import calls
import widgets/dialog
import ../../src/records { Outcome }
import ../../src/results { Question, ResultPanel, Standing }
import ../../src/schedule { Listed }
import ./layout { FormButtons, FormDialog }

pub view ResultSection(panel: ResultPanel, listed: Listed) {
  live decision = calls.deciding_on(panel.standing)
  live is_undecided = listed.stage is :needs_result | :needs_agreement | :disputed
  var is_changing = false
  var is_disputing = false

  fn record(outcome: Outcome) {
    if outcome is not :played {
      question = "{statement(outcome, listed)}?"
      if not await dialog.confirm(question, detail: consequence(outcome, listed), accept: "Yes") {
        return
      }
    }

    await Server.results.record(@decision.seen, outcome)
    @is_changing = false
  }

  <section class="result">
    <h2>"Result"</h2>
    if panel.standing.outcome is some(outcome) {
      <p class="verdict">{statement(outcome, listed)}</p>
      <p class="muted">
        "{consequence(outcome, listed)} "
        if panel.is_final {
          "Decided by {panel.recorded_by}."
        } else {
          "Reported by {panel.recorded_by}."
        }
      </p>
    } else if listed.stage is :upcoming {
      <p class="muted">"The result can be recorded from the day of the match."</p>
    } else {
      <p class="muted">"Nobody has said yet whether this match was played."</p>
    }
    match panel.agreement {
      some(:awaited(club)) => <p class="alert agreement">
        "Waiting for {club} to agree to this result, or to dispute it."
      </p>
      some(:given(club, by)) => <p class="muted agreement">"Agreed by {by}, for {club}."</p>
      none => {}
    }
    for i, objection in panel.objections key i {
      <p class="alert warning">
        {objection.by}
        if objection.club is some(club) { ", for {club}," }
        " has asked the treasurer to look at this: “{objection.reason}”"
      </p>
    }
    <div class="row">
      if panel.question is some(question) { <AgreeButton question={question} listed={listed}/> }
      if panel.may_record and (@is_undecided or @is_changing) {
        for outcome in Outcome.all {
          <button on.click={await record(outcome)}>{statement(outcome, listed)}</button>
        }
        if panel.may_clear {
          <button class="ghost" on.click={await Server.results.clear(@decision.seen)}>
            "Clear the result"
          </button>
        }
      } else if panel.may_record {
        <button on.click={@is_changing = true}>"Change the result"</button>
      } else if panel.may_dispute {
        <button on.click={@is_disputing = true}>"Dispute the result"</button>
      }
    </div>
    // A result's arrival isn't a change that someone who is disputing it can have missed.
    if panel.standing.outcome is not none or @is_disputing {
      <DisputeDialog
        standing={panel.standing}
        is_open={@is_disputing}
        on.close={@is_disputing = false}
      />
    }
  </section>
}

view AgreeButton(question: Question, listed: Listed) {
  live decision = calls.deciding_on(question)

  outcome = question.standing.outcome else return

  <button
    class="primary"
    on.click={
      // The result may be replaced while they're being asked, and this answer isn't to the new one.
      seen = @decision.seen
      asked = "{statement(outcome, listed)}?"
      if await dialog.confirm(asked, detail: consequence(outcome, listed), accept: "Yes") {
        await Server.results.agree(seen)
      }
    }
  >
    "Agree to the result"
  </button>
}

// This is drawn even while it's shut, so that it notices a change from just before it opens.
view DisputeDialog(standing: Standing, is_open: Bool, on.close) {
  live decision = calls.deciding_on(standing)

  if not is_open { return }

  <FormDialog title="Dispute" on.close={on.close()}>
    <form
      on.submit={
        await Server.results.dispute(@decision.seen, form)
        on.close()
      }
    >
      <label>"What really happened?" <textarea name="reason" required autofocus></textarea></label>
      <p class="muted">"The treasurer will decide. Other secretaries can read what you write."</p>
      <FormButtons save="Send to the treasurer" on.cancel={on.close()}/>
    </form>
  </FormDialog>
}

fn statement(outcome: Outcome, listed: Listed) -> Text {
  match outcome {
    :played => "It was played"
    :home_absent => "{listed.home} didn't turn up"
    :away_absent => "{listed.away} didn't turn up"
    :called_off => "It was called off"
  }
}

fn consequence(outcome: Outcome, listed: Listed) -> Text {
  match outcome {
    :played => "It counts as a match played for both clubs."
    :home_absent => "{listed.home} pays for any journey that {listed.away} wasted."
    :away_absent => "{listed.away} pays for any journey that {listed.home} wasted."
    :called_off => "Neither the match nor any trip to it counts."
  }
}
