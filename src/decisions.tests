// A screen follows other people's changes, so it can change just before someone presses a button.
// Add each form that sends a `Seen` here.
import calls { Edit }
import test_tabs { BrowserTab, css }
import server/scenarios { wait }
import ./helpers { Association, address_of, association, report, says, standing_of }
import ./main { play }
import ./matches { Match }
import ./results

with scenarios

table Form | opener: Str                   | field: Str              | button: Str {
  trip     | "Claim for this trip"         | "What the trip cost"    | "Save"
  dispute  | "Dispute the result"          | "What really happened?" | "Send to the treasurer"
  payment  | "Receive from club: Kingston" | "Amount"                | "Save"
  payout   | "Pay out to club: Portland"   | "Amount"                | "Save"
}

type Timing = no_change | before_it_opens | while_it_is_open

test "a form is stopped once if its record has changed on the screen, and is otherwise sent"
    with test_tabs {
  (form, timing) = (each(Form.all), each(Timing.all))
  play(() => {
    it = association()
    shown = it.add_match(it.kingston, it.portland)
    report(it.kim, shown, :played)
    tab = screen_with(it, shown, form)
    if timing is :before_it_opens { change_record(it, shown, form) }
    tab.click(form.opener)
    tab.type(form.field, "100")
    if timing is :while_it_is_open { change_record(it, shown, form) }
    tab.click(form.button)
    if timing is not :no_change {
      expect says(tab, "That wasn't saved, because this has changed")
      tab.click(form.button)
    }

    expect tab.count(css("dialog form")) == 0
  })
}

fn screen_with(it: Association, shown: Match, form: Form) -> BrowserTab {
  if form is :trip | :dispute { return it.pat.open_tab(address_of(shown)) }
  it.set_fare(it.portland, it.kingston, 900)
  it.play(shown, :played, away: 900)
  if form is :payment { it.close() } else { it.pay_in(it.kingston, 450) }
  it.treasurer.open_tab("/seasons/{it.season}/payments")
}

// Someone else makes a change, and the screen has time to show it.
fn change_record(it: Association, shown: Match, form: Form) {
  match form {
    :trip => {
      renamed = Edit.of(shown.details, matches.Details { ..shown.details, division: "Juniors" })
      _ = it.treasurer.send(Server.matches.update(it.season, shown.id, renamed))
    }
    :dispute => {
      it.treasurer.send(Server.results.clear(standing_of(it.treasurer, shown)))
      report(it.kim, shown, :away_absent)
    }
    :payment => it.pay_in(it.kingston, 100)
    :payout => it.pay_out(it.portland, 100)
  }

  wait(5s)
}
