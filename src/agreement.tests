// A result that would cost the other club waits for that club to agree.
import calls { Seen }
import tasks
import test_tabs { css }
import server/scenarios { becomes_true, wait }
import ./conditions
import ./helpers {
  Association, Person, Team, address_of, association, dispute, question_for, report, says,
  standing_of,
}
import ./main { play }
import ./old_rows
import ./overview
import ./people { secretary_of }
import ./records { Outcome, Report }
import ./results { Question }

with scenarios

const waiting =
  "The season can't be closed yet. It has results that are waiting for a club to agree."

fn balances(it: Association) -> List<Text> {
  it.pool_for(it.hal).lines.map(line => "{line.club} {line.balance}")
}

test "a club that stayed away can't escape the cost by saying that it was called off"
    with test_tabs {
  play(() => {
    it = association()
    shown = it.claimed_match()
    report(it.kim, shown, :called_off)
    expect it.close() fails e and e.message == waiting
    expect it.pat.open_tab("/").texts(css(".to-do li"))
      == ["Agree to the result, or dispute it Against Kingston, Sat 5 Dec 2026"]

    dispute(it.pat, shown, "They never came.")
    expect it.pat.open_tab("/").count(css(".to-do li")) == 0
    it.record(shown, :home_absent)
    it.close()
    expect it.pool_for(it.hal).average is none
    expect balances(it) == ["Kingston -18000.00", "Portland 18000.00"]
  })
}

test "only the other club can agree that it was called off, and the season then closes"
    with test_tabs {
  play(() => {
    it = association()
    shown = it.claimed_match()
    report(it.kim, shown, :called_off)
    office = it.treasurer.open_tab("/")
    office.click("1 result is waiting for a club to agree")
    expect office.texts(css("tbody .badge")) == ["Not yet agreed"]
    office.click("Kingston v Portland")
    expect office.texts(css(".agreement"))
      == ["Waiting for Portland to agree to this result, or to dispute it."]

    for other in [secretary_of(it.kingston, "ken"), copy it.hal, copy it.treasurer] {
      expect not other.open_tab(address_of(shown)).is_visible("Agree to the result")
      expect other.send(Server.results.agree(question_for(it.pat, shown))) fails e
        and e.message == "This result isn't waiting for your club to agree."
    }

    pat = it.pat.open_tab("/")
    pat.click(css(".to-do a"))
    pat.click("Agree to the result")
    expect says(pat, "Neither the match nor any trip to it counts.")
    pat.click("Yes")
    expect becomes_true(15s, () => says(office, "Agreed by pat, for Portland."))
    expect pat.is_visible("Dispute the result") and not pat.is_visible("Agree to the result")
    pat.click("Pool")
    expect pat.count(css(".to-do li")) == 0
    it.close()
    pat.click("Payments")
    expect says(pat, "No club pays or draws anything.")
  })
}

test "a no-show counts while it waits, and an agreement goes when its result is cleared"
    with test_tabs {
  play(() => {
    it = association()
    shown = it.claimed_match()
    report(it.pat, shown, :home_absent)
    expect balances(it) == ["Kingston -18000.00", "Portland 18000.00"]
    expect it.close() fails e and e.message == waiting

    agreeing = Server.results.agree(question_for(it.kim, shown))
    it.kim.send(agreeing)
    it.treasurer.send(Server.results.clear(standing_of(it.treasurer, shown)))
    report(it.pat, shown, :home_absent)
    expect it.kim.send(agreeing) fails e and e.code == "changed_elsewhere"
    expect it.close() fails e and e.message == waiting

    office = it.treasurer.open_tab(address_of(shown))
    office.click("Kingston didn't turn up")
    office.click("Yes")
    it.close()
  })
}

test "a club's own absence needs no agreement, and nor does a match that was played" {
  (outcome, owed) = each((Outcome.home_absent, "18000.00"), (Outcome.played, "9000.00"))
  play(() => {
    it = association()
    report(it.kim, it.claimed_match(), outcome)
    it.close()
    expect balances(it) == ["Kingston -{owed}", "Portland {owed}"]
  })
}

test "a result that was saved before clubs had to agree needs no agreement" {
  var db = old_rows.league()
  saved = Report { outcome: each(Outcome.all), by_id: "kim", is_final: false }
  old_rows.put_match(edit db, "old", saved)
  [game] = db.matches_in(1) else panic("there's one match")
  expect saved.awaited_id(game.1) is none and conditions.is_decided(db, game)
}

test "a Yes on the screen isn't taken for a result that has replaced the one that was asked about"
    with test_tabs {
  (next, is_late) = (each(Outcome.called_off, Outcome.away_absent), each(true, false))
  play(() => {
    it = association()
    shown = it.claimed_match()
    report(it.kim, shown, :called_off)
    pat = it.pat.open_tab(address_of(shown))
    pat.click("Agree to the result")
    if is_late {
      pat.set_network(:late_request(10s))
      pat.click("Yes")
    }

    it.treasurer.send(Server.results.clear(standing_of(it.treasurer, shown)))
    report(it.kim, shown, next)
    wait(40s)
    if not is_late { pat.click("Yes") }
    expect it.close() fails e and e.message == waiting

    pat.set_network(:ok)
    pat.reload()
    pat.click("Agree to the result")
    pat.click("Yes")
    it.close()
  })
}

test "an agreement that races a clearing and a new report never counts for the new one" {
  play(() => {
    it = association()
    shown = it.claimed_match()
    report(it.kim, shown, :called_off)
    agreeing = Server.results.agree(question_for(it.pat, shown))
    simulate(only: [], () => {
      _ = tasks.map_index(2, i => {
        if i == 0 { return it.pat.post_call(agreeing).status() }
        it.treasurer.send(Server.results.clear(standing_of(it.treasurer, shown)))
        report(it.kim, shown, :called_off)
        200
      })

      expect it.close() fails e and e.message == waiting
    })
  })
}

type Step =
  | report(Team, Person, Outcome)
  | agree(Team, Person)
  | dispute(Team, Person)
  | decide
  | clear

// Who may report, agree to and dispute one match's result, as NOTES.md has it. `reporter` is none
// if no secretary's result is in.
data Model {
  reporter: (Team, Person)? = none,
  awaited: Team? = none,
  disputers: List<Team> = [],
  is_final: Bool = false,
}

// Returns whether the step is allowed.
fn Model.take_step(edit self, step: Step) -> Bool {
  match step {
    :report(team, person, outcome) => {
      if team is :others or @is_final or @reporter is not none { return false }
      @reporter = (team, person)
      @awaited = match (team, outcome) {
        (:hosts, :called_off | :away_absent) => Team.visitors
        (:visitors, :called_off | :home_absent) => Team.hosts
        else => none
      }
    }
    :agree(team, person) => {
      if @awaited != team or @reporter?.1 == person { return false }
      @awaited = none
    }
    :dispute(team, _) => {
      if team is :others or @reporter is none or @disputers.has(team) { return false }
      @disputers.push(team)
      if @awaited == team { @awaited = none }
    }
    :decide => self = Model { is_final: true }
    :clear => self = Model {}
  }

  true
}

test "whoever reports and answers, a season can close just when no club is left to be heard" (
  first: Outcome,
  steps: List<Step>,
) {
  set_time_limit(3m)
  play(() => {
    it = association()
    shown = it.claimed_match()
    var model = Model {}

    // An Agree names the last report that anyone was asked about, which may have gone since.
    var report_id = "none yet", is_stale = true
    for step in [Step.report(:hosts, :kim, first)] + steps {
      standing = standing_of(it.treasurer, shown)
      reply = match step {
        :report(team, person, outcome) =>
          it.acting_for(team, person).post_call(Server.results.record(standing, outcome))
        :agree(team, person) => {
          question = Question { standing: standing.value, report_id }
          it.acting_for(team, person).post_call(Server.results.agree(Seen.of(question)))
        }
        :dispute(team, person) =>
          it.acting_for(team, person).post_call(Server.results.dispute(standing, "No"))
        :decide => it.treasurer.post_call(Server.results.record(standing, :called_off))
        :clear => it.treasurer.post_call(Server.results.clear(standing))
      }

      status = if step is :agree(_, _) and is_stale {
        400
      } else if model.take_step(step) {
        200
      } else {
        403
      }

      expect reply.status() == status
      if step is :decide | :clear { is_stale = true }
      is_settled =
        model.reporter is not none and model.awaited is none and model.disputers.is_empty()
      expect (it.proposal().value.refusal is none) == (model.is_final or is_settled)

      for team in Team.all {
        person: Person = if model.reporter?.1 == :hal { :pat } else { :hal }
        secretary = it.acting_for(team, person)
        to_do = secretary.send(Server.overview.of_season(it.season)).to_do else panic("it's open")
        expect to_do.jobs.any(one => one.needs_answer) == (model.awaited == team)
        if model.awaited == team {
          report_id = question_for(secretary, shown).value.report_id
          is_stale = false
        }
      }
    }
  })
}
