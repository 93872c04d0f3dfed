// Whether each match was played. Either club's secretary may say, but the other club has to agree
// that it was called off or that they stayed away. Each may dispute a result once, and the
// treasurer has the last word.
import calls { Seen }
import time
import server/backend { Staff, Tx }
import ./access { Viewer }
import ./account
import ./calendar
import ./matches { Match }
import ./records { Dispute, Fixture, Outcome, Reason, Report }
import ./roles { Role }
import ./seasons
import ./state { State }

// What a person has in front of them when they record, dispute or clear a result.
pub data Standing { shown: Match, outcome: Outcome?, reasons: List<Text> }

// What a secretary has in front of them when they agree. It names the report, so that an answer to
// one that has been cleared can't count for the next, even if that says the same.
pub data Question { standing: Standing, report_id: Text }

pub type Agreement = awaited(club: Text) | given(club: Text, by: Text)

// `club` is none if the dispute was saved without one, and its author has since left the club.
pub data Objection { by: Text, club: Text?, reason: Text }

pub data ResultPanel {
  standing: Standing,
  recorded_by: Text,
  agreement: Agreement?,
  question: Question?,  // for someone who may agree
  objections: List<Objection>,
  is_final: Bool,
  may_record: Bool,
  may_dispute: Bool,
  may_clear: Bool,
}

pub fn panel(db: State, viewer: Viewer, today: time.Date, shown: Match) -> ResultPanel {
  fixture = matches.find(db, shown.season_id, shown.id)
  report = db.reports.get(shown.key())
  is_open = db.is_open(shown.season_id)
  ResultPanel {
    standing: standing(db, shown),
    recorded_by: account.name_of(db, report?.by_id else ""),
    agreement: agreement(db, fixture, report),
    question: if is_open and viewer.agreeing_refusal(fixture, report) is none {
      Question { standing: standing(db, shown), report_id: report_id(db, shown) }
    } else {
      none
    },
    objections: (report?.disputes else []).map(it => objection(db, fixture, it)),
    is_final: report?.is_final else false,
    may_record: is_open
      and fixture.date <= today
      and viewer.recording_refusal(fixture, report) is none,
    may_dispute: is_open and viewer.disputing_refusal(db, fixture, report) is none,
    may_clear: is_open and viewer.is_treasurer and report is not none,
  }
}

fn agreement(db: State, fixture: Fixture, report: Report?) -> Agreement? {
  saved = try report
  club = db.club(try saved.asked_id(fixture)).name
  if saved.agreed_by_id is some(by_id) { return :given(club, account.name_of(db, by_id)) }
  if saved.awaited_id(fixture) is none { none } else { :awaited(club) }
}

fn objection(db: State, fixture: Fixture, dispute: Dispute) -> Objection {
  club_id = fixture.club_ids().first_where(id => db.club_behind(dispute) == id)
  Objection {
    by: account.name_of(db, dispute.by_id),
    club: club_id.map(id => Text(db.club(id).name)),
    reason: dispute.reason,
  }
}

export mutation record(edit db: State, edit tx: Tx, seen: Seen<Standing>, outcome: Outcome) {
  spec recorded = (seen.value.shown.season_id, Text(seen.value.shown.id))
  spec is_final = (old tx).role >= Role.treasurer.rank()

  // It's saved as it was sent, with no answers, and is final just when it's the treasurer's.
  claim if succeeds {
    db.reports.row(recorded) is some(saved)
      and saved == Report {
        id: saved.id,
        outcome,
        by_id: tx.user_id,
        club_id: if is_final { none } else { db.secretaries.row(tx.user_id) },
        is_final,
      }
      and db.reports.differs_only_at(old db.reports, recorded)
  }

  viewer = access.viewer_in(db, tx)
  fixture = find_as_seen(db, seen)
  key = seen.value.shown.key()
  access.permit(viewer.recording_refusal(fixture, db.reports.get(key)))
  calendar.check_has_come(fixture.date, tx.now)
  id = tx.new_id()
  db.reports.put(key, Report {
    id,
    outcome,
    by_id: tx.user_id,
    club_id: if viewer.is_treasurer { none } else { viewer.club_id },
    is_final: viewer.is_treasurer,
  })
}

export mutation agree(edit db: State, edit tx: Tx, seen: Seen<Question>) {
  spec shown = seen.value.standing.shown

  // It's accepted just from the club that's awaited, and for the very report that was shown.
  claim succeeds
    == (is_current(old db, seen.value.standing)
      and old db.matches.row(shown.key()) is some(arranged)
      and old db.reports.row(shown.key()) is some(saved)
      and saved.id == seen.value.report_id
      and saved.by_id != tx.user_id
      and old db.secretaries.row(tx.user_id) is some(club_id)
      and saved.awaited_id(arranged) == club_id)
  claim if succeeds { db.reports.row(shown.key())?.agreed_by_id == tx.user_id }

  viewer = access.viewer_in(db, tx)
  fixture = find_as_seen(db, Seen.of(seen.value.standing))
  key = seen.value.standing.shown.key()
  seen.check_unchanged(
    Question { ..seen.value, report_id: report_id(db, seen.value.standing.shown) },
    message: just_changed,
  )
  access.permit(viewer.agreeing_refusal(fixture, db.reports.get(key)))
  _ = db.reports.update(key, report => { report.agreed_by_id = tx.user_id })
}

export mutation dispute(edit db: State, edit tx: Tx, seen: Seen<Standing>, reason: Reason) {
  spec disputed = (seen.value.shown.season_id, Text(seen.value.shown.id))

  // Whatever the other club has said, a club that hasn't been heard yet is heard.
  claim succeeds
    == (is_current(old db, seen.value)
      and old db.secretaries.row(tx.user_id) is some(club_id)
      and (club_id == seen.value.shown.details.home_id
        or club_id == seen.value.shown.details.away_id)
      and old db.reports.row(disputed) is some(saved)
      and not saved.is_final
      and saved.disputes.all(it => (old db).club_behind(it) != club_id))
  claim if succeeds { db.reports.row(disputed)?.disputes.last()?.reason == reason }

  viewer = access.viewer_in(db, tx)
  fixture = find_as_seen(db, seen)
  key = seen.value.shown.key()
  access.permit(viewer.disputing_refusal(db, fixture, db.reports.get(key)))
  added = Dispute { by_id: tx.user_id, reason, club_id: viewer.club_id }
  _ = db.reports.update(key, report => { report.disputes.push(added) })
}

export mutation clear(_: Staff, edit db: State, seen: Seen<Standing>) {
  _ = find_as_seen(db, seen)
  db.reports.remove(seen.value.shown.key())
}

pub fn standing(db: State, shown: Match) -> Standing {
  report = db.reports.get(shown.key())
  reasons = (report?.disputes else []).map(it => Text(it.reason))
  Standing { shown, outcome: report?.outcome, reasons }
}

fn report_id(db: State, shown: Match) -> Text { db.reports.get(shown.key())?.id else "" }

const just_changed = "Someone has just changed this match or its result. Have another look."

fn find_as_seen(db: State, seen: Seen<Standing>) -> Fixture {
  Match { season_id, id, .. } = seen.value.shown
  _ = seasons.find_open(db, season_id)
  seen.check_unchanged(standing(db, matches.shown(db, season_id, id)), message: just_changed)
  matches.find(db, season_id, id)
}

// ## What the claims mean

// Whether the match and its result are as someone saw them, in an open season.
spec fn is_current(db: State, seen: Standing) -> Bool {
  db.seasons.row(seen.shown.season_id) is some(season)
    and season.books is none
    and db.matches.row(seen.shown.key()) is some(fixture)
    and seen.shown.details == matches.Details(fixture)
    and seen == standing(db, seen.shown)
}
