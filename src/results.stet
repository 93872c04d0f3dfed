// Whether each match was played. Either club's secretary may say, either may dispute that, and the
// treasurer has the last word.
import calls { Seen }
import time
import server/backend { Staff, Tx }
import ./access { Viewer }
import ./account
import ./calendar
import ./matches { Match }
import ./records { Dispute, Fixture, Outcome, Reason, Report }
import ./roles { Role }
import ./seasons
import ./state { State }

// What a person has in front of them when they record, dispute or clear a result.
pub data Standing { shown: Match, outcome: Outcome?, dispute: Text? }

pub data ResultPanel {
  standing: Standing,
  recorded_by: Text,
  disputed_by: Text,
  is_final: Bool,
  may_record: Bool,
  may_dispute: Bool,
  may_clear: Bool,
}

pub fn panel(db: State, viewer: Viewer, today: time.Date, shown: Match) -> ResultPanel {
  fixture = matches.find(db, shown.season_id, shown.id)
  report = db.reports.get(shown.key())
  is_open = db.is_open(shown.season_id)
  ResultPanel {
    standing: standing(db, shown),
    recorded_by: account.name_of(db, report?.by_id else ""),
    disputed_by: account.name_of(db, report?.dispute?.by_id else ""),
    is_final: report?.is_final else false,
    may_record: is_open
      and fixture.date <= today
      and viewer.recording_refusal(fixture, report) is none,
    may_dispute: is_open and viewer.disputing_refusal(fixture, report) is none,
    may_clear: is_open and viewer.is_treasurer and report is not none,
  }
}

export mutation record(edit db: State, edit tx: Tx, seen: Seen<Standing>, outcome: Outcome) {
  spec recorded = (seen.value.shown.season_id, Text(seen.value.shown.id))

  // It's saved as it was sent, and is final just when it's the treasurer's.
  claim if succeeds {
    db.reports.row(recorded)
        == Report { outcome, by_id: tx.user_id, is_final: tx.role >= Role.treasurer.rank() }
      and db.reports.differs_only_at(old db.reports, recorded)
  }

  viewer = access.viewer_in(db, tx)
  fixture = find_as_seen(db, seen)
  key = seen.value.shown.key()
  access.permit(viewer.recording_refusal(fixture, db.reports.get(key)))
  calendar.check_has_come(fixture.date, tx.now)
  db.reports.put(key, Report { outcome, by_id: tx.user_id, is_final: viewer.is_treasurer })
}

export mutation dispute(edit db: State, edit tx: Tx, seen: Seen<Standing>, reason: Reason) {
  viewer = access.viewer_in(db, tx)
  fixture = find_as_seen(db, seen)
  key = seen.value.shown.key()
  access.permit(viewer.disputing_refusal(fixture, db.reports.get(key)))
  _ = db.reports.update(key, report => { report.dispute = Dispute { by_id: tx.user_id, reason } })
}

export mutation clear(_: Staff, edit db: State, seen: Seen<Standing>) {
  _ = find_as_seen(db, seen)
  db.reports.remove(seen.value.shown.key())
}

pub fn standing(db: State, shown: Match) -> Standing {
  report = db.reports.get(shown.key())
  Standing { shown, outcome: report?.outcome, dispute: report?.dispute?.reason }
}

fn find_as_seen(db: State, seen: Seen<Standing>) -> Fixture {
  Match { season_id, id, .. } = seen.value.shown
  _ = seasons.find_open(db, season_id)
  seen.check_unchanged(
    standing(db, matches.shown(db, season_id, id)),
    message: "Someone has just changed this match or its result. Have another look.",
  )

  matches.find(db, season_id, id)
}
