// What has still to be recorded or decided before a season's pool is complete.
import time
import ./access { Viewer }
import ./schedule
import ./sides
import ./state { State }

// The first three count matches, and the others count trips.
pub data LooseEnds {
  upcoming: Int = 0,
  needs_result: Int = 0,
  disputed: Int = 0,
  needs_fare: Int = 0,
  not_claimed: Int = 0,
}

pub fn of_season(db: State, today: time.Date, season_id: Int) -> LooseEnds {
  var ends = LooseEnds {}
  for (key, fixture) in db.matches_in(season_id) {
    match schedule.stage_of(fixture, db.reports.get(key), today) {
      :upcoming => ends.upcoming += 1
      :needs_result => ends.needs_result += 1
      :disputed => ends.disputed += 1
      :played | :no_show | :called_off => {}
    }

    for club_id in fixture.club_ids() {
      status = sides.status_of(db, today, key, fixture, club_id)
      if status is :needs_fare { ends.needs_fare += 1 }
      if status is :not_claimed { ends.not_claimed += 1 }
    }
  }

  ends
}

// A match that's waiting for a club's secretary.
pub data Reminder {
  key match_id: Text,
  date: time.Date,
  opponent: Text,
  needs_result: Bool,
  needs_claim: Bool,
}

// Oldest first.
pub fn reminders(db: State, viewer: Viewer, today: time.Date, season_id: Int) -> List<Reminder> {
  club_id = viewer.club_id else return []
  var found = List<Reminder>()
  for (key, fixture) in db.matches_in(season_id) {
    if not fixture.has_club(club_id) or fixture.date > today { continue }
    reminder = Reminder {
      match_id: key.1,
      date: fixture.date,
      opponent: db.club(fixture.opponent_of(club_id)).name,
      needs_result: not db.reports.has(key),
      needs_claim: sides.status_of(db, today, key, fixture, club_id) is :not_claimed,
    }

    if reminder.needs_result or reminder.needs_claim { found.push(reminder) }
  }

  found.sorted_by(it => it.date)
}
