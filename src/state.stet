// What the server saves. Rows are held in memory, and each change is synced to a log on disk before
// the reply is sent. Every change has to pass the rules at the end of this file.
import server/members
import server/saved_state
import server/store
import ./records { Club, Name, Season, UserName }
import ./roles { Role }

pub type State {
  // By user id. Show these to others, and not email addresses.
  pub names: store.Table<Text, UserName> = store.Table(),
  pub clubs: store.Table<Text, Club> = store.Table(),        // by id
  pub secretaries: store.Table<Text, Text> = store.Table(),  // each one's club, by user id
  pub venues: store.Table<Text, Name> = store.Table(),       // by id
  pub seasons: store.Table<Int, Season> = store.Table(),     // by id
  pub last_season_id: Int = 0,
}

pub State is store.Tables

pub const database = saved_state.Database<State>.new()

// Users sign in with an email address that they've shown is theirs. Their session is in a cookie.
pub const store_options: saved_state.Options = saved_state.Options {
  members: members.Options {
    token_transport: :cookie,
    names: :confirmed_emails,
    // So that an admin who leaves can be removed by another.
    top_role: Role.admin.rank(),
  },
}

pub State is saved_state.Stored {
  keeps_members = true
  keeps_jobs = true
  staff_role = Role.treasurer.rank()  // The lowest rank for an export that takes `Staff`.

  // This runs after every change, whichever mutation, job or sign-up made it. If a rule is broken,
  // nothing is saved. Each `proved require` has `stet prove` show that no mutation breaks it.
  fn rules(before: State, after: State, edit tx: saved_state.Tx) {
    // A new table won't compile until it's listed here.
    State { names, clubs, secretaries, venues, seasons, last_season_id: _ } = after
    is_treasurer = tx.role >= Role.treasurer.rank()

    only_own_name = names.all_changes(before.names, (member_id, _, _) => member_id == tx.user_id)
    tx.guard_rule("only the treasurer can set someone else's name", only_own_name or is_treasurer)

    leaves_setup_alone = clubs.all_changes(before.clubs, (_, _, _) => false)
      and secretaries.all_changes(before.secretaries, (_, _, _) => false)
      and venues.all_changes(before.venues, (_, _, _) => false)
      and seasons.all_changes(before.seasons, (_, _, _) => false)
    kept_setup =
      tx.keeps_rule("only the treasurer runs the association", is_treasurer or leaves_setup_alone)
    proved require kept_setup
  }
}
