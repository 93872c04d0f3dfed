// These tests break each rule in `State.rules` on purpose. The mutations never do, so nothing else
// would notice if a rule were weakened or removed.

const treasurer = "tia"

fn sample_state() -> State {
  var sample = State {}
  sample.clubs.insert("town", Club { name: "Town", town: "Kingston" })
  sample.secretaries.insert("ann", "town")
  sample
}

// Returns the name of the rule that stops `user_id` from making this edit, or "" if none does.
fn broken_rule(before: State, user_id: Str, make_edit: fn(edit State)) -> Text {
  role = if user_id == treasurer { Role.treasurer } else { Role.member }
  var after = copy before, tx = saved_state.fake_tx(user_id, Moment.epoch(), role.rank())
  make_edit(edit after)
  saved_state.run_rules(before, after, edit tx)
  if tx.broken_rule is some(rule) { "{rule.text()}" } else { "" }
}

test "only the treasurer can set someone else's name" {
  db = sample_state()
  expect broken_rule(db, each("ann", treasurer), it => it.names.put("ann", "Ann")) == ""
  expect broken_rule(db, "bo", it => it.names.put("ann", "Ann"))
    == "only the treasurer can set someone else's name"
}

fn change_setup(edit db: State, table_name: Str) {
  match table_name {
    "clubs" => db.clubs.put("new", Club { name: "New", town: "Lucea" })
    "secretaries" => db.secretaries.put("mal", "town")
    "venues" => db.venues.put("new", "New courts")
    "seasons" => db.seasons.put(9, Season { name: "New" })
    else => panic("there's no such table")
  }
}

test "only the treasurer runs the association" {
  table_name = each("clubs", "secretaries", "venues", "seasons")
  expect broken_rule(sample_state(), treasurer, it => change_setup(edit it, table_name)) == ""
  expect broken_rule(sample_state(), each("ann", "mal"), it => change_setup(edit it, table_name))
    == "only the treasurer runs the association"
}
