// These tests break each rule in `State.rules` on purpose. The mutations never do, so nothing else
// would notice if a rule were weakened or removed.

const treasurer = "tia"

fn sample_state() -> State {
  var sample = State {}
  sample.clubs.insert("town", Place { name: "Town", town: "Kingston" })
  sample
}

// Returns the name of the rule that stops `user_id` from making this edit, or "" if none does.
fn broken_rule(before: State, user_id: Str, make_edit: fn(edit State)) -> Text {
  role = if user_id == treasurer { Role.treasurer } else { Role.member }
  var after = copy before, tx = saved_state.fake_tx(user_id, Moment.epoch(), role.rank())
  make_edit(edit after)
  saved_state.run_rules(before, after, edit tx)
  if tx.broken_rule is some(rule) { "{rule.text()}" } else { "" }
}

test "only the treasurer can set someone else's name" {
  db = sample_state()
  expect broken_rule(db, each("ann", treasurer), it => it.names.put("ann", "Ann")) == ""
  expect broken_rule(db, "bo", it => it.names.put("ann", "Ann"))
    == "only the treasurer can set someone else's name"
}

test "only the treasurer runs the association" {
  place = Place { name: "New", town: "Lucea" }
  expect broken_rule(sample_state(), treasurer, it => it.clubs.put("new", place)) == ""
  expect broken_rule(sample_state(), "ann", it => it.clubs.put("new", place))
    == "only the treasurer runs the association"
}
