// These tests break each rule in rules.stet on purpose. The mutations never do, so nothing else
// would notice if a rule were weakened or removed.

fn sample() -> State {
  var db = State {}
  db.tunes.insert("tune", Tune { name: "Savannah Grass" })
  db
}

// Returns whether the rules let this person make this edit to the sample.
fn is_allowed(user_id: Str, role: Role, make_edit: fn(edit State)) -> Bool {
  before = sample()
  var after = copy before, tx = saved_state.fake_tx(user_id, Moment.epoch(), role.rank())
  make_edit(edit after)
  saved_state.run_rules(before, after, edit tx)
  tx.broken_rule is none
}

test "only an arranger sets someone else's name" (role: Role) {
  expect is_allowed("ann", role, db => db.names.put("ann", "Ann"))
  expect is_allowed("bo", role, db => db.names.put("ann", "Ann")) == (role is :arranger)
}

test "only an arranger changes the music" (role: Role) {
  is_arranger = role is :arranger
  expect is_allowed("ann", role, db => db.tunes.put("new", Tune { name: "New" })) == is_arranger
  expect is_allowed("ann", role, db => db.tunes.remove("tune")) == is_arranger
}
