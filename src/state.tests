// These tests break each rule in rules.stet on purpose. The mutations never do, so nothing else
// would notice if a rule were weakened or removed.

// A tune whose sections "a", "b" and "c" each have one version, with the same id. Ann has rated
// "a", and the join from it to "b".
fn sample() -> State {
  sections: List<Section> = [
    Section { id: "a", name: "Intro" },
    Section { id: "b", name: "Verse" },
    Section { id: "c", name: "Jam" },
  ]

  var db = State {}
  db.tunes.insert("tune", Tune { name: "Savannah Grass", sections })
  for section in sections { db.versions.insert(section.id, version_of(section.id)) }
  for last in ["a", "b"] { db.ratings.insert(("a", last, "ann"), Rating { stars: 4 }) }
  db
}

fn version_of(section_id: Str) -> Version {
  Version { tune_id: "tune", section_id, name: "Plain", notes: "As on the record." }
}

// Returns whether the rules let this person make this edit to the sample.
fn is_allowed(user_id: Str, role: Role, make_edit: fn(edit State)) -> Bool {
  before = sample()
  var after = copy before, tx = saved_state.fake_tx(user_id, Moment.epoch(), role.rank())
  make_edit(edit after)
  saved_state.run_rules(before, after, edit tx)
  tx.broken_rule is none
}

test "only an arranger sets someone else's name" (role: Role) {
  expect is_allowed("ann", role, db => db.names.put("ann", "Ann"))
  expect is_allowed("bo", role, db => db.names.put("ann", "Ann")) == (role is :arranger)
}

test "only an arranger invites, in their own name" (role: Role) {
  expect is_allowed("ann", role, db => db.senders.put("cy", "ann")) == (role is :arranger)
  expect not is_allowed("ann", role, db => db.senders.put("cy", "bo"))
}

test "an open invitation's sender is still an arranger" (role: Role, is_disabled: Bool) {
  var db = sample(), tx = saved_state.fake_tx("ann", Moment.epoch(), Role.arranger.rank())
  bo = members.add_account(edit tx, "bo", members.no_password(), database)
  cy = members.add_account(edit tx, "cy", members.no_password(), database)
  db.senders.put(cy.id, bo.id)

  members.set_role(edit tx, bo.id, role.rank(), members.allowed_by_app(), database)
  if is_disabled {
    members.disable(edit tx, bo.id, members.allowed_by_app(), database)
  }

  saved_state.run_rules(db, db, edit tx)
  expect (tx.broken_rule is none) == (role is :arranger and not is_disabled)
}

test "only an arranger changes the music" (role: Role) {
  is_arranger = role is :arranger
  expect is_allowed("ann", role, db => db.tunes.put("new", Tune { name: "New" })) == is_arranger
  expect is_allowed("ann", role, db => db.versions.put("new", version_of("a"))) == is_arranger
  expect is_allowed("ann", role, db => db.versions.remove("c")) == is_arranger
}

test "only an arranger changes a length or a limit" (role: Role, length: Length) {
  timed = Version { ..version_of("c"), length }
  limited = Tune { ..sample().find_tune("tune"), limit: length }
  expect is_allowed("ann", role, db => db.versions.put("c", timed)) == (role is :arranger)
  expect is_allowed("ann", role, db => db.tunes.put("tune", limited)) == (role is :arranger)
}

fn arranger_may(make_edit: fn(edit State)) -> Bool { is_allowed("len", :arranger, make_edit) }

test "what a version plays only changes by a rewrite" {
  faster = Version { ..version_of("c"), notes: "Faster." }
  expect arranger_may(db => db.versions.put("c", Version { ..version_of("c"), name: "Simple" }))
  expect arranger_may(db => db.versions.put("c", Version { ..faster, take_number: 2 }))
  expect not arranger_may(db => db.versions.put("c", Version { ..faster, take_number: each(0, 1) }))
  expect not arranger_may(db => db.versions.put("c", version_of("a")))
}

test "every version is in a section" {
  expect not arranger_may(db => db.versions.put("new", version_of("nowhere")))
  expect not arranger_may(db => db.tunes.remove("tune"))
  expect not arranger_may(db => db.tunes.put("tune", Tune { name: "No sections" }))
}

test "no tune has a section twice" (is_twice: Bool) {
  var tune = sample().find_tune("tune")
  tune.sections.push(Section { id: if is_twice { "a" } else { "d" }, name: "Reprise" })
  expect arranger_may(db => db.tunes.put("tune", tune)) == not is_twice
}

fn rate_as(edit db: State, first: Str, last: Str, leader_id: Str) {
  db.ratings.put((first, last, leader_id), Rating { stars: 1 })
}

test "only a leader rates, in their own name" (role: Role) {
  expect is_allowed("bo", role, db => rate_as(edit db, "a", "a", "bo")) == (role is :leader)
  expect not is_allowed("bo", role, db => rate_as(edit db, "a", "a", each("ann", "cy")))
}

test "a join is rated from one section to the next" {
  expect is_allowed("bo", :leader, db => rate_as(edit db, "b", "c", "bo"))
  (first, last) = each(("a", "c"), ("b", "a"), ("c", "gone"))
  expect not is_allowed("bo", :leader, db => rate_as(edit db, first, last, "bo"))
}

test "every rating is of versions that exist" {
  expect not is_allowed("bo", :leader, db => rate_as(edit db, "gone", "gone", "bo"))
}

test "a rewrite clears a version's ratings and joins" (clears_own: Bool, clears_join: Bool) {
  (id, is_removed) = (each("a", "b"), each(false, true))
  is_saved = arranger_may(db => {
    db.versions.put(id, Version { ..version_of(id), take_number: 2 })
    if is_removed { db.versions.remove(id) }
    if clears_own { db.ratings.remove(("a", "a", "ann")) }
    if clears_join { db.ratings.remove(("a", "b", "ann")) }
  })

  expect is_saved == (clears_join and clears_own == (id == "a"))
}

test "only its leader or a rewrite takes a rating away" (role: Role) {
  expect is_allowed("ann", :leader, db => db.ratings.remove(("a", "b", "ann")))
  expect not is_allowed("bo", role, db => db.ratings.remove(("a", "b", "ann")))
}

test "the limits on text count characters, and not bytes" (is_over: Bool) {
  extra = if is_over { 1 } else { 0 }
  expect (Name.of("♪".repeat(60 + extra)) is none) == is_over
  expect (Notes.of("♪".repeat(2_000 + extra)) is none) == is_over
  expect (Remark.of("♪".repeat(300 + extra)) is none) == is_over
  expect Name.of(" ") is none
}
