// The rules that every change has to follow, whichever mutation made it. If one is broken, nothing
// is saved. Each `proved require` has `stet prove` show that no mutation can break its rule.
part of state

pub State is saved_state.Stored {
  keeps_members = true
  keeps_jobs = true
  staff_role = Role.arranger.rank()

  fn rules(before: State, after: State, edit tx: Tx) {
    // A new table won't compile until it's listed here, and so gets a thought.
    State { names, senders: _, links: _, tunes, versions, ratings: _ } = after
    is_arranger = tx.role == Role.arranger.rank()

    only_own_name = names.all_changes(before.names, (id, _, _) => id == tx.user_id)
    tx.guard_rule("only an arranger sets someone else's name", only_own_name or is_arranger)

    only_own_invitations = after.senders.all_changes(before.senders, (_, _, sender_id) => {
      is_arranger and (sender_id is none or sender_id == tx.user_id)
    })

    tx.guard_rule("only an arranger invites, in their own name", only_own_invitations)

    // Only an arranger's change can demote or disable someone, so the others are spared the walk.
    tx.guard_rule(
      "an open invitation's sender is still an arranger",
      not is_arranger or senders_are_arrangers(after, tx.members),
    )

    music_is_same = tunes.all_changes(before.tunes, (_, _, _) => false)
      and versions.all_changes(before.versions, (_, _, _) => false)
    kept_music = tx.keeps_rule("only an arranger changes the music", music_is_same or is_arranger)
    proved require kept_music

    are_rewrites = edits_are_rewrites(before, after)
    kept_takes = tx.keeps_rule("what a version plays only changes by a rewrite", are_rewrites)
    proved require kept_takes

    are_own = ratings_are_own(before, after, tx)
    kept_own_ratings = tx.keeps_rule("only a leader rates, in their own name", are_own)
    proved require kept_own_ratings

    are_playable = rated_joins_are_playable(before, after)
    kept_joins = tx.keeps_rule("a join is rated from one section to the next", are_playable)
    proved require kept_joins

    are_cleared = rewrites_are_cleared(before, after)
    kept_clearing = tx.keeps_rule("a rewrite clears a version's ratings and joins", are_cleared)
    proved require kept_clearing

    none_are_lost = no_rating_is_lost(before, after, tx)
    kept_ratings = tx.keeps_rule("only its leader or a rewrite takes a rating away", none_are_lost)
    proved require kept_ratings
  }

  // A release also tests these on the rows that it starts with.
  fn invariants(before: State, after: State, edit checks: saved_state.Checks) {
    checks.guard_rule("every version is in a section", versions_have_sections(before, after))
    checks.guard_rule(
      "every rating is of versions that exist",
      ratings_have_versions(before, after),
    )

    checks.guard_rule("no tune has a section twice", sections_are_distinct(before, after))
    proved require if before.has_no_section_twice() and checks.have_passed() {
      after.has_no_section_twice()
    }
  }
}

// ## Invitations

fn senders_are_arrangers(after: State, accounts: members.Members) -> Bool {
  after.senders.all().to_list().all(((id, sender_id)) => {
    accounts.get(id)?.invited != true
      or (accounts.get(sender_id) is some(it)
        and it.role == Role.arranger.rank()
        and not it.disabled)
  })
}

// ## Sections and versions

fn sections_are_distinct(before: State, after: State) -> Bool {
  after.tunes.all_new_values(before.tunes, tune => tune.sections, has_no_repeat)
}

fn has_no_repeat(sections: List<Section>) -> Bool {
  claim result == sections.all_distinct(section => section.id)

  for at, section in sections {
    if sections[..at].any(earlier => earlier.id == section.id) { return false }
  }

  true
}

fn edits_are_rewrites(before: State, after: State) -> Bool {
  after.versions.all_changes(before.versions, (_, old_row, new_row) => {
    (some(was), some(now)) = (old_row, new_row) else return true
    now.section_id == was.section_id
      and (now.take_number > was.take_number
        or (now.take_number, now.notes) == (was.take_number, was.notes))
  })
}

fn versions_have_sections(before: State, after: State) -> Bool {
  has_section = after.versions.all_new_values(
    before.versions,
    version => (version.tune_id, version.section_id),
    ((tune_id, section_id)) => after.position_of(tune_id, section_id) is not none,
  )

  leaves_none_behind = after.tunes.all_changes(before.tunes, (id, old_tune, _) => {
    tune = old_tune else return true
    tune.sections.all(section => {
      after.position_of(id, section.id) is not none
        or after.versions.count_by(it => it.section, section.id) == 0
    })
  })

  has_section and leaves_none_behind
}

fn State.position_of(self, tune_id: Str, section_id: Str) -> Size? {
  tune = try @tunes.get(tune_id)
  tune.position_of(section_id)
}

// ## Ratings

fn ratings_are_own(before: State, after: State, tx: Tx) -> Bool {
  after.ratings.all_changes(before.ratings, ((_, _, leader_id), _, rating) => {
    rating is none or (tx.role == Role.leader.rank() and leader_id == tx.user_id)
  })
}

fn rated_joins_are_playable(before: State, after: State) -> Bool {
  after.ratings.all_changes(before.ratings, ((first, last, _), _, rating) => {
    rating is none or first == last or after.leads_into(first, last)
  })
}

fn rewrites_are_cleared(before: State, after: State) -> Bool {
  after.versions.all_changes(before.versions, (id, _, _) => {
    not is_rewritten(before, after, id) or after.ratings.count_by(it => it.version, id) == 0
  })
}

fn no_rating_is_lost(before: State, after: State, tx: Tx) -> Bool {
  after.ratings.all_changes(before.ratings, ((first, last, leader_id), _, rating) => {
    rating is not none
      or leader_id == tx.user_id
      or is_rewritten(before, after, first)
      or is_rewritten(before, after, last)
  })
}

fn ratings_have_versions(before: State, after: State) -> Bool {
  after.ratings.all_changes(before.ratings, ((first, last, _), _, rating) => {
    rating is none or (after.versions.has(first) and after.versions.has(last))
  })
}

// A version that's been removed counts too.
fn is_rewritten(before: State, after: State, id: Str) -> Bool {
  before.versions.get(id) is some(was) and after.versions.get(id)?.take_number != was.take_number
}

// Whether the second version is in the section just after the first one's, in the same tune.
fn State.leads_into(self, first_id: Str, second_id: Str) -> Bool {
  // The rule and the mutation both call this, so only these claims would notice a mistake in it.
  claim if result { @are_neighbours(first_id, second_id) }
  claim if @are_neighbours(first_id, second_id) and @has_no_section_twice() { result }

  first = @versions.get(first_id) else return false
  second = @versions.get(second_id) else return false
  at = @position_of(first.tune_id, first.section_id) else return false
  first.tune_id == second.tune_id and @position_of(second.tune_id, second.section_id) == at + 1
}
