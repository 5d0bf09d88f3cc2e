// The rules that every change has to follow, whichever mutation made it. If one is broken, nothing
// is saved. Each `proved require` has `stet prove` show that no mutation can break its rule.
part of state

pub State is saved_state.Stored {
  keeps_members = true
  keeps_jobs = true
  staff_role = Role.arranger.rank()

  fn rules(before: State, after: State, edit tx: Tx) {
    State { names, tunes, versions } = after
    is_arranger = tx.role == Role.arranger.rank()

    only_own_name = names.all_changes(before.names, (id, _, _) => id == tx.user_id)
    tx.guard_rule("only an arranger sets someone else's name", only_own_name or is_arranger)

    music_is_same = tunes.all_changes(before.tunes, (_, _, _) => false)
      and versions.all_changes(before.versions, (_, _, _) => false)
    kept_music = tx.keeps_rule("only an arranger changes the music", music_is_same or is_arranger)
    proved require kept_music

    is_same_or_rewritten = versions.all_changes(before.versions, (_, old_row, new_row) => {
      (some(was), some(now)) = (old_row, new_row) else return true
      now.section_id == was.section_id
        and (now.revision > was.revision or (now.revision, now.notes) == (was.revision, was.notes))
    })

    kept_revisions =
      tx.keeps_rule("what a version plays only changes by a rewrite", is_same_or_rewritten)
    proved require kept_revisions
  }

  // A release also tests these on the rows that it starts with.
  fn invariants(before: State, after: State, edit checks: saved_state.Checks) {
    State { tunes, versions, .. } = after

    has_section = versions.all_new_values(
      before.versions,
      version => (version.tune_id, version.section_id),
      ((tune_id, section_id)) => after.position_of(tune_id, section_id) is not none,
    )

    leaves_no_versions = tunes.all_changes(before.tunes, (id, old_tune, _) => {
      tune = old_tune else return true
      tune.sections.all(section => {
        after.position_of(id, section.id) is not none
          or versions.count_by(it => it.section, section.id) == 0
      })
    })

    checks.guard_rule("every version is in a section", has_section and leaves_no_versions)
  }
}

fn State.position_of(self, tune_id: Str, section_id: Str) -> Size? {
  tune = try @tunes.get(tune_id)
  tune.position_of(section_id)
}
