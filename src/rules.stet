// The rules that every change has to follow, whichever mutation made it. If one is broken, nothing
// is saved. Each `proved require` has `stet prove` show that no mutation can break its rule.
part of state

pub State is saved_state.Stored {
  keeps_members = true
  keeps_jobs = true
  staff_role = Role.arranger.rank()

  fn rules(before: State, after: State, edit tx: Tx) {
    State { names, tunes } = after
    is_arranger = tx.role == Role.arranger.rank()

    only_own_name = names.all_changes(before.names, (id, _, _) => id == tx.user_id)
    tx.guard_rule("only an arranger sets someone else's name", only_own_name or is_arranger)

    music_is_same = tunes.all_changes(before.tunes, (_, _, _) => false)
    kept_music = tx.keeps_rule("only an arranger changes the music", music_is_same or is_arranger)
    proved require kept_music
  }
}
