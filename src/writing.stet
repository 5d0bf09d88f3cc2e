// The arranger's changes to the music. Each tests the caller's role before it looks at any row, so
// a refusal tells an outsider nothing.
part of state

pub fn State.add_tune(edit self, edit tx: Tx, name: Name) -> Text {
  permit(tx.role, :arrange)
  id = tx.new_id()
  @tunes.insert(id, Tune { name })
  id
}
