// The arranger's changes to the music. Each tests the caller's role before it looks at any row, so
// a refusal tells an outsider nothing.
part of state

// ## Tunes

pub fn State.add_tune(edit self, edit tx: Tx, name: Name) -> Text {
  permit(tx.role, :arrange)
  id = tx.new_id()
  @tunes.insert(id, Tune { name })
  id
}

pub fn State.rename_tune(edit self, tx: Tx, id: Str, name: Name) {
  permit(tx.role, :arrange)
  @tunes.put(id, Tune { ..@find_tune(id), name })
}

pub fn State.set_limit(edit self, tx: Tx, id: Str, limit: Length?) {
  permit(tx.role, :arrange)
  @tunes.put(id, Tune { ..@find_tune(id), limit })
}

pub fn State.remove_tune(edit self, tx: Tx, id: Str) {
  permit(tx.role, :arrange)
  @drop_versions(@find_tune(id).sections.flat_map(section => @versions_in(section.id)))
  @tunes.remove(id)
}

// ## Sections

pub fn State.add_section(edit self, edit tx: Tx, tune_id: Str, name: Name) -> Text {
  permit(tx.role, :arrange)
  var tune = @find_tune(tune_id)
  if tune.sections.size >= limits.max_sections {
    fail calls.invalid("A tune can have up to {limits.max_sections} sections.")
  }

  id = tx.new_id()
  if tune.position_of(id) is not none { panic("a new id is in use") }  // A proof can't know that.
  check_section_name(tune, id, name)
  tune.sections.push(Section { id, name })
  @tunes.put(tune_id, tune)
  id
}

pub fn State.rename_section(edit self, tx: Tx, tune_id: Str, id: Str, name: Name) {
  permit(tx.role, :arrange)
  var tune = @find_tune(tune_id)
  check_section_name(tune, id, name)
  at = tune.find_section(id)
  tune.sections[at].name = name
  @tunes.put(tune_id, tune)
}

// Puts a section just before another, or else last.
pub fn State.move_section(edit self, tx: Tx, tune_id: Str, id: Str, before: Str?) {
  permit(tx.role, :arrange)
  var tune = @find_tune(tune_id)
  if before == id { return }
  section = tune.sections.remove(tune.find_section(id))
  at = if before is some(next) { tune.find_section(next) } else { tune.sections.size }
  tune.sections.insert(at, section)
  @tunes.put(tune_id, tune)
}

pub fn State.remove_section(edit self, tx: Tx, tune_id: Str, id: Str) {
  permit(tx.role, :arrange)
  var tune = @find_tune(tune_id)
  _ = tune.sections.remove(tune.find_section(id))
  @drop_versions(@versions_in(id))
  @tunes.put(tune_id, tune)
}

pub fn Tune.find_section(self, id: Str) -> Size {
  @position_of(id) else fail calls.not_found("That section has been removed.")
}

fn check_section_name(tune: Tune, id: Str, name: Name) {
  if tune.sections.any(other => other.id != id and is_same_name(other.name, name)) {
    fail calls.invalid("This tune already has a section with that name.")
  }
}

// ## Versions

pub fn State.add_version(
  edit self,
  edit tx: Tx,
  tune_id: Str,
  section_id: Str,
  name: Name,
  notes: Notes,
  length: Length?,
) -> Text {
  permit(tx.role, :arrange)
  _ = @find_tune(tune_id).find_section(section_id)
  if @versions.count_by(it => it.section, section_id) >= limits.max_versions {
    fail calls.invalid("A section can have up to {limits.max_versions} versions.")
  }

  id = tx.new_id()
  @check_version_name(section_id, id, name)
  @versions.insert(id, Version { tune_id, section_id, name, notes, length })
  id
}

pub fn State.rename_version(edit self, tx: Tx, id: Str, name: Name) {
  permit(tx.role, :arrange)
  version = @find_version(id)
  @check_version_name(version.section_id, id, name)
  @versions.put(id, Version { ..version, name })
}

pub fn State.set_length(edit self, tx: Tx, id: Str, length: Length?) {
  permit(tx.role, :arrange)
  @versions.put(id, Version { ..@find_version(id), length })
}

pub fn State.rewrite_version(edit self, tx: Tx, id: Str, notes: Notes, length: Length?) {
  claim succeeds == (tx.role == Role.arranger.rank() and (old @versions).row(id) is not none)
  claim if succeeds { @is_rewrite_of(old self, id, notes, length) }

  permit(tx.role, :arrange)
  version = @find_version(id)
  @clear_ratings(id)
  @versions.put(id, Version { ..version, notes, length, take_number: version.take_number + 1 })
}

pub fn State.remove_version(edit self, tx: Tx, id: Str) {
  permit(tx.role, :arrange)
  @drop_versions([Text(id)])
}

fn State.versions_in(self, section_id: Str) -> List<Text> {
  @versions.all_with_key(it => it.section, section_id).keys()
}

fn State.check_version_name(self, section_id: Str, id: Str, name: Name) {
  others = @versions.all_with_key(it => it.section, section_id).to_list()
  if others.any(((other_id, other)) => other_id != id and is_same_name(other.name, name)) {
    fail calls.invalid("This section already has a version with that name.")
  }
}

// At rehearsal a passage is called by its name, so two mustn't sound the same.
fn is_same_name(a: Str, b: Str) -> Bool { unicode.name_key(a) == unicode.name_key(b) }
