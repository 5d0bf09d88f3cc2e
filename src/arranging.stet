// What the arranger does to a tune. This file refuses a call from a screen that's out of date, and
// writing.stet makes the change.
import calls { Edit, Seen }
import server/backend { Tx, User }
import ../share/lengths { Length }
import ./outlines
import ./outlines { Name, Notes, Outline, Section, Take, Version }
import ./state { Member, State }

fn arranger(user: User) -> Member { state.member_who_may(user, :arrange) }

export query outline(user: User, db: State, id: Text) -> Outline {
  outlines.of_tune(db, arranger(user), id)
}

// ## Tunes

export mutation add_tune(edit db: State, edit tx: Tx, name: Name) -> Text {
  db.add_tune(edit tx, name)
}

export mutation rename_tune(
  user: User,
  edit db: State,
  edit tx: Tx,
  id: Text,
  change: Edit<Name>,
) -> Name {
  name = change.over(db.tune(arranger(user), id).name)
  db.rename_tune(tx, id, name)
  name
}

export mutation set_limit(
  user: User,
  edit db: State,
  edit tx: Tx,
  id: Text,
  change: Edit<Length?>,
) -> Length? {
  claim if succeeds {
    result == change.over((old db).saved_limit(id)) and db.has_only_limited(old db, id, result)
  }

  limit = change.over(db.tune(arranger(user), id).limit)
  db.set_limit(tx, id, limit)
  limit
}

export mutation remove_tune(user: User, edit db: State, edit tx: Tx, seen: Seen<Outline>) {
  seen.check_unchanged(outlines.of_tune(db, arranger(user), seen.value.id))
  db.remove_tune(tx, seen.value.id)
}

// ## Sections

export mutation add_section(edit db: State, edit tx: Tx, tune_id: Text, name: Name) -> Text {
  db.add_section(edit tx, tune_id, name)
}

export mutation rename_section(
  user: User,
  edit db: State,
  edit tx: Tx,
  tune_id: Text,
  id: Text,
  change: Edit<Name>,
) -> Name {
  name = change.over(outlines.of_section(db, arranger(user), tune_id, id).name)
  db.rename_section(tx, tune_id, id, name)
  name
}

export mutation move_section(edit db: State, edit tx: Tx, tune_id: Text, id: Text, before: Text?) {
  db.move_section(tx, tune_id, id, before)
}

export mutation remove_section(
  user: User,
  edit db: State,
  edit tx: Tx,
  tune_id: Text,
  seen: Seen<Section>,
) {
  seen.check_unchanged(outlines.of_section(db, arranger(user), tune_id, seen.value.id))
  db.remove_section(tx, tune_id, seen.value.id)
}

// ## Versions

export mutation add_version(
  edit db: State,
  edit tx: Tx,
  tune_id: Text,
  section_id: Text,
  name: Name,
  notes: Notes,
  length: Length? = none,
) -> Text {
  db.add_version(edit tx, tune_id, section_id, name, notes, length)
}

export mutation rename_version(
  user: User,
  edit db: State,
  edit tx: Tx,
  id: Text,
  change: Edit<Name>,
) -> Name {
  name = change.over(db.version(arranger(user), id).name)
  db.rename_version(tx, id, name)
  name
}

// `timed` is the take that the screen showed, since a reading of one take says nothing of the next.
export mutation set_length(
  user: User,
  edit db: State,
  edit tx: Tx,
  timed: Take,
  change: Edit<Length?>,
) -> Length? {
  claim if succeeds {
    (old db).saved_version(timed.id) is some(was)
      and was.take_number == timed.number
      and result == change.over(was.length)
      and db.has_only_timed(old db, timed.id, result)
  }

  version = db.version(arranger(user), timed.id)
  if version.take_number != timed.number {
    fail calls.invalid(
      "{version.name} has been rewritten, so this wasn't saved. Press Cancel, and time the new take."
    )
  }

  length = change.over(version.length)
  db.set_length(tx, timed.id, length)
  length
}

export mutation rewrite_version(
  user: User,
  edit db: State,
  edit tx: Tx,
  seen: Seen<Version>,
  notes: Notes,
  length: Length? = none,
) {
  claim if succeeds { db.is_rewrite_of(old db, seen.value.id, notes, length) }

  seen.check_unchanged(outlines.of_version(db, arranger(user), seen.value.id))
  db.rewrite_version(tx, seen.value.id, notes, length)
}

export mutation remove_version(user: User, edit db: State, edit tx: Tx, seen: Seen<Version>) {
  seen.check_unchanged(outlines.of_version(db, arranger(user), seen.value.id))
  db.remove_version(tx, seen.value.id)
}
