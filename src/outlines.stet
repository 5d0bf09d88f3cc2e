// A tune's sections and versions, without any ratings. A screen may be out of date, so whatever is
// rewritten or removed is passed back in this form, and refused if it has changed since.
import json { Json }
import ../share/lengths { Length }
import ./state { Member, State }

pub type Name = state.Name
pub type Notes = state.Notes
pub type Take = state.Take

pub data Version { key id: Text, name: Name, notes: Notes, take_number: Int, length: Length? }
pub data Section { key id: Text, name: Name, versions: List<Version> }
pub data Outline { key id: Text, name: Name, limit: Length?, sections: List<Section> }

pub Version is Json { take_number as "revision" }

pub fn Version.current_take(self) -> Take { Take { id: @id, number: @take_number } }

// `versions` are all those that are saved for a section, and no others, in order.
pub spec fn are_saved_versions(db: State, section_id: Str, versions: [Version]) -> Bool {
  rows = db.saved_versions(section_id)
  versions.size == rows.size and every i in 0..rows.size { is_saved_version(rows[i], versions[i]) }
}

pub spec fn is_saved_version(row: (Text, state.Version), shown: Version) -> Bool {
  (shown.id, shown.name, shown.notes, shown.take_number, shown.length)
    == (row.0, row.1.name, row.1.notes, row.1.take_number, row.1.length)
}

pub spec fn is_saved(db: State, outline: Outline) -> Bool {
  saved = db.saved_sections(outline.id)
  outline.limit == db.saved_limit(outline.id)
    and outline.sections.size == saved.size
    and every at, shown in outline.sections {
      (shown.id, shown.name) == (saved[at].id, saved[at].name)
        and are_saved_versions(db, shown.id, shown.versions)
    }
}

pub fn of_tune(db: State, member: Member, id: Str) -> Outline {
  claim succeeds == db.has_tune(id)
  claim if succeeds { result.id == id and is_saved(db, result) }

  tune = db.tune(member, id)
  sections = tune.sections.map(saved => section(db, member, saved))
  Outline { id, name: tune.name, limit: tune.limit, sections }
}

pub fn of_section(db: State, member: Member, tune_id: Str, id: Str) -> Section {
  tune = db.tune(member, tune_id)
  section(db, member, tune.sections[tune.find_section(id)])
}

pub fn of_version(db: State, member: Member, id: Str) -> Version {
  version(id, db.version(member, id))
}

fn section(db: State, member: Member, saved: state.Section) -> Section {
  claim (result.id, result.name) == (saved.id, saved.name)
  claim are_saved_versions(db, saved.id, result.versions)

  versions = db.versions_of(member, saved.id).map(((id, row)) => version(id, row))
  Section { id: saved.id, name: saved.name, versions }
}

fn version(id: Str, saved: state.Version) -> Version {
  Version {
    id,
    name: saved.name,
    notes: saved.notes,
    take_number: saved.take_number,
    length: saved.length,
  }
}
