// A tune's sections and versions, without any ratings. A screen may be out of date, so whatever is
// rewritten or removed is passed back in this form, and refused if it has changed since.
import ./state { Member, State }

pub type Name = state.Name
pub type Notes = state.Notes

pub data Version { key id: Text, name: Name, notes: Notes, revision: Int }
pub data Section { key id: Text, name: Name, versions: List<Version> }
pub data Outline { key id: Text, name: Name, sections: List<Section> }

pub fn of_tune(db: State, member: Member, id: Str) -> Outline {
  tune = db.tune(member, id)
  Outline { id, name: tune.name, sections: tune.sections.map(saved => section(db, member, saved)) }
}

pub fn of_section(db: State, member: Member, tune_id: Str, id: Str) -> Section {
  tune = db.tune(member, tune_id)
  section(db, member, tune.sections[tune.find_section(id)])
}

pub fn of_version(db: State, member: Member, id: Str) -> Version {
  version(id, db.version(member, id))
}

fn section(db: State, member: Member, saved: state.Section) -> Section {
  versions = db.versions_of(member, saved.id).map(((id, row)) => version(id, row))
  Section { id: saved.id, name: saved.name, versions }
}

fn version(id: Str, saved: state.Version) -> Version {
  Version { id, name: saved.name, notes: saved.notes, revision: saved.revision }
}
