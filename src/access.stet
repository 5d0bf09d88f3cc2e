// Who may see and do what. Queries get their rows from these functions, and don't test the user
// themselves.
part of state

// ## What each role may do

pub type Action = listen | rate | arrange

pub const not_let_in = "The arranger hasn't let you into the band yet."

// Returns why someone with this role may not do `action`, or none if they may.
table refusal(role: Role, action: Action) -> Str? {
  :waiting  | _        => not_let_in
  _         | :listen  => none
  :leader   | :rate    => none
  _         | :rate    => "Only section leaders can rate."
  :arranger | :arrange => none
  _         | :arrange => "Only the arranger can do that."
}

// The page asks this too, so it offers only what the server would allow.
pub fn may(rank: Int, action: Action) -> Bool { refusal(roles.with_rank(rank), action) is none }

fn permit(rank: Int, action: Action) {
  if refusal(roles.with_rank(rank), action) is some(reason) { fail calls.forbidden(reason) }
}

// ## Reading

pub spec fn is_in_band(user: User) -> Bool {
  user.role == Role.player.rank()
    or user.role == Role.leader.rank()
    or user.role == Role.arranger.rank()
}

// A caller who has been let into the band. Only this module can make one, and every read of the
// music takes one, so a query can't skip the test.
pub check Member { pub readonly id: Text, rank: Int }

// Who is asking, as far as a claim about what they're shown is concerned.
pub spec data Reader { id: Text, is_arranger: Bool }

pub spec fn reader_of(user: User) -> Reader {
  Reader { id: user.id, is_arranger: user.role == Role.arranger.rank() }
}

pub spec fn Member.reader(self) -> Reader {
  Reader { id: @id, is_arranger: @rank == Role.arranger.rank() }
}

pub fn member(user: User) -> Member {
  claim succeeds == is_in_band(user)
  claim if succeeds { identical(result.reader(), reader_of(user)) }

  permit(user.role, :listen)
  Member { id: user.id, rank: user.role }
}

// For an export that reads a row before it changes it, so that the role is tested first.
pub fn member_who_may(user: User, action: Action) -> Member {
  permit(user.role, action)
  member(user)
}

// The newest come first.
pub fn State.tune_ids(self, _member: Member) -> List<Text> {
  claim every id: Text { result.has(id) == @has_tune(id) }

  @tunes.all().reversed().keys()
}

pub fn State.tune(self, _member: Member, id: Str) -> Tune {
  claim succeeds == @has_tune(id)
  claim if succeeds {
    result.sections == @saved_sections(id) and result.limit == @saved_limit(id)
  }

  @find_tune(id)
}

// In the order that they were added, each with its id.
pub fn State.versions_of(self, _member: Member, section_id: Str) -> List<(Text, Version)> {
  claim result == @saved_versions(section_id)

  rows = @versions.all_with_key(it => it.section, section_id).to_list()

  spec all = @versions.entries()
  spec wanted = all.filter(row => row.1.section_id == section_id)
  prove every row in rows { all.has(row) }
  prove every row in rows { wanted.has(row) }
  prove every row in wanted {
    any i in 0..rows.size { rows[i].0 == row.0 }
  }

  prove all.strictly_sorted((a, b) => a.0 < b.0)
  proof same_members_sorted(rows, wanted, (a, b) => a.0 < b.0)

  rows
}

pub fn State.version(self, _member: Member, id: Str) -> Version { @find_version(id) }

// Every leader's stars for a version or a join. These make its score, so any member may have them.
pub fn State.stars_for(self, _member: Member, subject: Subject) -> List<Stars> {
  claim result == @saved_ratings(subject.first.id, subject.last.id).map(found => found.1.stars)

  @ratings_of(subject).map(((_, rating)) => rating.stars)
}

// The ratings that this member may read in full, each with its leader's id.
pub fn State.readable_ratings(self, member: Member, subject: Subject) -> List<(Text, Rating)> {
  claim every found in result { found.0 == member.id or member.rank == Role.arranger.rank() }

  // An arranger gets them all, and anyone else gets their own.
  spec all = @saved_ratings(subject.first.id, subject.last.id)
  claim if member.rank == Role.arranger.rank() {
    result == all
  } else {
    result == all.filter(found => found.0 == member.id)
  }

  may_read_all = may(member.rank, :arrange)
  @ratings_of(subject).filter(((leader_id, _)) => may_read_all or leader_id == member.id)
}

fn State.ratings_of(self, subject: Subject) -> List<(Text, Rating)> {
  claim result == @saved_ratings(subject.first.id, subject.last.id)

  rows = @ratings.all().under((subject.first.id, subject.last.id)).to_list()

  // The walk gives the same rows as the filter in `saved_ratings`, and both are in key order.
  spec all = @ratings.entries()
  spec wanted = all.filter(row => row.0.0 == subject.first.id and row.0.1 == subject.last.id)
  prove every row in rows { all.has(row) }
  prove every row in rows { wanted.has(row) }
  prove every row in wanted {
    any i in 0..rows.size { rows[i].0 == row.0 }
  }

  prove all.strictly_sorted((a, b) => a.0 < b.0)
  proof same_members_sorted(rows, wanted, (a, b) => a.0 < b.0)

  rows.map(row => (row.0.2, row.1))
}

fn State.find_tune(self, id: Str) -> Tune {
  @tunes.get(id) else fail calls.not_found("That tune isn't here. It may have been removed.")
}

fn State.find_version(self, id: Str) -> Version {
  @versions.get(id) else fail calls.not_found("That version has been removed.")
}
