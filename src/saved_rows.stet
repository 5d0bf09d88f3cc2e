// What claims say about the private tables. None of this is built, so it gives no query a way round
// access.stet. Keep it apart from the code that it judges, or one slip would change both.
part of state

pub spec fn State.saved_rating(self, key: RatingKey) -> Rating? { @ratings.row(key) }

// The version is a new take that plays `notes`, even if those are what it played before. Its
// ratings and its joins' have gone, and every other rating and version is as it was.
pub spec fn State.is_rewrite_of(self, before: State, id: Str, notes: Notes) -> Bool {
  before.versions.row(id) is some(was)
    and @versions.row(id) is some(now)
    and now.revision == was.revision + 1
    and now.notes == notes
    and (now.tune_id, now.section_id, now.name) == (was.tune_id, was.section_id, was.name)
    and @versions.differs_only_at(before.versions, id)
    and every key: RatingKey {
      @ratings.row(key) == if key.0 == id or key.1 == id { none } else { before.ratings.row(key) }
    }
}

// No rating has come or gone, and each has the stars that it had.
pub spec fn State.has_same_stars_as(self, before: State) -> Bool {
  every key: RatingKey { @ratings.row(key)?.stars == before.ratings.row(key)?.stars }
}
