// What claims say about the private tables. None of this is built, so it gives no query a way round
// access.stet. Keep it apart from the code that it judges, or one slip would change both.
part of state

pub spec fn State.has_tune(self, id: Str) -> Bool { @tunes.row(id) is not none }

// A tune's sections, in playing order.
pub spec fn State.saved_sections(self, tune_id: Str) -> [Section] {
  if @tunes.row(tune_id) is some(tune) { tune.sections } else { [] }
}

pub spec fn State.saved_limit(self, tune_id: Str) -> Length? { @tunes.row(tune_id)?.limit }

// A section's versions, each with its id, in the order of those ids.
pub spec fn State.saved_versions(self, section_id: Str) -> [(Text, Version)] {
  claim every row in result { @saved_version(row.0)?.section_id == section_id }

  @versions.entries().filter(row => row.1.section_id == section_id)
}

// The versions of the section at this position, or none if the tune has no such section.
pub spec fn State.versions_at(self, tune_id: Str, at: Int) -> [(Text, Version)] {
  sections = @saved_sections(tune_id)
  if 0 <= at < sections.size { @saved_versions(sections[at].id) } else { [] }
}

pub spec fn State.saved_version(self, id: Str) -> Version? { @versions.row(id) }

pub spec fn State.saved_rating(self, key: RatingKey) -> Rating? { @ratings.row(key) }

// The ratings of the join from `first` into `last`, or of one version if they're the same, each
// with its leader's id.
pub spec fn State.saved_ratings(self, first: Str, last: Str) -> [(Text, Rating)] {
  claim every found in result { @saved_rating((first, last, found.0)) == found.1 }

  rows = @ratings.entries().filter(row => row.0.0 == first and row.0.1 == last)
  rows.map(row => (row.0.2, row.1))
}

// Their average in tenths of a star, with halves rounded up, or none if there aren't any.
pub spec fn State.saved_score(self, first: Str, last: Str) -> Int? {
  claim if result is some(score) { 10 <= score <= 50 }
  claim if result is not none {
    any leader_id: Text { @saved_rating((first, last, leader_id)) is not none }
  }

  stars = @saved_ratings(first, last).map(found => found.1.stars)
  if stars.size == 0 { none } else { (20 * stars.sum() + stars.size) / (2 * stars.size) }
}

// The version is a new take that plays `notes` and lasts `length`, even if those are as they were.
// Its ratings and its joins' have gone, and every other rating and version is as it was.
pub spec fn State.is_rewrite_of(
  self,
  before: State,
  id: Str,
  notes: Notes,
  length: Length?,
) -> Bool {
  before.versions.row(id) is some(was)
    and @versions.row(id) is some(now)
    and now.take_number == was.take_number + 1
    and now.notes == notes
    and now.length == length
    and (now.tune_id, now.section_id, now.name) == (was.tune_id, was.section_id, was.name)
    and @versions.differs_only_at(before.versions, id)
    and every key: RatingKey {
      @ratings.row(key) == if key.0 == id or key.1 == id { none } else { before.ratings.row(key) }
    }
}

// The version has this length and is still the same take. No other music or rating has changed.
pub spec fn State.has_only_timed(self, before: State, id: Str, length: Length?) -> Bool {
  before.versions.row(id) is some(was)
    and @versions.row(id) == Version { ..was, length }
    and @versions.differs_only_at(before.versions, id)
    and identical(@tunes, before.tunes)
    and identical(@ratings, before.ratings)
}

// The tune has this limit. No other music or rating has changed.
pub spec fn State.has_only_limited(self, before: State, id: Str, limit: Length?) -> Bool {
  before.tunes.row(id) is some(was)
    and @tunes.row(id) == Tune { ..was, limit }
    and @tunes.differs_only_at(before.tunes, id)
    and identical(@versions, before.versions)
    and identical(@ratings, before.ratings)
}

pub spec fn State.has_changed_only(self, before: State, key: RatingKey) -> Bool {
  @ratings.differs_only_at(before.ratings, key)
}

pub spec fn State.has_same_music_as(self, before: State) -> Bool {
  identical(@tunes, before.tunes)
    and identical(@versions, before.versions)
    and identical(@ratings, before.ratings)
}

// No rating has come or gone, and each has the stars that it had.
pub spec fn State.has_same_stars_as(self, before: State) -> Bool {
  every key: RatingKey { @ratings.row(key)?.stars == before.ratings.row(key)?.stars }
}

// Each rating that was there is there still, with the same stars and remark.
pub spec fn State.has_every_rating_of(self, before: State) -> Bool {
  every key: RatingKey {
    before.ratings.row(key) is none or @ratings.row(key) == before.ratings.row(key)
  }
}

// Each listed subject that this leader hadn't rated has these stars and no remark. No other rating
// has come, gone or changed.
pub spec fn State.has_filled_in(
  self,
  before: State,
  leader_id: Str,
  listed: [Subject],
  stars: Stars,
) -> Bool {
  every key: RatingKey {
    is_listed = any subject in listed { key == (subject.first.id, subject.last.id, leader_id) }
    if is_listed and before.ratings.row(key) is none {
      @ratings.row(key) == Rating { stars, remark: "" }
    } else {
      @ratings.row(key) == before.ratings.row(key)
    }
  }
}

// How many different keys among these have no rating.
pub spec fn State.count_unrated(self, keys: [RatingKey]) -> Int {
  range_list(0, keys.size).count(i => @ratings.row(keys[i]) is none and not keys[..i].has(keys[i]))
}

pub spec fn keys_of(listed: [Subject], leader_id: Text) -> [RatingKey] {
  listed.map(subject => (subject.first.id, subject.last.id, leader_id))
}

pub spec fn State.rating_count(self) -> Int { @ratings.size() }

// The two versions are in one tune, and the second's section comes just after the first's.
pub spec fn State.are_neighbours(self, first_id: Str, second_id: Str) -> Bool {
  @versions.row(first_id) is some(from)
    and @versions.row(second_id) is some(to)
    and from.tune_id == to.tune_id
    and @tunes.row(to.tune_id) is some(tune)
    and any i in 1..tune.sections.size {
      tune.sections[i - 1].id == from.section_id and tune.sections[i].id == to.section_id
    }
}

// The current take of one version, or of two that are neighbours.
pub spec fn State.can_be_rated(self, subject: Subject) -> Bool {
  Subject { first, last } = subject
  @versions.row(first.id)?.take_number == first.number
    and @versions.row(last.id)?.take_number == last.number
    and (first.id == last.id or @are_neighbours(first.id, last.id))
}

pub spec fn State.has_no_section_twice(self) -> Bool {
  every id: Text {
    if @tunes.row(id) is some(tune) { tune.sections.all_distinct(section => section.id) }
  }
}
