// Clears the ratings of versions that are rewritten or removed. The proofs of the rules rest on the
// claims here.
part of state

// Removes the ratings of a version and of its joins, and no others.
fn State.clear_ratings(edit self, id: Str) {
  claim every key: RatingKey {
    @ratings.row(key) == if key.0 == id or key.1 == id { none } else { (old @ratings).row(key) }
  }

  claim @ratings.count_by(it => it.version, id) == 0

  keys = @ratings.all_with_key(it => it.version, id).keys()
  prove every key: RatingKey {
    keys.has(key) == (@ratings.row(key) is not none and (key.0 == id or key.1 == id))
  }

  for done, found in keys {
    invariant every key: RatingKey {
      @ratings.row(key) == if keys[..done].has(key) { none } else { (old @ratings).row(key) }
    }

    @ratings.remove(found)
  }
}

fn State.clear_ratings_of_each(edit self, ids: [Text]) {
  claim every key: RatingKey {
    @ratings.row(key)
      == if ids.has(key.0) or ids.has(key.1) { none } else { (old @ratings).row(key) }
  }

  claim every id in ids { @ratings.count_by(it => it.version, id) == 0 }

  for done, id in ids {
    invariant every key: RatingKey {
      is_cleared = ids[..done].has(key.0) or ids[..done].has(key.1)
      @ratings.row(key) == if is_cleared { none } else { (old @ratings).row(key) }
    }

    @clear_ratings(id)
  }
}

fn State.drop_versions(edit self, ids: [Text]) {
  present = ids.filter(id => @versions.has(id))
  @clear_ratings_of_each(present)
  for done, id in present {
    invariant every other: Text {
      @versions.row(other)
        == if present[..done].has(other) { none } else { (old @versions).row(other) }
    }

    @versions.remove(id)
  }
}
