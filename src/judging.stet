// A section leader's changes to their own ratings.
part of state

// What's rated: a join from `first` into `last`, or one version if they're the same.
pub data Subject { first: Take, last: Take }

// Gives the caller's rating, or replaces it, or withdraws it if `stars` is none.
pub fn State.rate(edit self, tx: Tx, subject: Subject, stars: Stars?) {
  spec key = (subject.first.id, subject.last.id, tx.user_id)
  claim if succeeds { @ratings.row(key)?.stars == stars }
  claim @ratings.differs_only_at(old @ratings, key)

  // A remark stays when the stars change. A first rating has none.
  claim if @ratings.row(key) is some(now) {
    now.remark == ((old @ratings).row(key)?.remark else "")
  }

  // Stars for the old music never count for the new, and a leader is never refused without cause.
  claim succeeds
    == (tx.role == Role.leader.rank()
      and @versions.row(subject.first.id)?.take_number == subject.first.number
      and @versions.row(subject.last.id)?.take_number == subject.last.number
      and (subject.first.id == subject.last.id or @leads_into(subject.first.id, subject.last.id)))

  own = @own_key(tx, subject)
  if stars is some(given) {
    @ratings.put(own, Rating { stars: given, remark: @ratings.get(own)?.remark else "" })
  } else {
    @ratings.remove(own)
  }
}

// Gives these stars to each subject that the caller hasn't rated, and returns how many that was.
pub fn State.rate_unrated(edit self, tx: Tx, listed: [Subject], stars: Stars) -> Int {
  claim if roles.with_rank(tx.role) == :waiting {
    fails calls.CallError(refused) and identical(refused, calls.forbidden(not_let_in))
  }

  claim if succeeds {
    result == (old self).count_unrated(keys_of(listed, tx.user_id))
  }

  permit(tx.role, :rate)
  keys = listed.map(subject => @own_key(tx, subject))  // If one is refused, none has been rated.
  prove keys == keys_of(listed, tx.user_id)
  var count = 0
  for done, key in keys {
    invariant count == range_list(0, done)
      .count(i => (old @ratings).row(keys[i]) is none and not keys[..i].has(keys[i]))
    invariant every other: RatingKey {
      @ratings.row(other)
        == if keys[..done].has(other) and (old @ratings).row(other) is none {
          Rating { stars }
        } else {
          (old @ratings).row(other)
        }
    }

    if not @ratings.has(key) {
      @ratings.insert(key, Rating { stars })
      count += 1
    }
  }

  count
}

pub fn State.set_remark(edit self, tx: Tx, subject: Subject, change: calls.Edit<Remark>) -> Remark {
  spec key = (subject.first.id, subject.last.id, tx.user_id)
  claim @has_same_stars_as(old self)
  claim @ratings.differs_only_at(old @ratings, key)
  claim if succeeds {
    (old @ratings).row(key) is some(was)
      and result == change.over(was.remark)
      and @ratings.row(key)?.remark == result
  }

  own = @own_key(tx, subject)
  rating = @ratings.get(own) else fail calls.invalid("Give it some stars first.")
  remark = change.over(rating.remark)
  @ratings.put(own, Rating { ..rating, remark })
  remark
}

// Returns where the caller's rating is kept, if they may rate this now.
fn State.own_key(self, tx: Tx, subject: Subject) -> RatingKey {
  permit(tx.role, :rate)
  Subject { first, last } = subject
  @check_is_current(first)
  @check_is_current(last)
  if first.id != last.id and not @leads_into(first.id, last.id) {
    fail calls.invalid("Those two aren't played one after the other, so there's no join to rate.")
  }

  (first.id, last.id, tx.user_id)
}

fn State.check_is_current(self, rated: Take) {
  version = @find_version(rated.id)
  if version.take_number != rated.number {
    fail calls.invalid(
      "{version.name} has been rewritten. Rate it when you've played the new take."
    )
  }
}
