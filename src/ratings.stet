// What a section leader does at rehearsal. judging.stet tests each call and makes the change.
import calls { Edit, Seen }
import server/backend { Tx }
import ../share/limits
import ../share/scores { Stars }
import ./roles { Role }
import ./state { State }

pub type Subject = state.Subject
pub type Remark = state.Remark

// None withdraws the caller's rating. This refuses a take that's out of date, and since it takes a
// Seen, the page also stops a tap on a take that has just replaced the one that was played.
export mutation rate(edit db: State, edit tx: Tx, subject: Seen<Subject>, stars: Stars?) {
  spec key = (subject.value.first.id, subject.value.last.id, (old tx).user_id)
  spec is_valid = (old tx).role == Role.leader.rank() and (old db).can_be_rated(subject.value)
  claim if succeeds { is_valid }
  claim if is_valid and (old db).has_no_section_twice() { succeeds }
  claim if succeeds { db.saved_rating(key)?.stars == stars }
  claim if db.saved_rating(key) is some(now) {
    now.remark == ((old db).saved_rating(key)?.remark else "")
  }

  claim db.has_changed_only(old db, key)

  db.rate(tx, subject.value, stars)
}

// The versions and joins that a leader's form listed. No way through a tune has more.
pub type RunThrough = List<Subject> where it.size <= 2 * limits.max_sections - 1

// Returns how many of them it rated. It doesn't ask whether they're still the best way, since the
// leader is rating what the band has just played.
export mutation rate_run_through(
  edit db: State,
  edit tx: Tx,
  listed: RunThrough,
  stars: Stars,
) -> Int {
  spec is_valid = (old tx).role == Role.leader.rank()
    and every subject in listed { (old db).can_be_rated(subject) }
  claim if succeeds { is_valid }
  claim if is_valid and (old db).has_no_section_twice() { succeeds }
  claim if succeeds { db.has_filled_in(old db, (old tx).user_id, listed, stars) }
  claim if succeeds {
    result == (old db).count_unrated(state.keys_of(listed, (old tx).user_id))
  }

  claim if fails { db.has_same_music_as(old db) }

  // Nobody loses what they had said, and the leader isn't told of more or fewer than were saved.
  claim db.has_every_rating_of(old db)
  claim if succeeds { result == db.rating_count() - (old db).rating_count() }

  db.rate_unrated(tx, listed, stars)
}

export mutation remark(
  edit db: State,
  edit tx: Tx,
  subject: Subject,
  change: Edit<Remark>,
) -> Remark {
  spec key = (subject.first.id, subject.last.id, (old tx).user_id)
  claim db.has_same_stars_as(old db) and db.has_changed_only(old db, key)
  claim if succeeds { db.saved_rating(key)?.remark == result }

  db.set_remark(tx, subject, change)
}
