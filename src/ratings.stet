// What a section leader does at rehearsal. judging.stet tests each call and makes the change.
import calls { Edit }
import server/backend { Tx }
import ../share/scores { Stars }
import ./state { State }

pub type Heard = state.Heard
pub type Subject = state.Subject
pub type Remark = state.Remark

// None withdraws the caller's rating.
export mutation rate(edit db: State, edit tx: Tx, subject: Subject, stars: Stars?) {
  claim if succeeds {
    db.saved_rating((subject.first.id, subject.last.id, tx.user_id))?.stars == stars
  }

  db.rate(tx, subject, stars)
}

export mutation remark(
  edit db: State,
  edit tx: Tx,
  subject: Subject,
  change: Edit<Remark>,
) -> Remark {
  claim db.has_same_stars_as(old db)
  claim if succeeds {
    db.saved_rating((subject.first.id, subject.last.id, tx.user_id))?.remark == result
  }

  db.set_remark(tx, subject, change)
}
