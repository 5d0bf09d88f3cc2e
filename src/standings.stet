// How a tune stands: its scores, the best way through it, and the joins to try next.
part standings_specs

import calls
import server/backend { User }
import ../share/lengths { Length }
import ../share/limits
import ../share/scores
import ../share/scores { Stars }
import ./account
import ./fitting
import ./fitting { Misfit, Overrun }
import ./outlines
import ./outlines { Name, Outline, Section, Version }
import ./prospects
import ./prospects { Join, Lead, Prospects }
import ./state { Member, Reader, Remark, State, Subject }
import ./ways
import ./ways { Chart, Choice, Limit, Way }

pub data Opinion { key leader_id: Text, leader: Text, is_mine: Bool, stars: Stars, remark: Remark }

// The ratings of a version or a join. `score` and `count` cover them all, but `opinions` has only
// those that the caller may read.
pub data Tally { subject: Subject, score: Int?, count: Int, opinions: List<Opinion> }

// `joins` lead into it, from each version of the section before. `best_with` is the total of the
// best complete way that fits and takes it. It's kept out by time if some complete way takes it,
// but none that fits.
pub data RatedVersion {
  version: Version,
  tally: Tally,
  joins: List<Tally>,
  best_with: Int? = none,
  is_kept_out_by_time: Bool = false,
}

pub data RatedSection { key id: Text, name: Name, versions: List<RatedVersion> }

// While no complete way fits, `gaps` has the joins to try, and after that `leads` has.
// `best_length` is in seconds, and is none unless the best way is all timed.
pub data Standings {
  id: Text,
  name: Name,
  limit: Length?,
  sections: List<RatedSection>,
  best: Way?,
  best_length: Int?,
  leads: List<Lead>,
  gaps: List<Join>,
  overrun: Overrun?,
  misfit: Misfit?,
}

export query of_tune(user: User, db: State, id: Text) -> Standings {
  claim succeeds == (state.is_in_band(user) and db.has_tune(id))
  claim if not state.is_in_band(user) {
    fails calls.CallError(refusal) and identical(refusal, calls.forbidden(state.not_let_in))
  }

  // It shows the tune as it's saved, with the score of each version and join, and just the ratings
  // that this person may read.
  claim if succeeds {
    any outline: Outline {
      outline.id == id
        and outlines.is_saved(db, outline)
        and are_rated_from(db, state.reader_of(user), outline, result.sections)
    }
  }

  claim if succeeds { result.limit == db.saved_limit(id) }

  // The best way, and all else that's worked out, comes from those same scores and lengths.
  claim if succeeds {
    any chart: Chart {
      is_saved_chart(db, id, chart) and follows_from(chart, search_limit(db, id), result)
    }
  }

  claim if succeeds and result.best is some(way) {
    has_all_been_heard(db, id, result.sections, way.picks)
  }

  claim if succeeds and result.best is some(way) { is_never_over_time(db, id, way.picks) }

  member = state.member(user)
  outline = outlines.of_tune(db, member, id)
  var sections = rated_sections(db, member, outline)
  chart = chart_of(sections)
  proof chart_is_saved(db, member.reader(), outline, sections, chart)
  proof saved_scores_are_stars(db, id, chart)
  limit = Limit.of_tune(outline.limit)
  (best, outlook) = (ways.best_way(chart, limit), Prospects(chart, limit))
  unhurried = Prospects(chart, :unlimited)
  for at, edit section in sections {
    invariant every done in 0..at { are_best_with(chart, limit, done, sections[done].versions) }

    for position, edit rated in section.versions {
      invariant are_best_with(chart, limit, at, section.versions[..position])

      rated.best_with = outlook.best_with(at, position)
      rated.is_kept_out_by_time =
        rated.best_with is none and unhurried.best_with(at, position) is not none
    }
  }

  prove are_rated_from(db, member.reader(), outline, sections)
  proof if best is some(way) {
    playable_is_heard(db, member.reader(), outline, sections, chart, way.picks)
    length_is_saved(db, id, chart, way.picks)
  }

  Standings {
    id,
    name: outline.name,
    limit: outline.limit,
    sections,
    best,
    best_length: if best is some(way) { fitting.whole_length(chart, way.picks) } else { none },
    leads: if best is some(way) { outlook.leads(way.total) } else { [] },
    gaps: prospects.gaps(chart, limit),
    overrun: fitting.overrun(chart, outline.limit, best),
    misfit: fitting.misfit(chart, outline.limit),
  }
}

// A version that nobody has rated adds nothing, but a join that nobody has rated can't be used.
pub fn chart_of(sections: [RatedSection]) -> Chart {
  claim is_chart_of(sections, result)

  sections.map(section => section.versions.map(rated => Choice {
    score: rated.tally.score else 0,
    joins: rated.joins.map(join => join.score),
    length: rated.version.length,
  }))
}

pub fn rated_sections(db: State, member: Member, outline: Outline) -> List<RatedSection> {
  claim are_rated_from(db, member.reader(), outline, result)

  List.filled_by(outline.sections.size, at => {
    Section { id, name, versions } = outline.sections[at]
    earlier = if at == 0 { [] } else { outline.sections[at - 1].versions }
    rated = versions.map(version => RatedVersion {
      version,
      tally: tally(db, member, version, version),
      joins: earlier.map(from => tally(db, member, from, version)),
    })

    RatedSection { id, name, versions: rated }
  })
}

fn tally(db: State, member: Member, first: Version, last: Version) -> Tally {
  claim is_tally_of(db, member.reader(), first, last, result)

  subject = Subject { first: first.current_take(), last: last.current_take() }
  all_stars = db.stars_for(member, subject)
  opinions = db.readable_ratings(member, subject).map(((leader_id, rating)) => Opinion {
    leader_id,
    leader: account.name_of(db, leader_id),
    is_mine: leader_id == member.id,
    stars: rating.stars,
    remark: rating.remark,
  })

  Tally { subject, score: scores.average(all_stars), count: all_stars.size, opinions }
}
