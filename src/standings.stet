// How a tune stands: its scores, the best way through it, and the joins to try next.
part standings_specs

import calls
import server/backend { User }
import ../share/limits
import ../share/scores
import ../share/scores { Stars }
import ./account
import ./outlines
import ./outlines { Name, Outline, Section, Version }
import ./prospects
import ./prospects { Join, Lead, Prospects }
import ./state { Heard, Member, Reader, Remark, State, Subject }
import ./ways
import ./ways { Chart, Choice, Way }

pub data Opinion { key leader_id: Text, leader: Text, is_mine: Bool, stars: Stars, remark: Remark }

// The ratings of a version or a join. `score` and `count` cover them all, but `opinions` has only
// those that the caller may read.
pub data Tally { subject: Subject, score: Int?, count: Int, opinions: List<Opinion> }

// `joins` lead into it, from each version of the section before. `best_with` is the total of the
// best complete way that takes it.
pub data RatedVersion { version: Version, tally: Tally, joins: List<Tally>, best_with: Int? = none }

pub data RatedSection { key id: Text, name: Name, versions: List<RatedVersion> }

// While there's no complete way, `gaps` has the joins to try, and after that `leads` has.
pub data Standings {
  id: Text,
  name: Name,
  sections: List<RatedSection>,
  best: Way?,
  leads: List<Lead>,
  gaps: List<Join>,
}

export query of_tune(user: User, db: State, id: Text) -> Standings {
  claim succeeds == (state.is_in_band(user) and db.has_tune(id))
  claim if not state.is_in_band(user) {
    fails calls.CallError(refusal) and identical(refusal, calls.forbidden(state.not_let_in))
  }

  // It shows the tune as it's saved, with the score of each version and join, and just the ratings
  // that this person may read.
  claim if succeeds {
    any outline: Outline {
      outline.id == id
        and outlines.is_saved(db, outline)
        and are_rated_from(db, state.reader_of(user), outline, result.sections)
    }
  }

  // The best way, and all else that's worked out, comes from those same scores.
  claim if succeeds {
    any chart: Chart {
      is_saved_chart(db, id, chart) and follows_from(chart, result)
    }
  }

  claim if succeeds and result.best is some(way) {
    has_all_been_heard(db, id, result.sections, way.picks)
  }

  member = state.member(user)
  outline = outlines.of_tune(db, member, id)
  var sections = rated_sections(db, member, outline)
  chart = chart_of(sections)
  proof chart_is_saved(db, member.reader(), outline, sections, chart)
  proof saved_scores_are_stars(db, id, chart)
  (best, outlook) = (ways.best_way(chart, :unlimited), Prospects(chart, :unlimited))
  for at, edit section in sections {
    invariant every done in 0..at { are_best_with(chart, done, sections[done].versions) }

    for position, edit rated in section.versions {
      invariant are_best_with(chart, at, section.versions[..position])

      rated.best_with = outlook.best_with(at, position)
    }
  }

  prove are_rated_from(db, member.reader(), outline, sections)
  proof if best is some(way) {
    playable_is_heard(db, member.reader(), outline, sections, chart, way.picks)
  }

  leads = if best is some(way) { outlook.leads(way.total) } else { [] }
  Standings {
    id,
    name: outline.name,
    sections,
    best,
    leads,
    gaps: prospects.gaps(chart, :unlimited),
  }
}

// A version that nobody has rated adds nothing, but a join that nobody has rated can't be used.
pub fn chart_of(sections: [RatedSection]) -> Chart {
  claim is_chart_of(sections, result)

  sections.map(section => section.versions.map(rated => Choice {
    score: rated.tally.score else 0,
    joins: rated.joins.map(join => join.score),
  }))
}

pub fn rated_sections(db: State, member: Member, outline: Outline) -> List<RatedSection> {
  claim are_rated_from(db, member.reader(), outline, result)

  List.filled_by(outline.sections.size, at => {
    Section { id, name, versions } = outline.sections[at]
    earlier = if at == 0 { [] } else { outline.sections[at - 1].versions }
    rated = versions.map(version => RatedVersion {
      version,
      tally: tally(db, member, version, version),
      joins: earlier.map(from => tally(db, member, from, version)),
    })

    RatedSection { id, name, versions: rated }
  })
}

fn tally(db: State, member: Member, first: Version, last: Version) -> Tally {
  claim is_tally_of(db, member.reader(), first, last, result)

  subject = Subject { first: heard(first), last: heard(last) }
  all_stars = db.stars_for(member, subject)
  opinions = db.readable_ratings(member, subject).map(((leader_id, rating)) => Opinion {
    leader_id,
    leader: account.name_of(db, leader_id),
    is_mine: leader_id == member.id,
    stars: rating.stars,
    remark: rating.remark,
  })

  Tally { subject, score: scores.average(all_stars), count: all_stars.size, opinions }
}

fn heard(version: Version) -> Heard { Heard { id: version.id, revision: version.revision } }
