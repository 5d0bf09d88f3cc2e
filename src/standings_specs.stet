// What the claims in standings.stet and tunes.stet mean, in terms of the saved rows. None of this
// calls the code that it judges.
part of standings

// ## The chart

// The tune's saved limit, in the form that the search takes.
pub spec fn search_limit(db: State, tune_id: Str) -> Limit {
  if db.saved_limit(tune_id) is some(length) { :at_most(length) } else { :unlimited }
}

// The chart has each of the tune's sections and versions, the saved score and length of each
// version, and the saved score of each join between neighbours.
pub spec fn is_saved_chart(db: State, tune_id: Str, chart: Chart) -> Bool {
  chart.size == db.saved_sections(tune_id).size and every at in 0..chart.size {
    versions = db.versions_at(tune_id, at)
    chart[at].size == versions.size and every to in 0..versions.size {
      is_saved_choice(db, db.versions_at(tune_id, at - 1), versions[to].0, chart[at][to])
        and chart[at][to].length == versions[to].1.length
    }
  }
}

spec fn is_saved_choice(
  db: State,
  earlier: [(Text, state.Version)],
  id: Str,
  choice: Choice,
) -> Bool {
  choice.score == (db.saved_score(id, id) else 0)
    and choice.joins.size == earlier.size
    and every from in 0..earlier.size { choice.joins[from] == db.saved_score(earlier[from].0, id) }
}

pub spec fn is_chart_of(sections: [RatedSection], chart: Chart) -> Bool {
  chart.size == sections.size and every at, section in sections {
    chart[at].size == section.versions.size
      and every to, rated in section.versions { is_choice_of(rated, chart[at][to]) }
  }
}

spec fn is_choice_of(rated: RatedVersion, choice: Choice) -> Bool {
  choice.score == (rated.tally.score else 0)
    and choice.length == rated.version.length
    and choice.joins.size == rated.joins.size
    and every from in 0..rated.joins.size { choice.joins[from] == rated.joins[from].score }
}

// ## What's shown

// A tally names these two versions, and has the score of their saved ratings and of no others.
spec fn is_tally_of(
  db: State,
  reader: Reader,
  first: Version,
  last: Version,
  tally: Tally,
) -> Bool {
  (tally.subject.first.id, tally.subject.first.number) == (first.id, first.take_number)
    and (tally.subject.last.id, tally.subject.last.number) == (last.id, last.take_number)
    and tally.score == db.saved_score(first.id, last.id)
    and tally.count == db.saved_ratings(first.id, last.id).size
    and are_opinions(reader, db.saved_ratings(first.id, last.id), tally.opinions)
}

// An arranger is shown every rating in full, and anyone else only their own.
spec fn are_opinions(reader: Reader, saved: [(Text, state.Rating)], opinions: [Opinion]) -> Bool {
  readable = if reader.is_arranger { saved } else { saved.filter(found => found.0 == reader.id) }
  opinions.size == readable.size and every i, opinion in opinions {
    (leader_id, rating) = readable[i]
    (opinion.leader_id, opinion.stars, opinion.remark) == (leader_id, rating.stars, rating.remark)
      and opinion.is_mine == (leader_id == reader.id)
  }
}

spec fn is_rated_from(
  db: State,
  reader: Reader,
  earlier: [Version],
  version: Version,
  rated: RatedVersion,
) -> Bool {
  rated.version == version
    and is_tally_of(db, reader, version, version, rated.tally)
    and rated.joins.size == earlier.size
    and every from in 0..earlier.size {
      is_tally_of(db, reader, earlier[from], version, rated.joins[from])
    }
}

pub spec fn are_rated_from(
  db: State,
  reader: Reader,
  outline: Outline,
  sections: [RatedSection],
) -> Bool {
  sections.size == outline.sections.size and every at, section in outline.sections {
    earlier = if at == 0 { [] } else { outline.sections[at - 1].versions }
    (sections[at].id, sections[at].name) == (section.id, section.name)
      and sections[at].versions.size == section.versions.size
      and every to, version in section.versions {
        is_rated_from(db, reader, earlier, version, sections[at].versions[to])
      }
  }
}

spec fn follows_from(chart: Chart, limit: Limit, standings: Standings) -> Bool {
  ways.is_best(chart, limit, standings.best)
    and (if chart.size <= limits.max_sections { prospects.are_gaps(chart, limit, standings.gaps) })
    and (if standings.best is some(way) {
      standings.best_length == ways.length_of(chart, way.picks)
        and prospects.are_leads(chart, limit, way.total, standings.leads)
        and prospects.hides_no_winner(chart, limit, way.total, standings.leads)
    } else {
      standings.best_length is none and standings.leads.size == 0
    })
    and prospects.could_all_fit(chart, limit, standings.gaps)
    and (every lead in standings.leads { prospects.could_all_fit(chart, limit, lead.joins) })
    and fitting.is_overrun(chart, standings.limit, standings.best, standings.overrun)
    and fitting.is_misfit(chart, standings.limit, standings.misfit)
    and every at, section in standings.sections {
      are_best_with(chart, limit, at, section.versions)
    }
}

spec fn are_best_with(chart: Chart, limit: Limit, at: Int, versions: [RatedVersion]) -> Bool {
  every position, rated in versions {
    prospects.is_best_with(chart, limit, at, position, rated.best_with)
      and rated.is_kept_out_by_time
        == (rated.best_with is none
          and not prospects.is_best_with(chart, :unlimited, at, position, none))
  }
}

// The harm of a limit: a suggestion that runs over it, or that might for all anyone knows. This
// goes by the rows alone.
spec fn is_never_over_time(db: State, tune_id: Str, picks: [Size]) -> Bool {
  limit = db.saved_limit(tune_id) else return true
  (every at in 0..picks.size { saved_seconds(db, tune_id, at, picks[at]) is not none })
    and range_list(0, picks.size).sum(at => saved_seconds(db, tune_id, at, picks[at]) else 0)
      <= limit.seconds
}

spec fn saved_seconds(db: State, tune_id: Str, at: Int, pick: Size) -> Int? {
  versions = db.versions_at(tune_id, at)
  if pick < versions.size { versions[pick].1.length?.seconds } else { none }
}

// The harm that the brief names: a suggestion with a section missing, or with a join that no leader
// has rated. This goes by the versions that are shown, and by the rows, and not by any score.
spec fn has_all_been_heard(
  db: State,
  tune_id: Str,
  sections: [RatedSection],
  picks: [Size],
) -> Bool {
  saved = db.saved_sections(tune_id)
  picks.size == saved.size == sections.size
    and (every at in 0..picks.size {
      picks[at] < sections[at].versions.size
        and db.saved_version(sections[at].versions[picks[at]].version.id)?.section_id
          == saved[at].id
    })
    and every at in 1..picks.size {
      from = sections[at - 1].versions[picks[at - 1]].version.id
      to = sections[at].versions[picks[at]].version.id
      any leader_id: Text { db.saved_rating((from, to, leader_id)) is not none }
    }
}

// ## Lemmas

pub proof fn chart_is_saved(
  db: State,
  reader: Reader,
  outline: Outline,
  sections: [RatedSection],
  chart: Chart,
) {
  require outlines.is_saved(db, outline), are_rated_from(db, reader, outline, sections)
  require is_chart_of(sections, chart)
  claim is_saved_chart(db, outline.id, chart)

  prove every at in 0..chart.size {
    rows = db.versions_at(outline.id, at)
    shown = outline.sections[at].versions
    shown.size == rows.size and every i in 0..rows.size {
      shown[i].id == rows[i].0 and shown[i].length == rows[i].1.length
    }
  }

  prove every at in 0..chart.size {
    every to in 0..chart[at].size {
      is_saved_choice(
        db,
        db.versions_at(outline.id, at - 1),
        outline.sections[at].versions[to].id,
        chart[at][to],
      )
    }
  }
}

proof fn playable_is_heard(
  db: State,
  reader: Reader,
  outline: Outline,
  sections: [RatedSection],
  chart: Chart,
  picks: [Size],
) {
  require outlines.is_saved(db, outline), are_rated_from(db, reader, outline, sections)
  require is_saved_chart(db, outline.id, chart), ways.is_complete(chart, picks)
  claim has_all_been_heard(db, outline.id, sections, picks)

  prove every at in 0..picks.size {
    picks[at] < db.versions_at(outline.id, at).size
      and picks[at] < sections[at].versions.size
      and sections[at].versions[picks[at]].version.id == db.versions_at(outline.id, at)[picks[at]].0
  }
}

proof fn length_is_saved(db: State, tune_id: Str, chart: Chart, picks: [Size]) {
  require is_saved_chart(db, tune_id, chart), picks.size <= chart.size
  claim if ways.length_of(chart, picks) is some(seconds) {
    (every at in 0..picks.size { saved_seconds(db, tune_id, at, picks[at]) is not none })
      and seconds
        == range_list(0, picks.size).sum(at => saved_seconds(db, tune_id, at, picks[at]) else 0)
  }

  decreases picks.size

  if picks.size > 0 { length_is_saved(db, tune_id, chart, picks[..picks.size - 1]) }
}

proof fn saved_scores_are_stars(db: State, tune_id: Str, chart: Chart) {
  require is_saved_chart(db, tune_id, chart)
  claim prospects.has_star_scores(chart)
}
