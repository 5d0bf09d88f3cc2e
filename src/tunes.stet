// The list of the band's tunes.
import server/backend { User }
import ../share/lengths { Length }
import ./fitting
import ./outlines
import ./outlines { Name }
import ./standings
import ./state { Member, State }
import ./ways
import ./ways { Chart, Limit, Way }

// `best_way` has its versions' names, and is empty while `best_total` is none. `best_length` is in
// seconds, and is none unless the best way is all timed.
pub data ListedTune {
  key id: Text,
  name: Name,
  section_count: Int,
  join_count: Int,
  rated_join_count: Int,
  best_total: Int?,
  best_way: List<Name>,
  best_length: Int?,
  limit: Length?,
}

// The total, the names and the length are those of the best way through this tune as it's saved.
spec fn is_as_saved(db: State, tune: ListedTune) -> Bool {
  any chart: Chart {
    standings.is_saved_chart(db, tune.id, chart)
      and tune.section_count == chart.size
      and tune.limit == db.saved_limit(tune.id)
      and any best: Way? {
        ways.is_best(chart, standings.search_limit(db, tune.id), best)
          and shows_way(db, tune, chart, best)
      }
  }
}

spec fn shows_way(db: State, tune: ListedTune, chart: Chart, best: Way?) -> Bool {
  way = best
    else return tune.best_total is none and tune.best_length is none and tune.best_way.size == 0
  tune.best_total == way.total
    and tune.best_length == ways.length_of(chart, way.picks)
    and tune.best_way.size == way.picks.size
    and every at, pick in way.picks {
      versions = db.versions_at(tune.id, at)
      pick < versions.size and tune.best_way[at] == versions[pick].1.name
    }
}

// Someone who is waiting gets an empty list and not a refusal, since this is their first screen.
export query list(user: User, db: State) -> List<ListedTune> {
  claim succeeds and every tune in result { is_as_saved(db, tune) }
  claim succeeds and every id: Text {
    result.any(tune => tune.id == id) == (state.is_in_band(user) and db.has_tune(id))
  }

  if not state.may(user.role, :listen) { return [] }
  member = state.member(user)
  db.tune_ids(member).map(id => listed(db, member, id))
}

fn listed(db: State, member: Member, id: Str) -> ListedTune {
  claim succeeds == db.has_tune(id)
  claim if succeeds { result.id == id and is_as_saved(db, result) }

  outline = outlines.of_tune(db, member, id)
  sections = standings.rated_sections(db, member, outline)
  chart = standings.chart_of(sections)
  proof standings.chart_is_saved(db, member.reader(), outline, sections, chart)
  joins = chart.flat_map(choices => choices.flat_map(choice => choice.joins))
  best = ways.best_way(chart, Limit.of_tune(outline.limit))
  picks = best?.picks else []
  prove ways.is_best(chart, standings.search_limit(db, id), best)
  tune = ListedTune {
    id,
    name: outline.name,
    section_count: chart.size,
    join_count: joins.size,
    rated_join_count: joins.count(score => score is not none),
    best_total: best?.total,
    best_way: List.filled_by(picks.size, at => outline.sections[at].versions[picks[at]].name),
    best_length: if best is none { none } else { fitting.whole_length(chart, picks) },
    limit: outline.limit,
  }

  prove shows_way(db, tune, chart, best)
  tune
}
