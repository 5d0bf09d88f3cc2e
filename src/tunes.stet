// The list of the band's tunes.
import server/backend { User }
import ./outlines
import ./outlines { Name }
import ./standings
import ./state { Member, State }
import ./ways

// `best_way` has its versions' names, and is empty while `best_total` is none.
pub data ListedTune {
  key id: Text,
  name: Name,
  section_count: Int,
  join_count: Int,
  rated_join_count: Int,
  best_total: Int?,
  best_way: List<Name>,
}

// Someone who is waiting gets an empty list and not a refusal, since this is their first screen.
export query list(user: User, db: State) -> List<ListedTune> {
  if not state.may(user.role, :listen) { return [] }
  member = state.member(user)
  db.tune_ids(member).map(id => listed(db, member, id))
}

fn listed(db: State, member: Member, id: Str) -> ListedTune {
  outline = outlines.of_tune(db, member, id)
  chart = standings.chart_of(standings.rated_sections(db, member, outline))
  joins = chart.flat_map(choices => choices.flat_map(choice => choice.joins))
  best = ways.best_way(chart)
  picks = best?.picks else []
  ListedTune {
    id,
    name: outline.name,
    section_count: chart.size,
    join_count: joins.size,
    rated_join_count: joins.count(score => score is not none),
    best_total: best?.total,
    best_way: List.filled_by(picks.size, at => outline.sections[at].versions[picks[at]].name),
  }
}
