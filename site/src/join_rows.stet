// A list of joins, each with its ratings.
import ../../src/prospects { Join }
import ../../src/standings { Standings }
import ./lookups { join_kind, join_tally, join_title }
import ./tally_row { TallyRow }

pub view JoinRows(tune: Standings, joins: List<Join>, may_rate: Bool) {
  <ul class="tallies">
    // Going by the versions' ids keeps a half-typed remark with its join if the list changes.
    for join in joins key ids_of(tune, join) {
      title = join_title(tune, join)
      <TallyRow title={title} tally={join_tally(tune, join)} may_rate={may_rate}>
        <h3>{title}</h3>
        match join_kind(tune, join) {
          :best => <span class="badge best">"Best way"</span>
          :promising => <span class="badge promising">"Worth trying"</span>
          :rated | :untried => {}
        }
      </TallyRow>
    }
  </ul>
}

fn ids_of(tune: Standings, join: Join) -> Text {
  subject = join_tally(tune, join).subject
  "{subject.first.id} {subject.last.id}"
}
