// A list of joins, each with its ratings.
import ../../src/prospects { Join }
import ../../src/standings { Standings }
import ./lookups { join_ends, join_kind, join_tally, join_title }
import ./parts { TakeBadge }
import ./tally_row { TallyRow }

pub view JoinRows(tune: Standings, joins: List<Join>, may_rate: Bool) {
  <ul class="tallies">
    // Going by the versions' ids keeps a half-typed remark with its join if the list changes.
    for join in joins key ids_of(tune, join) {
      title = join_title(tune, join)
      (from, to) = join_ends(tune, join)
      <TallyRow title={title} tally={join_tally(tune, join)} may_rate={may_rate}>
        <h3>
          {from.name} <TakeBadge number={from.take_number}/>
          " → {to.name}" <TakeBadge number={to.take_number}/>
        </h3>
        match join_kind(tune, join) {
          :best => <span class="badge best">"Best way"</span>
          :promising => <span class="badge promising">"Worth trying"</span>
          :rated | :untried => {}
        }
      </TallyRow>
    }
  </ul>
}

fn ids_of(tune: Standings, join: Join) -> Text {
  subject = join_tally(tune, join).subject
  "{subject.first.id} {subject.last.id}"
}
