// The untried joins that are worth a rehearsal's time.
import ../../share/scores
import ../../src/prospects { Join, Lead }
import ../../src/standings { Standings }
import ./lookups { join_place, join_tally, join_title, versions_by_section }

const shown_at_first = 5

// `on.open` has the id of the version that a pressed join leads into.
pub view JoinsToTry(tune: Standings, on.open: Text) {
  var shows_all = false
  live unrated = versions_by_section(tune, rated => rated.tally.score is none)

  <div class="card stack joins-to-try">
    <h2>"Joins to try"</h2>
    if not tune.gaps.is_empty() {
      <p class="muted">"These would complete the tune soonest."</p>
      <ul class="list">
        for join in tune.gaps key join.section {
          <li><div><JoinName tune={tune} join={join} on.open={on.open(value)}/></div></li>
        }
      </ul>
    } else if not tune.leads.is_empty() {
      <p class="muted">"Nobody has rated these, and each could make a new best way."</p>
      <ul class="list">
        for i, lead in tune.leads if @shows_all or i < shown_at_first key i {
          <LeadRow tune={tune} lead={lead} on.open={on.open(value)}/>
        }
      </ul>
      if tune.leads.size > shown_at_first {
        <button class="small show-all" on.click={@shows_all = not @shows_all}>
          if @shows_all { "Show fewer" } else { "Show all {tune.leads.size}" }
        </button>
      }
    } else if tune.misfit is not none {
      <p class="muted">"There's no join to try until some way fits the limit."</p>
    } else if tune.best is none {
      <p class="muted">"These will appear when every section has a version."</p>
    } else {
      <p class="muted">
        "As the scores stand, no untried join would beat the best way{if tune.limit is none { "" } else { " within the limit" }}."
      </p>
    }
    if not @unrated.is_empty() {
      <p class="muted unrated-versions">
        "A version adds nothing to a total until it's rated. Still to hear: {@unrated}."
      </p>
    }
  </div>
}

view LeadRow(tune: Standings, lead: Lead, on.open: Text) {
  <li>
    <div>
      for join in lead.joins key join.section {
        <JoinName tune={tune} join={join} on.open={on.open(value)}/>
      }
      <p class="needs">"{what_it_needs(lead)} Could reach {scores.shown(lead.could_reach)}."</p>
    </div>
  </li>
}

fn what_it_needs(lead: Lead) -> Text {
  score = scores.shown(lead.needs)
  match (lead.joins.size, lead.needs == scores.lowest) {
    (1, true) => "Wins with any rating."
    (1, false) => "Wins with {score}."
    (_, true) => "Together they win with any rating."
    (_, false) => "Together they win with {score} each."
  }
}

view JoinName(tune: Standings, join: Join, on.open: Text) {
  <button class="plain join-name" on.click={on.open(join_tally(tune, join).subject.last.id)}>
    <strong>{join_title(tune, join)}</strong>
    <small>{join_place(tune, join)}</small>
  </button>
}
