// Where a section leader rates what the band has just played, a section at a time. Its rows keep
// their order as scores come in, so that each leader can still find the one that was played.
import widgets/tabs
import ../../src/account
import ../../src/standings { Standings }
import ./join_rows { JoinRows }
import ./layout { Shell }
import ./lookups { is_picked, join_tally, joins_into, own_rating }
import ./parts { TakeBadge }
import ./run_through { RateRunThrough }
import ./tally_row { TallyRow }
import ./tune_header { TuneHeader }

view RehearseScreen(
  id: Text,
  edit section: Text = "",
  edit played: List<Text> = [],
) at "/tunes/{id}/rehearse" in Shell {
  live me = await Server.account.me()
  live tune = await Server.standings.of_tune(id)
  live current = @tune.sections.find_where(it => it.id == @section) else 0
  live current_id = @tune.sections.get(@current)?.id

  // Naming the first section in the address too keeps the screen on it if the order changes.
  task keep_place {
    restart on @current_id

    if @current_id is some(shown) { @section = shown }
  }

  <TuneHeader id={id} name={@tune.name} me={@me} current={:rehearse}>
    if @me.may_rate { <RateRunThrough tune={@tune} played={edit @played}/> }
  </TuneHeader>
  if @tune.sections.is_empty() {
    <p class="empty">"There's nothing to rehearse until the arranger adds a section."</p>
    return
  }

  if not @me.may_rate { <p class="alert">"Only section leaders can rate."</p> }
  <tabs.Tabs
    id="sections"
    class="section-tabs"
    aria-label="Sections"
    items={List.filled_by(@tune.sections.size, at => at)}
    selected={@current}
    on.select={@section = @tune.sections[value].id}
  >
    view label(at) {
      {@tune.sections[at].name}
      if @me.may_rate { <small>" {progress(@tune, at)}"</small> }
    }
  </tabs.Tabs>
  <tabs.Panel id="sections" class="rehearsal">
    <Versions tune={@tune} section={@current} may_rate={@me.may_rate}/>
    if @tune.sections.get(@current + 1) is some(next) {
      joins = joins_into(@tune, @current + 1)
      <div class="card">
        <h2>"Joins into {next.name}"</h2>
        if joins.is_empty() { <p class="muted">"Both sections need a version first."</p> }
        <JoinRows tune={@tune} joins={joins} may_rate={@me.may_rate}/>
      </div>
    }
  </tabs.Panel>
}

// How many of a section's versions, and of its joins into the next, this leader has rated.
fn progress(tune: Standings, section: Size) -> Text {
  all = tune.sections[section].versions.map(rated => rated.tally)
    + joins_into(tune, section + 1).map(join => copy join_tally(tune, join))
  "{all.count(tally => own_rating(tally) is not none)}/{all.size}"
}

view Versions(tune: Standings, section: Size, may_rate: Bool) {
  live versions = tune.sections[section].versions

  <div class="card">
    <h2>"Versions of {tune.sections[section].name}"</h2>
    if @versions.is_empty() { <p class="muted">"The arranger hasn't written one yet."</p> }
    <ul class="tallies">
      for at, rated in @versions key rated.version.id {
        <TallyRow title={rated.version.name} tally={rated.tally} may_rate={may_rate}>
          <h3>{rated.version.name} <TakeBadge number={rated.version.take_number}/></h3>
          if is_picked(tune, section, at) { <span class="badge best">"Best way"</span> }
          if not rated.version.notes.is_blank() { <p class="notes">{rated.version.notes}</p> }
        </TallyRow>
      }
    </ul>
  </div>
}
