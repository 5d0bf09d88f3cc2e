// All that's known of one version: its ratings, its joins, and how close it comes to the best way.
import icons { Icon }
import widgets/dialog
import ../../share/lengths
import ../../share/scores
import ../../src/standings { RatedVersion, Standings }
import ./join_rows { JoinRows }
import ./lookups { is_picked, joins_into, place_of }
import ./parts { TakeBadge, VersionLength }
import ./tally_row { TallyRow }

// Draws nothing if the tune has no such version.
pub view VersionSheet(tune: Standings, version_id: Str, may_rate: Bool, on.close) {
  (at, position) = place_of(tune, version_id) else return
  rated = tune.sections[at].versions[position]
  joins_in = joins_into(tune, at).filter(join => join.to == position)
  joins_out = joins_into(tune, at + 1).filter(join => join.from == position)

  <dialog.Sheet
    side={:right}
    class="version-sheet"
    aria-label={rated.version.name}
    on.close={on.close()}
  >
    <div class="sheet-heading">
      <hgroup>
        <h2>{rated.version.name} <TakeBadge number={rated.version.take_number}/></h2>
        <p>
          "A version of {tune.sections[at].name} · " <VersionLength length={rated.version.length}/>
        </p>
      </hgroup>
      <button class="ghost icon" aria-label="Close" on.click={on.close()}>
        <Icon name={icons.x}/>
      </button>
    </div>
    if not rated.version.notes.is_blank() { <p class="notes">{rated.version.notes}</p> }
    <p class="standing">
      {standing(tune, rated, is_picked(tune, at, position))}
      if trouble_with_time(tune, at, position) is some(trouble) { " {trouble}" }
    </p>
    <ul class="tallies">
      <TallyRow title={rated.version.name} tally={rated.tally} may_rate={may_rate}>
        <h3>"On its own"</h3>
      </TallyRow>
    </ul>
    if not joins_in.is_empty() {
      <h4>"Joins into it"</h4>
      <JoinRows tune={tune} joins={joins_in} may_rate={may_rate}/>
    }
    if not joins_out.is_empty() {
      <h4>"Joins out of it"</h4>
      <JoinRows tune={tune} joins={joins_out} may_rate={may_rate}/>
    }
  </dialog.Sheet>
}

// Answers the question that a favourite raises: why isn't it in?
fn standing(tune: Standings, rated: RatedVersion, is_in_best_way: Bool) -> Text {
  if is_in_best_way { return "This is in the best way." }
  if rated.is_kept_out_by_time {
    return "Time alone keeps this out. Rated joins make a complete way with it, but none that fits the limit."
  }

  (some(total), some(best)) = (rated.best_with, tune.best?.total)
    else return "No complete way uses this yet. That takes rated joins from start to end."

  if total == best {
    return "A way that uses this ties with the best, at {scores.shown(total)}."
  }

  fitting = if tune.limit is none { "" } else { "fits and " }
  "The best way that {fitting}uses this totals {scores.shown(total)}, which is {scores.shown(best - total)} behind."
}

// What the limit has against a version, which no rating would mend.
fn trouble_with_time(tune: Standings, section: Size, position: Size) -> Text? {
  limit = try tune.limit
  if is_picked(tune, section, position) { return none }
  length =
    tune.sections[section].versions[position].version.length else return "It's still to time."
  var shortest = length.seconds
  for at, other in tune.sections {
    if at != section {
      shortest += try other.versions.filter_map(it => it.version.length?.seconds).min()
    }
  }

  if shortest > limit.seconds {
    return "Even the shortest way with it is {lengths.shown(shortest - limit.seconds)} over."
  }

  overrun = try tune.overrun
  if overrun.way.picks[section] != position { return none }
  "It's in the strongest timed way, which is {lengths.shown(overrun.over)} over."
}
