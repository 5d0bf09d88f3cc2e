// Draws every way through a tune: a row of versions for each section, with the joins between them.
import ../../src/prospects { Join }
import ../../src/standings { RatedVersion, Standings }
import ./lookups { JoinKind, is_picked, join_kind, join_tally, join_title, joins_into }
import ./parts { Score, VersionLength }

// `on.open` has the id of the version that was pressed.
pub view TuneMap(tune: Standings, on.open: Text) {
  <div class="card stack">
    <div class="map-heading">
      <h2>"Every way through"</h2>
      <ul class="legend">
        <li class="best">"Best way"</li>
        <li class="promising">"Worth trying"</li>
        <li class="rated">"Rated, thicker if better"</li>
      </ul>
    </div>
    <div class="map-scroller">
      <div class="map">
        for at, section in tune.sections {
          if at > 0 { <JoinLines tune={tune} section={at}/> }
          <h3>{section.name}</h3>
          <div class="map-row">
            if section.versions.is_empty() { <p class="muted">"No version yet"</p> }
            for position, rated in section.versions key rated.version.id {
              <VersionButton
                rated={rated}
                class.best={is_picked(tune, at, position)}
                on.click={on.open(rated.version.id)}
              />
            }
          </div>
        }
      </div>
    </div>
  </div>
}

view VersionButton(rated: RatedVersion, ...button) {
  <button class="plain map-version" aria-label="Open {rated.version.name}" ...>
    <strong>{rated.version.name}</strong>
    <Score tenths={rated.tally.score}/>
    <VersionLength length={rated.version.length}/>
  </button>
}

// The drawing is 100 units each way, and is stretched to fit between two rows.
view JoinLines(tune: Standings, section: Size) {
  // The more important lines are drawn last, and so on top.
  live lines = joins_into(tune, section)
    .map(join => (join_kind(tune, join), join))
    .filter(((kind, _)) => kind is not :untried)
    .sorted_by(((kind, _)) => Int(kind))

  <div class="map-joins">
    <svg viewBox="0 0 100 100" preserveAspectRatio="none" aria-hidden="true">
      for (kind, join) in @lines key (join.from, join.to) {
        (from, to) = ends(tune, join)
        <path
          class={style_of(kind)}
          d="M {from} 0 C {from} 55, {to} 45, {to} 100"
          stroke-width={thickness(join_tally(tune, join).score)}
        />
      }
    </svg>
    for (kind, join) in @lines if kind is :best key (join.from, join.to) {
      (from, to) = ends(tune, join)
      <span class="map-label" style.left="{(from + to) / 2.0}%">
        <span class="sr-only">"{join_title(tune, join)} "</span>
        <Score tenths={join_tally(tune, join).score}/>
      </span>
    }
  </div>
}

table style_of(kind: JoinKind) -> Literal {
  :best              => "best"
  :promising         => "promising"
  :rated or :untried => "rated"
}

// How far across the map a join starts and ends. A row's versions share its width equally.
fn ends(tune: Standings, join: Join) -> (F64, F64) {
  (middle(tune, join.section - 1, join.from), middle(tune, join.section, join.to))
}

fn middle(tune: Standings, section: Size, version: Size) -> F64 {
  (F64(version) + 0.5) * 100.0 / F64(tune.sections[section].versions.size)
}

// A pixel for each star, and two for an untried join.
fn thickness(score: Int?) -> F64 { F64(score else 20) / 10.0 }
