// A tune's first screen: the strongest complete version of it, and what to try next.
import icons { Icon }
import ../../share/scores
import ../../src/account
import ../../src/standings { Standings }
import ../../src/ways { Way }
import ./joins_to_try { JoinsToTry }
import ./layout { Shell }
import ./parts { Score, TakeBadge }
import ./tune_header { TuneHeader }
import ./tune_map { TuneMap }
import ./version_sheet { VersionSheet }

// `version` is the id of the one that's open, if any.
view BestWayScreen(id: Text, edit version: Text = "") at "/tunes/{id}" in Shell {
  live me = await Server.account.me()
  live tune = await Server.standings.of_tune(id)

  <TuneHeader id={id} name={@tune.name} me={@me} current={:best_way}>
    if @tune.best is not none {
      <button class="ghost" on.click={Window.print()}><Icon name={icons.printer}/>"Print"</button>
    }
  </TuneHeader>
  if @tune.sections.is_empty() {
    <p class="empty">"The arranger hasn't divided this tune into sections yet."</p>
    return
  }

  <div class="stage">
    if @tune.best is some(way) {
      <BestWay tune={@tune} way={way}/>
    } else {
      <NoWayYet tune={@tune}/>
    }
  </div>
  <div class="with-aside">
    <JoinsToTry tune={@tune} on.open={@version = value}/>
    <TuneMap tune={@tune} on.open={@version = value}/>
  </div>
  <VersionSheet
    tune={@tune}
    version_id={@version}
    may_rate={@me.may_rate}
    on.close={@version = ""}
  />
}

view BestWay(tune: Standings, way: Way) {
  // Each section has a version, and each but the first a join.
  live possible = scores.highest * (2 * way.picks.size - 1)

  <div class="verdict">
    <h2>"The best way through"</h2>
    <p class="total">
      <strong>{scores.shown(way.total)}</strong>
      " of a possible {scores.shown(@possible)}"
    </p>
  </div>
  <ol class="best-way" aria-label="The best way through">
    for at, section in tune.sections {
      picked = section.versions[way.picks[at]]
      <li>
        if at > 0 {
          <p class="step-join">"Join " <Score tenths={picked.joins[way.picks[at - 1]].score}/></p>
        }
        <div class="step">
          <small>{section.name}</small>
          <strong>{picked.version.name} <TakeBadge revision={picked.version.revision}/></strong>
          <Score tenths={picked.tally.score}/>
          <p class="notes">{picked.version.notes}</p>
        </div>
      </li>
    }
  </ol>
}

view NoWayYet(tune: Standings) {
  live unwritten = tune.sections.filter(it => it.versions.is_empty()).map(it => it.name)

  <div class="verdict">
    <h2>"No way through yet"</h2>
    <p role="status">
      if @unwritten.is_empty() {
        "Rate {tune.gaps.size.with_noun("more join", "more joins")}, and the tune can be played from start to end."
      } else {
        "Still waiting for a version: {@unwritten.join(", ")}."
      }
    </p>
  </div>
}
