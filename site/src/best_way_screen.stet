// A tune's first screen: the strongest complete version of it, and what to try next.
import icons { Icon }
import ../../share/lengths
import ../../share/lengths { Length }
import ../../share/scores
import ../../src/account
import ../../src/fitting { Misfit, Overrun }
import ../../src/standings { Standings }
import ../../src/ways { Way }
import ./joins_to_try { JoinsToTry }
import ./layout { Shell }
import ./lookups { versions_by_section }
import ./parts { Score, TakeBadge, VersionLength }
import ./run_through { RateRunThrough }
import ./tune_header { TuneHeader }
import ./tune_map { TuneMap }
import ./version_sheet { VersionSheet }

// `version` is the id of the one that's open, if any.
view BestWayScreen(
  id: Text,
  edit version: Text = "",
  edit played: List<Text> = [],
) at "/tunes/{id}" in Shell {
  live me = await Server.account.me()
  live tune = await Server.standings.of_tune(id)

  <TuneHeader id={id} name={@tune.name} me={@me} current={:best_way}>
    if @me.may_rate { <RateRunThrough tune={@tune} played={edit @played}/> }
    if @tune.best is not none {
      <button class="ghost" on.click={Window.print()}><Icon name={icons.printer}/>"Print"</button>
    }
  </TuneHeader>
  if @tune.sections.is_empty() {
    <p class="empty">"The arranger hasn't divided this tune into sections yet."</p>
    return
  }

  <div class="stage">
    if @tune.best is some(way) {
      <BestWay tune={@tune} way={way}/>
    } else if @tune.misfit is some(misfit) {
      <NothingFits tune={@tune} misfit={misfit}/>
    } else {
      <NoWayYet tune={@tune}/>
    }
    if @tune.limit is some(limit) { <LimitLine tune={@tune} limit={limit}/> }
  </div>
  if @tune.overrun is some(overrun) { <OverTheLimit tune={@tune} overrun={overrun}/> }
  <div class="with-aside">
    <JoinsToTry tune={@tune} on.open={@version = value}/>
    <TuneMap tune={@tune} on.open={@version = value}/>
  </div>
  <VersionSheet
    tune={@tune}
    version_id={@version}
    may_rate={@me.may_rate}
    on.close={@version = ""}
  />
}

view BestWay(tune: Standings, way: Way) {
  // Each section has a version, and each but the first a join.
  live possible = scores.highest * (2 * way.picks.size - 1)

  <div class="verdict">
    <h2>"The best way through"</h2>
    <p class="total">
      <strong>{scores.shown(way.total)}</strong>
      " of a possible {scores.shown(@possible)}"
    </p>
  </div>
  if tune.best_length is some(seconds) {
    <p class="whole-length">
      "Lasts " <strong>{lengths.shown(seconds)}</strong> {to_spare(seconds, tune.limit)}
    </p>
  }
  <ol class="best-way" aria-label="The best way through">
    for at, section in tune.sections {
      picked = section.versions[way.picks[at]]
      <li>
        <div class="step">
          <small>{section.name}</small>
          <strong>{picked.version.name} <TakeBadge number={picked.version.take_number}/></strong>
          <Score tenths={picked.tally.score}/>
          <p class="step-time">
            <VersionLength length={picked.version.length}/>
            if tune.best_length is not none {
              <span class="starts">" Starts at {lengths.shown(start_of(tune, way, at))}"</span>
            }
          </p>
          <p class="notes">{picked.version.notes}</p>
        </div>
        if tune.sections.get(at + 1) is some(next) {
          <p class="step-join">
            "Join " <Score tenths={next.versions[way.picks[at + 1]].joins[way.picks[at]].score}/>
            <Icon name={icons.arrow_right}/>
          </p>
        }
      </li>
    }
  </ol>
}

fn to_spare(seconds: Int, limit: Length?) -> Text {
  spare = (limit else return ".").seconds - seconds
  ", with {if spare == 0 { "no time" } else { lengths.shown(spare) }} to spare."
}

// How many seconds into a way this section starts. The way has to be all timed.
fn start_of(tune: Standings, way: Way, section: Size) -> Int {
  var seconds = 0
  for at in 0..section {
    seconds += tune.sections[at].versions[way.picks[at]].version.length?.seconds
      else panic("untimed")
  }

  seconds
}

view LimitLine(tune: Standings, limit: Length) {
  live untimed = versions_by_section(tune, rated => rated.version.length is none)

  <p class="limit-line">
    "The time limit is {limit}."
    if not @untimed.is_empty() {
      <span class="untimed-versions">
        " A version can't fit until it's timed. Still to time: {@untimed}."
      </span>
    }
  </p>
}

// This is kept off the stage and has none of its look, so that nobody takes it for the best way.
view OverTheLimit(tune: Standings, overrun: Overrun) {
  <aside class="overrun" aria-label="Over the limit">
    <h2>"Not the best way: {lengths.shown(overrun.over)} over the limit"</h2>
    <p class="overrun-total">
      "If it could be cut to fit, this would total {scores.shown(overrun.way.total)}"
      if tune.best is some(best) {
        ", which is {scores.shown(overrun.way.total - best.total)} more"
      }
      ". It lasts {lengths.shown(overrun.length)}."
    </p>
    <ol>
      for at, section in tune.sections {
        version = section.versions[overrun.way.picks[at]].version
        <li>
          <small>"{section.name} "</small>
          {version.name} <TakeBadge number={version.take_number}/> " "
          <VersionLength length={version.length}/>
        </li>
      }
    </ol>
  </aside>
}

view NothingFits(tune: Standings, misfit: Misfit) {
  <div class="verdict">
    <h2>"No way fits the limit"</h2>
    <p role="status">
      match misfit {
        :untimed(sections) => {
          names = sections.map(at => tune.sections[at].name)
          "{names.join(", ")} {if names.size == 1 { "has" } else { "have" }} no timed version."
        }
        :too_long(
          shortest, over,
        ) => "The shortest possible is {lengths.shown(shortest)}, which is {lengths.shown(over)} over."
      }
    </p>
  </div>
}

view NoWayYet(tune: Standings) {
  live unwritten = tune.sections.filter(it => it.versions.is_empty()).map(it => it.name)

  <div class="verdict">
    <h2>"No way through yet"</h2>
    <p role="status">
      if @unwritten.is_empty() {
        "Rate {tune.gaps.size.with_noun("more join", "more joins")}, and the tune can be played from start to end{if tune.limit is none { "" } else { " within the limit" }}."
      } else {
        "Still waiting for a version: {@unwritten.join(", ")}."
      }
    </p>
  </div>
}
