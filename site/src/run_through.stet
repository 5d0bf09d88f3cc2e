// Where a section leader rates the whole best way at once, after the band has played it through.
import icons { Icon }
import widgets/dialog
import widgets/toasts
import ../../share/limits
import ../../share/scores { Stars }
import ../../src/outlines { Take }
import ../../src/ratings { RunThrough, Subject }
import ../../src/standings { Standings, Tally }
import ./lookups { current_take, own_rating, place_of }
import ./parts { GivenStars, TakeBadge }
import ./tally_row { StarButtons }

// The take that's played in each section, in order.
type PlayedWay = List<Take> where 1 <= it.size <= limits.max_sections

// `played` is the way that the form is open on. The screens keep it in their address, since a phone
// may reload the page while the band plays.
pub view RateRunThrough(tune: Standings, edit played: List<Text>) {
  if best_way(tune) is some(way) {
    <button class="open-run-through" on.click={@played = to_address(way)}>
      <Icon name={icons.list_checks}/>"Rate a run-through"
    </button>
  }
  if from_address(@played) is some(way) {
    <RunThroughSheet tune={tune} way={way} on.close={@played = []}/>
  }
}

fn best_way(tune: Standings) -> PlayedWay? {
  picks = (try tune.best).picks
  PlayedWay(
    List.filled_by(picks.size, at => current_take(tune.sections[at].versions[picks[at]].version))
  )
}

fn to_address(way: PlayedWay) -> List<Text> { way.map(it => "{it.id}.{it.number}") }

// It's none if the address has no way, or a mangled one.
fn from_address(played: [Text]) -> PlayedWay? {
  var takes = List<Take>()
  for written in played {
    (id, some(number)) = written.cut('.') else return none
    takes.push(Take { id, number: try number.to_int() })
  }

  PlayedWay.of(takes)
}

// The way's versions and the joins between them, in playing order.
fn listing(way: PlayedWay) -> RunThrough {
  var listed = List<Subject>()
  for at, last in way {
    if at > 0 { listed.push(Subject { first: way[at - 1], last }) }
    listed.push(Subject { first: last, last })
  }

  RunThrough(listed)
}

// It's none once either take has gone, or if a join's sections are no longer neighbours.
fn tally_of(tune: Standings, subject: Subject) -> Tally? {
  (at, position) = try place_of(tune, subject.last.id)
  rated = tune.sections[at].versions[position]
  copy (rated.joins + [rated.tally]).first_where(tally => tally.subject == subject)
}

// ## The form

type Stage = to_rate(count: Int) | all_rated | changed

fn stage_of(tune: Standings, listed: RunThrough) -> Stage {
  var count = 0
  for subject in listed {
    tally = tally_of(tune, subject) else return :changed
    if own_rating(tally) is none { count += 1 }
  }

  if count == 0 { :all_rated } else { :to_rate(count) }
}

fn Stage.summary(self) -> Text {
  match self {
    :to_rate(count) => "Your stars go to the {count} that you haven't rated."
    :all_rated => "You've rated them all, so there's nothing to save."
    :changed =>
      "The arranger has changed this way since you opened it, so none of it can be saved here."
  }
}

view RunThroughSheet(tune: Standings, way: PlayedWay, on.close) {
  var chosen: Stars? = none
  live listed = listing(way)
  live stage = stage_of(tune, @listed)
  live can_save = @stage is :to_rate(_)

  <dialog.Sheet
    side={:right}
    class="run-through"
    aria-label="A run-through"
    on.close={if not @can_save or await confirm_closing() { await on.close() }}
  >
    <form
      on.submit={
        report(await Server.ratings.rate_run_through(@listed, @chosen else return))
        await on.close()
      }
    >
      <h2>"How was the run-through?"</h2>
      if @can_save and best_way(tune) != way {
        <p class="alert warning" role="status">
          "This is no longer the best way. You can still rate it."
        </p>
      }
      <ol aria-label="What was played" tabindex="0">
        for i, subject in @listed key i { <Row tune={tune} subject={subject}/> }
      </ol>
      <p role="status">{@stage.summary()}</p>
      if @can_save {
        <StarButtons title="the run-through" given={@chosen} on.pick={@chosen = value}/>
      }
      <footer>
        <button type="button" on.click={on.close()}>
          if @can_save { "Cancel" } else { "Close" }
        </button>
        if @can_save {
          <button class="primary" disabled={@chosen is none}>"Save"</button>
        }
      </footer>
    </form>
  </dialog.Sheet>
}

fn confirm_closing() -> Bool {
  await dialog.confirm(
    "Close without rating this run-through?",
    "The form only opens on the best way, which may not be the one that you heard.",
    accept: "Close without rating",
    decline: "Keep it open",
    is_destructive: true,
  )
}

// The count is the server's, since the leader may have rated some on another device.
fn report(count: Int) {
  if count == 0 {
    return toasts.show("You had rated them all, so nothing was saved.")
  }

  toasts.show(
    "You rated {count.with_noun("version or join", "versions and joins")}.",
    kind: :success,
  )
}

view Row(tune: Standings, subject: Subject) {
  live is_join = subject.first.id != subject.last.id

  <li class.join={@is_join}>
    <span class="played">
      if @is_join { <TakeName tune={tune} heard={subject.first}/> " → " }
      <TakeName tune={tune} heard={subject.last}/>
    </span>
    if not @is_join and place_of(tune, subject.last.id) is some((at, _)) {
      <small class="muted">{tune.sections[at].name}</small>
    }
    <span class="own-stars">
      if tally_of(tune, subject) is some(tally) {
        if own_rating(tally) is some(own) { <GivenStars stars={own.stars}/> } else { "To rate" }
      } else {
        <span class="badge warning">"Changed"</span>
      }
    </span>
  </li>
}

view TakeName(tune: Standings, heard: Take) {
  if place_of(tune, heard.id) is some((at, position)) {
    {tune.sections[at].versions[position].version.name} <TakeBadge number={heard.number}/>
  } else {
    "A removed version"
  }
}
