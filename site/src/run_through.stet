// Where a section leader rates the whole best way at once, after the band has played it through.
import icons { Icon }
import widgets/dialog
import widgets/toasts
import ../../share/scores { Stars }
import ../../src/outlines { Take }
import ../../src/ratings { RunThrough, Subject }
import ../../src/standings { Standings, Tally }
import ../../src/ways { Way }
import ./lookups { place_of }
import ./parts { GivenStars, TakeBadge }
import ./tally_row { StarButtons }

// `played` is the way that the form is open on, with each version written as "id.take". The screens
// keep it in their address, since a phone may reload the page while the band plays.
pub view RateRunThrough(tune: Standings, edit played: List<Text>) {
  if tune.best is some(way) {
    <button class="open-run-through" on.click={@played = takes_in(tune, way)}>
      <Icon name={icons.list_checks}/>"Rate a run-through"
    </button>
  }
  if listing(@played) is some(listed) {
    <RunThroughSheet tune={tune} listed={listed} on.close={@played = []}/>
  }
}

fn takes_in(tune: Standings, way: Way) -> List<Text> {
  List.filled_by(way.picks.size, at => {
    version = tune.sections[at].versions[way.picks[at]].version
    "{version.id}.{version.take_number}"
  })
}

// Those versions and the joins between them, in playing order. It's none if they aren't a way.
fn listing(played: [Text]) -> RunThrough? {
  var listed = List<Subject>()
  for written in played {
    (id, some(number)) = written.cut('.') else return none
    heard = Take { id, number: try number.to_int() }
    if listed.last()?.last is some(before) { listed.push(Subject { first: before, last: heard }) }
    listed.push(Subject { first: heard, last: heard })
  }

  if listed.is_empty() { none } else { RunThrough.of(listed) }
}

// It's none once either take has gone, or if a join's sections are no longer neighbours.
fn tally_of(tune: Standings, subject: Subject) -> Tally? {
  (at, position) = try place_of(tune, subject.last.id)
  rated = tune.sections[at].versions[position]
  copy (rated.joins + [rated.tally]).first_where(tally => tally.subject == subject)
}

fn own_stars(tally: Tally) -> Stars? { tally.opinions.first_where(it => it.is_mine)?.stars }

view RunThroughSheet(tune: Standings, listed: RunThrough, on.close) {
  var chosen: Stars? = none
  live tallies = listed.filter_map(subject => tally_of(tune, subject))
  live has_changed = @tallies.size < listed.size
  live unrated = @tallies.count(tally => own_stars(tally) is none)
  live can_save = @unrated > 0 and not @has_changed
  live is_best = tune.best is some(way) and listing(takes_in(tune, way)) == listed

  <dialog.Sheet
    side={:right}
    class="run-through"
    aria-label="A run-through"
    on.close={if not @can_save or await confirm_closing() { await on.close() }}
  >
    <form
      on.submit={
        report(await Server.ratings.rate_run_through(listed, @chosen else return))
        await on.close()
      }
    >
      <h2>"How was the run-through?"</h2>
      if @can_save and not @is_best {
        <p class="alert warning" role="status">
          "This is no longer the best way. You can still rate it."
        </p>
      }
      <ol aria-label="What was played" tabindex="0">
        for i, subject in listed key i { <Row tune={tune} subject={subject}/> }
      </ol>
      <p role="status">
        if @has_changed {
          "The arranger has changed this way since you opened it, so none of it can be saved here."
        } else if @unrated == 0 {
          "You've rated them all, so there's nothing to save."
        } else {
          "Your stars go to the {@unrated} that you haven't rated."
        }
      </p>
      if @can_save {
        <StarButtons title="the run-through" given={@chosen} on.pick={@chosen = value}/>
      }
      <footer>
        <button type="button" on.click={on.close()}>
          if @can_save { "Cancel" } else { "Close" }
        </button>
        if @can_save {
          <button class="primary" disabled={@chosen is none}>"Save"</button>
        }
      </footer>
    </form>
  </dialog.Sheet>
}

fn confirm_closing() -> Bool {
  await dialog.confirm(
    "Close without rating this run-through?",
    "The form only opens on the best way, which may not be the one that you heard.",
    accept: "Close without rating",
    decline: "Keep it open",
    is_destructive: true,
  )
}

// The count is the server's, since the leader may have rated some on another device.
fn report(count: Int) {
  if count == 0 {
    return toasts.show("You had rated them all, so nothing was saved.")
  }

  toasts.show(
    "You rated {count.with_noun("version or join", "versions and joins")}.",
    kind: :success,
  )
}

view Row(tune: Standings, subject: Subject) {
  live is_join = subject.first.id != subject.last.id

  <li class.join={@is_join}>
    <span class="played">
      if @is_join { <TakeName tune={tune} heard={subject.first}/> " → " }
      <TakeName tune={tune} heard={subject.last}/>
    </span>
    if not @is_join and place_of(tune, subject.last.id) is some((at, _)) {
      <small class="muted">{tune.sections[at].name}</small>
    }
    <span class="own-stars">
      if tally_of(tune, subject) is some(tally) {
        if own_stars(tally) is some(stars) { <GivenStars stars={stars}/> } else { "To rate" }
      } else {
        <span class="badge warning">"Changed"</span>
      }
    </span>
  </li>
}

view TakeName(tune: Standings, heard: Take) {
  if place_of(tune, heard.id) is some((at, position)) {
    {tune.sections[at].versions[position].version.name} <TakeBadge number={heard.number}/>
  } else {
    "A removed version"
  }
}
