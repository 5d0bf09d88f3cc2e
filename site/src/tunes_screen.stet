// The first screen, which lists the band's tunes.
import router
import ../../share/lengths
import ../../share/scores
import ../../src/account
import ../../src/arranging
import ../../src/people
import ../../src/tunes { ListedTune }
import ./layout { Shell }
import ./pan { Pan }

view TunesScreen() at "/" in Shell {
  live me = await Server.account.me()
  live all = await Server.tunes.list()

  if not @me.may_listen {
    <div class="empty">
      <Pan/>
      <h1>"Nearly in, {@me.name}"</h1>
      <p>"Ask the arranger to let you into the band. The tunes will appear here when they have."</p>
    </div>
    return
  }

  <header>
    <h1>"Tunes"</h1>
    if @me.may_arrange { <NewTuneForm/> }
  </header>
  if @me.may_arrange { <WaitingNotice/> }
  if @all.is_empty() {
    <div class="empty">
      <Pan/>
      <h2>"There are no tunes yet."</h2>
      <p>
        "The arranger adds a tune and a few versions of each section. Section leaders rate them at rehearsal, and the best way through appears here."
      </p>
    </div>
  }
  <ul class="tunes">
    for tune in @all { <TuneCard tune={tune} may_rate={@me.may_rate}/> }
  </ul>
}

view TuneCard(tune: ListedTune, may_rate: Bool) {
  <li class="card stack">
    <div class="tune-title">
      <h2><a href="/tunes/{tune.id}">{tune.name}</a></h2>
      if tune.best_total is some(total) {
        <strong class="tune-total">
          <span class="sr-only">"Total "</span>{scores.shown(total)}
        </strong>
      }
    </div>
    <p class="tune-way">
      if tune.best_way.is_empty() { "No way through yet" } else { {tune.best_way.join(" → ")} }
    </p>
    if tune.best_length is not none or tune.limit is not none {
      <p class="tune-time row">
        if tune.best_length is some(seconds) { <strong>"Lasts {lengths.shown(seconds)}"</strong> }
        if tune.limit is some(limit) { <span class="muted">"Limit {limit}"</span> }
      </p>
    }
    if tune.join_count > 0 {
      <progress
        aria-label="Joins rated"
        value={tune.rated_join_count}
        max={tune.join_count}
      ></progress>
    }
    <div class="row">
      <small class="muted">
        {tune.section_count.with_noun("section", "sections")}
        if tune.join_count > 0 {
          " · {tune.rated_join_count} of {tune.join_count.with_noun("join", "joins")} rated"
        }
      </small>
      if may_rate {
        <a
          class="button small end"
          href="/tunes/{tune.id}/rehearse"
          aria-label="Rehearse {tune.name}"
        >
          "Rehearse"
        </a>
      }
    </div>
  </li>
}

view NewTuneForm() {
  <form
    class="row"
    on.submit={
      id = await Server.arranging.add_tune(form)
      router.push("/tunes/{id}/arrange")
    }
  >
    <div><input name="name" aria-label="New tune" placeholder="Name of a new tune" required/></div>
    <button class="primary">"Add tune"</button>
  </form>
}

view WaitingNotice() {
  live everyone = Server.people.list()
  live count = @everyone?.count(person => person.is_waiting) else 0

  if @count > 0 {
    <p class="alert">
      <a href="/band">"{@count.with_noun("person is", "people are")} waiting to be let in."</a>
    </p>
  }
}
