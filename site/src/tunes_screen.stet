// The first screen, which lists the band's tunes.
import icons { Icon }
import router
import ../../src/account
import ../../src/arranging
import ../../src/tunes
import ./layout { Shell }

view TunesScreen() at "/" in Shell {
  live me = await Server.account.me()
  live all = await Server.tunes.list()

  if not @me.may_listen {
    <div class="empty">
      <Icon name={icons.hourglass}/>
      <h1>"Nearly in, {@me.name}"</h1>
      <p>"Ask the arranger to let you into the band. The tunes will appear here when they have."</p>
    </div>
    return
  }

  <h1>"Tunes"</h1>
  if @all.is_empty() {
    <p class="empty">"There are no tunes yet."</p>
  }
  <ul class="tunes">
    for tune in @all {
      <li class="card"><h2><a href="/tunes/{tune.id}">{tune.name}</a></h2></li>
    }
  </ul>
  if @me.may_arrange { <NewTuneForm/> }
}

view NewTuneForm() {
  <form
    class="row"
    on.submit={
      id = await Server.arranging.add_tune(form)
      router.push("/tunes/{id}/arrange")
    }
  >
    <div><input name="name" aria-label="New tune" placeholder="Name of the tune" required/></div>
    <button class="primary">"Add tune"</button>
  </form>
}
