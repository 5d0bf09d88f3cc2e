// The top of each of a tune's screens, with links to the others.
import ../../src/account { Me }

pub type TuneScreen = best_way | rehearse | arrange

// `children` are the screen's own buttons.
pub view TuneHeader(id: Str, name: Str, me: Me, current: TuneScreen, children: view()) {
  <title>"{name} · The Best Way Through"</title>
  <header class="tune-header">
    <h1>{name}</h1>
    children()
  </header>
  <nav class="tune-links" aria-label="This tune">
    <a href="/tunes/{id}" aria-current={if current is :best_way { "page" }}>
      "Best way"
    </a>
    if me.may_rate {
      <a href="/tunes/{id}/rehearse" aria-current={if current is :rehearse { "page" }}>
        "Rehearse"
      </a>
    }
    if me.may_arrange {
      <a href="/tunes/{id}/arrange" aria-current={if current is :arrange { "page" }}>
        "Arrange"
      </a>
    }
  </nav>
}
