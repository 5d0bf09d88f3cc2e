// The top of each of a tune's screens, with links to the others.
import ../../src/account { Me }

pub type TuneScreen = best_way | rehearse | feedback | arrange

// `children` are the screen's own buttons.
pub view TuneHeader(id: Str, name: Str, me: Me, current: TuneScreen, children: view()) {
  <title>"{name} · The Best Way Through"</title>
  <header class="tune-header">
    <h1>{name}</h1>
    children()
  </header>
  <nav class="tune-links" aria-label="This tune">
    <Link href="/tunes/{id}" is_current={current is :best_way}>"Best way"</Link>
    if me.may_rate {
      <Link href="/tunes/{id}/rehearse" is_current={current is :rehearse}>"Rehearse"</Link>
    }
    if me.may_arrange {
      <Link href="/tunes/{id}/feedback" is_current={current is :feedback}>"Feedback"</Link>
      <Link href="/tunes/{id}/arrange" is_current={current is :arrange}>"Arrange"</Link>
    }
  </nav>
}

view Link(is_current: Bool, children: view(), ...a) {
  <a aria-current={if is_current { "page" }} ...>
    children()
  </a>
}
