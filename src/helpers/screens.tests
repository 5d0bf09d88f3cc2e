// Waiting for screens, and reading what they show.
import test_tabs { BrowserTab, css }
import server/scenarios { wait }

// An open screen hears of someone else's change a moment later, or once it has reconnected if it
// had lost its signal. This is ample for both, and costs nothing, since the clock is simulated.
pub const catch_up_time = 15s

pub fn let_screens_catch_up() { wait(catch_up_time) }

pub fn read(tab: BrowserTab, selector: Str) -> Text { tab.texts(css(selector)).join(", ") }

// The best way, as in "Bells, Runs, Roll: 21.0", or "" if there's none.
pub fn best(tab: BrowserTab) -> Text {
  if tab.count(css(".step")) == 0 { return "" }
  "{read(tab, ".step strong")}: {read(tab, ".total strong")}"
}
