// Reading what a screen shows.
import test_tabs { BrowserTab, css }

pub fn read(tab: BrowserTab, selector: Str) -> Text { tab.texts(css(selector)).join(", ") }

// The best way, as in "Bells, Runs, Roll: 21.0", or "" if there's none.
pub fn best(tab: BrowserTab) -> Text {
  if tab.count(css(".step")) == 0 { return "" }
  "{read(tab, ".step strong")}: {read(tab, ".total strong")}"
}
