import test_tabs { BrowserTab, css }
import ./rules/clock { at }

pub fn text(tab: BrowserTab, selector: Str) -> Text { tab.texts(css(selector)).join(" | ") }

pub fn scrub_to(tab: BrowserTab, hour: Int, minute: Int) {
  tab.type("Time of day", "{at(hour, minute)}")
}

// Cars inside, cars counted, drivers wrongly turned away and drivers wrongly admitted.
pub fn figures(tab: BrowserTab) -> Text { text(tab, ".totals .figure") }
