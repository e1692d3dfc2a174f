// Steps and questions that the page's tests share.
import test_tabs { BrowserTab, css, wait }

pub fn ride(tab: BrowserTab, stop: Str) {
  tab.click("Ride to {stop}")
  wait(3s)
}

// Such as "Day 2 at Cloud Gate".
pub fn whereabouts(tab: BrowserTab) -> Text {
  "{tab.texts(css(".day"))[0]} at {tab.texts(css(".sign .title"))[0]}"
}
