// Helpers for the page tests.
import test_tabs { BrowserTab, css, open_tab, wait }

// The page opens at 17:22 on day 2.
pub fn open_paused() -> BrowserTab {
  tab = open_tab("/")
  tab.click("Pause")
  tab
}

// Runs a paused page for some simulated minutes, at its first speed.
pub fn run_for(tab: BrowserTab, minutes: Int) {
  tab.click("Run")
  wait(500ms * minutes + 100ms)
  tab.click("Pause")
}

pub fn run_until(tab: BrowserTab, time: Str) {
  while not tab.texts(css(".clock"))[0].ends_with(time) { run_for(tab, 1) }
}

pub fn stage_of(tab: BrowserTab, name: Str) -> Text {
  tab.click("Coil {name}")
  tab.texts(css("[aria-current=step]"))[0]
}

pub fn said_of(tab: BrowserTab, name: Str) -> Text {
  tab.click("Coil {name}")
  tab.texts(css(".why"))[0]
}

pub fn style_of(tab: BrowserTab, selector: Str) -> Text {
  tab.attribute(css(selector), "style") else panic("it has no style")
}
