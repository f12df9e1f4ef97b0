// Helpers for the page tests, which play as a person would.
import test_tabs { BrowserTab, css, open_tab, wait }

// Opens "Two Ledges" and waits for the eel to swim in. Its first bite comes 4.2 seconds later.
pub fn open_two_ledges() -> BrowserTab {
  tab = open_tab("/")
  tab.resize(800, 450)
  tab.set_frame_rate(10)
  wait(1s)
  tab
}

// Waits for each of these times in turn, and presses Space after it.
pub fn press_after(tab: BrowserTab, waits: [Duration]) {
  for time in waits {
    wait(time)
    tab.press("space")
  }
}

pub fn text_of(tab: BrowserTab, selector: Str) -> Text { tab.texts(css(selector)).join("|") }
