// Helpers for the page tests, which play as a person would.
import test_tabs { BrowserTab, css, becomes_true, open_blank_tab, wait }

// Opens the page in a small window with few frames, which keeps the tests quick.
pub fn open_page(progress: Str? = none) -> BrowserTab {
  tab = open_blank_tab()
  tab.resize(800, 540)
  tab.set_frame_rate(10)
  tab.store(:local, "progress", progress)
  tab.visit("/")
  tab
}

// Opens "Two Ledges" and waits for the eel to swim in. Its first bite comes 4.2 seconds later.
pub fn open_two_ledges() -> BrowserTab {
  tab = open_page(progress: `{"pearls":[1]}`)
  tab.click("Keep hunting")
  wait(1s)
  tab
}

// Opens a crevice by its name on the map, and waits for the eel to swim in. There's a frame every
// twentieth of a second.
pub fn open_crevice(name: Str) -> BrowserTab {
  tab = open_page()
  tab.set_frame_rate(20)
  tab.press("m")
  tab.click(css(".crevice", showing: name))
  wait(1s)
  tab
}

// Waits for each of these times in turn, and presses Space after it.
pub fn press_after(tab: BrowserTab, waits: [Duration]) {
  for time in waits {
    wait(time)
    tab.press("space")
  }
}

// Clears "First Bite" from the moment that it begins, and waits for the result. Each spare knot is
// tied too early to brace, and there's time for up to three.
pub fn clear_first_bite(tab: BrowserTab, spare_knots: Int = 0) {
  for spare in [min(spare_knots, 2), max(spare_knots - 2, 0)] {
    wait(1s)
    for i in 0..2 {
      wait(500ms)
      if i < spare { tab.press("space") }
    }

    press_after(tab, [1300ms])
    wait(1100ms)
  }

  wait(2200ms)
}

// Starts a run on the open reef, and eats its first morsel with one of its eight knots.
pub fn open_run_with_a_meal() -> BrowserTab {
  tab = open_page()
  tab.press("m")
  tab.click(css(".open-reef"))
  press_after(tab, [2800ms])
  wait(3s)
  tab
}

// Ties all but one of a new run's knots, from the moment that it begins. They leave the jaws short
// at the first bite, and are off the rocks by the second. It takes 4.8 seconds.
pub fn spend_seven_knots(tab: BrowserTab) {
  press_after(tab, [1100ms, 500ms, 500ms, 500ms, 500ms, 500ms, 1200ms])
}

// Starts a run and wastes its knots. Returns as soon as "Out of knots" shows.
pub fn run_out_of_knots() -> BrowserTab {
  tab = open_page()
  tab.press("m")
  tab.click(css(".open-reef"))
  spend_seven_knots(tab)
  press_after(tab, [500ms])
  expect becomes_true(6s, () => tab.is_visible("Out of knots"))
  tab
}

pub fn text_of(tab: BrowserTab, selector: Str) -> Text { tab.texts(css(selector)).join("|") }

// Saved progress with a pearl in each of the first `count` crevices.
pub fn cleared(count: Int) -> Text { `{"pearls":[` + List.filled(count, "1").join(",") + "]}" }
