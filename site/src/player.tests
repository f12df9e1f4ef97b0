// Helpers for the page tests, which play as a person would.
import test_tabs { BrowserTab, becomes_true, css, open_blank_tab, wait }

// Opens the page in a small window with few frames, which keeps the tests quick.
pub fn open_page(progress: Str? = none, is_touch_screen: Bool = false) -> BrowserTab {
  tab = open_blank_tab()
  if is_touch_screen { tab.add_touch_screen() }
  tab.resize(800, 540)
  tab.set_frame_rate(10)
  tab.store(:local, "progress", progress)
  tab.visit("/")
  tab
}

// Opens a crevice by its name on the map, and waits for the eel to swim in. There's a frame every
// twentieth of a second.
pub fn open_crevice(name: Str, progress: Str? = none, is_touch_screen: Bool = false) -> BrowserTab {
  tab = open_page(progress: progress, is_touch_screen: is_touch_screen)
  tab.set_frame_rate(20)
  tab.press("m")
  tab.click(css(".crevice", showing: name))
  wait(1s)
  tab
}

// Starts a run from the map, and returns at once. The eel takes a second to swim in.
pub fn open_run(progress: Str? = none, is_touch_screen: Bool = false) -> BrowserTab {
  tab = open_page(progress: progress, is_touch_screen: is_touch_screen)
  tab.press("m")
  tab.click(css(".open-reef"))
  tab
}

// Clicks at a point that's measured from an element's top left corner.
pub fn click_from(tab: BrowserTab, selector: Str, x: F64, y: F64) {
  tab.point_at(css(selector), x, y)
  tab.pointer_down()
  tab.pointer_up()
}

// Waits for each of these times in turn, and presses Space after it.
pub fn press_after(tab: BrowserTab, waits: [Duration]) {
  for time in waits {
    wait(time)
    tab.press("space")
  }
}

// Clears "First Bite" from the moment that it begins, and waits for the result. Each spare knot is
// tied too early to brace, and there's time for up to three.
pub fn clear_first_bite(tab: BrowserTab, spare_knots: Int = 0) {
  for spare in [min(spare_knots, 2), max(spare_knots - 2, 0)] {
    wait(1s)
    for i in 0..2 {
      wait(500ms)
      if i < spare { tab.press("space") }
    }

    press_after(tab, [1300ms])
    wait(1100ms)
  }

  wait(2200ms)
}

// Starts a run on the open reef, and eats its first morsel with one of its eight knots.
pub fn open_run_with_a_meal() -> BrowserTab {
  tab = open_run()
  press_after(tab, [2800ms])
  wait(3s)
  tab
}

// Ties all but one of a new run's knots, from the moment that it begins. They leave the jaws short
// at the first bite, and are off the rocks by the second. It takes 4.8 seconds.
pub fn spend_seven_knots(tab: BrowserTab) {
  press_after(tab, [1100ms, 500ms, 500ms, 500ms, 500ms, 500ms, 1200ms])
}

// Wastes all of a new run's knots, from the moment that it begins. Returns as soon as "Out of
// knots" shows.
pub fn run_out_of_knots(tab: BrowserTab) {
  spend_seven_knots(tab)
  press_after(tab, [500ms])
  expect becomes_true(6s, () => tab.is_visible("Out of knots"))
}

pub type Card = title | cleared | spent

// Plays until this card shows, and until Space would press its main button.
pub fn open_card(card: Card) -> BrowserTab {
  tab = if card == :spent { open_run() } else { open_page() }
  match card {
    :title => {}
    :cleared => {
      tab.click("Start hunting")
      clear_first_bite(tab)
    }
    :spent => {
      run_out_of_knots(tab)
      wait(1s)
    }
  }

  tab
}

pub fn text_of(tab: BrowserTab, selector: Str) -> Text { tab.texts(css(selector)).join("|") }

pub type Tint = plain | green | red

pub fn tinted_text(tab: BrowserTab, selector: Str) -> (Text, Tint) {
  (
    text_of(tab, selector),
    if tab.count(css("{selector}.good")) == 1 {
      :green
    } else if tab.count(css("{selector}.bad")) == 1 {
      :red
    } else {
      :plain
    },
  )
}

pub fn pull_gauge(tab: BrowserTab) -> (Text, Tint) { tinted_text(tab, "#pull") }

// Saved progress with a pearl in each of the first `count` crevices.
pub fn cleared(count: Int) -> Text { `{"pearls":[` + List.filled(count, "1").join(",") + "]}" }
