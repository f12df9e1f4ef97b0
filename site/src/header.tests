import test_tabs { css, wait }
import ./player { expect_a_tidy_small_screen, open_crevice, open_page, press_after, text_of }
import ./rules/reef { levels }

with test_tabs

test "at 320 by 480, the map scrolls to every crevice, and each has room for its morsels" {
  set_time_limit(3m)
  tab = open_page()
  tab.resize(320, 480)
  for level in levels {
    tab.press("m")
    choice = css(".crevice", showing: level.name)
    tab.scroll_by(css("dialog"), 0.0, tab.bounding_box(choice).y - 200.0)
    box = tab.bounding_box(choice)
    expect 0.0 < box.y < 480.0 - box.height
    tab.click(choice)
    expect text_of(tab, "h1") == level.name
    expect_a_tidy_small_screen(tab, level.crevice)

    // The next choice is scrolled to the same spot, so it mustn't look like a double click.
    wait(600ms)
  }
}

test "at 320 by 480, there's room for the tide's sign, a crack, the following bite and a report" {
  set_time_limit(2m)
  tab = open_crevice("The Waiting Room")
  tab.resize(320, 480)
  press_after(tab, [1400ms])
  expect ["#tide", "#pull", "#then"].map(id => text_of(tab, id))
    == ["flood", "1 of 1 crack", "then 1 of 1"]
  expect_a_tidy_small_screen(tab, levels[14].crevice)
  press_after(tab, [4550ms, 900ms])
  expect ["#tide", "#pull", "#then"].map(id => text_of(tab, id))
    == ["ebb", "2 of 2 crack", "then 2 of 2"]
  expect text_of(tab, ".report") == "Pop! The clam came loose."
  expect_a_tidy_small_screen(tab, levels[14].crevice)
}

test "the following bite is red, and says ouch, when the cracking knot will meet an urchin" {
  set_time_limit(2m)
  tab = open_crevice("Second Thoughts")
  tab.resize(320, 480)
  press_after(tab, [1200ms])
  expect text_of(tab, "#pull.good") == "1 of 1 crack"
    and text_of(tab, "#then.bad") == "then 0 of 1 ouch"
  expect_a_tidy_small_screen(tab, levels[15].crevice)
  wait(3700ms)
  expect text_of(tab, ".report") == "Ouch! A knot was on an urchin. The clam shut."
  expect_a_tidy_small_screen(tab, levels[15].crevice)
}
