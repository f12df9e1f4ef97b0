import test_tabs { css, wait }
import ./player { clear_first_bite, open_page, open_two_ledges, press_after, text_of }

with test_tabs

test "a press starts a knot, which slips off a few seconds later" {
  tab = open_two_ledges()
  tab.press("space")
  expect tab.name_of(css("canvas")) == "The eel in its crevice, with 1 knot in its body"
  wait(5s)
  expect tab.name_of(css("canvas")) == "The eel in its crevice, with 0 knots in its body"
}

test "the sound stays off after a reload" {
  tab = open_page()
  expect tab.attribute("Sound", "aria-pressed") == "true"
  tab.press("v")
  tab.reload()
  expect tab.attribute("Sound", "aria-pressed") == "false"
}

test "a tab that's been hidden goes on from where it was" {
  tab = open_two_ledges()
  press_after(tab, [1800ms])
  tab.hide()
  wait(1m)
  tab.show()
  wait(200ms)
  expect text_of(tab, "#pull") == "1 of 2"
}

test "a second tab's pearls aren't lost when this one clears a crevice" {
  set_time_limit(2m)
  tab = open_page()
  tab.click("Start hunting")
  tab.store(:local, "progress", `{"pearls":[0,0,2],"most_meals":9}`, is_heard: false)
  clear_first_bite(tab)
  expect tab.stored(:local, "progress") == `{"pearls":[3,0,2],"most_meals":9}`
}

test "starting over as the eel leaves keeps it in the same crevice" {
  set_time_limit(2m)
  tab = open_page()
  tab.click("Start hunting")
  clear_first_bite(tab)
  tab.click("Slip on")
  wait(500ms)
  tab.press("r")
  wait(1500ms)
  expect text_of(tab, "h1") == "First Bite" and text_of(tab, "#knots") == "0 par 2"
}

test "the page survives someone who presses everything" {
  set_time_limit(2m)
  tab = open_two_ledges()
  tab.set_frame_rate(4)
  tab.run_random_steps(60)
}
