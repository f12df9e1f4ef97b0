import test_tabs { css, wait }
import ./player { clear_first_bite, open_crevice, open_page, press_after, pull_gauge, text_of }

with test_tabs

// stage.tests sees the glimmer, the ring and the dot of the first press.
test "the README's example wins three pearls in First Bite" {
  set_time_limit(2m)
  tab = open_page()
  expect tab.is_focused("Start hunting")
  tab.press("space")
  expect text_of(tab, "h1") == "First Bite"
  wait(1s)
  for word in ["Snap! The shrimp came loose.", "Gulp! The fish came loose."] {
    press_after(tab, [2100ms])
    expect pull_gauge(tab) == ("1 of 1", :green)
    wait(2300ms)
    expect text_of(tab, ".report") == word
  }

  wait(1200ms)
  expect text_of(tab, ".result :is(h2, p)") == "Picked clean!|You tied 2 knots, and kept to par."
  expect tab.name_of(css(".result .pearls")) == "3 of 3 pearls"
  tab.press("space")
  wait(1500ms)
  expect text_of(tab, "h1") == "Two Ledges"
}

test "a press starts a knot, which slips off a few seconds later" {
  set_time_limit(2m)
  tab = open_crevice("Two Ledges")
  tab.press("space")
  expect tab.name_of(css("canvas")) == "The eel in its crevice, with 1 knot in its body"
  wait(5s)
  expect tab.name_of(css("canvas")) == "The eel in its crevice, with 0 knots in its body"
}

test "a press while the eel is still swimming in, or with the right button, costs no knot" {
  tab = open_page()
  tab.click("Start hunting")
  press_after(tab, [500ms])
  wait(1s)
  tab.right_click(css("canvas"))
  tab.right_click("Tie a knot")
  expect text_of(tab, "#knots") == "0 par 2"
  tab.click(css("canvas"))
  expect text_of(tab, "#knots") == "1 par 2"
}

// The first bite is at 4.2 seconds, and the lull is 3.6. Four knots leave the jaws short.
test "after a meal, the next bite waits for the swallow and for 0.2 seconds of slow motion" {
  set_time_limit(2m)
  tab = open_crevice("Two Ledges")
  press_after(tab, [1800ms, 1300ms, 3s, 500ms, 500ms, 500ms])
  wait(950ms)
  expect text_of(tab, ".report") == ""
  wait(200ms)
  expect text_of(tab, ".report") == "Too many knots! The jaws fell short."
}

test "the sound stays off after a reload" {
  tab = open_page()
  expect tab.attribute("Sound", "aria-pressed") == "true"
  tab.press("v")
  tab.reload()
  expect tab.attribute("Sound", "aria-pressed") == "false"
}

test "a tab that's been hidden goes on from where it was" {
  tab = open_crevice("Two Ledges")
  press_after(tab, [1800ms])
  tab.hide()
  wait(1m)
  tab.show()
  wait(200ms)
  expect text_of(tab, "#pull") == "1 of 2"
}

test "a second tab's pearls aren't lost when this one clears a crevice" {
  set_time_limit(2m)
  tab = open_page()
  tab.click("Start hunting")
  tab.store(:local, "progress", `{"pearls":[0,0,2],"most_meals":9}`, is_heard: false)
  clear_first_bite(tab)
  expect tab.stored(:local, "progress") == `{"pearls":[3,0,2],"most_meals":9}`
}

test "starting over as the eel leaves keeps it in the same crevice" {
  set_time_limit(2m)
  tab = open_page()
  tab.click("Start hunting")
  clear_first_bite(tab)
  tab.click("Slip on")
  wait(500ms)
  tab.press("r")
  wait(1500ms)
  expect text_of(tab, "h1") == "First Bite" and text_of(tab, "#knots") == "0 par 2"
}

test "the page survives someone who presses everything" {
  set_time_limit(2m)
  tab = open_crevice("Two Ledges")
  tab.set_frame_rate(4)
  tab.run_random_steps(60)
}
