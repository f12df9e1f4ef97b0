import test_tabs { BrowserTab, becomes_true, css, wait }
import ./player {
  Card, clear_first_bite, cleared, click_from, open_card, open_crevice, open_page, open_run,
  open_run_with_a_meal, press_after, run_out_of_knots, text_of,
}

with test_tabs

fn result(tab: BrowserTab) -> (Text, Text) {
  (tab.name_of(css(".result .pearls")), text_of(tab, ".result p"))
}

test "Space alone starts the game, clears a crevice and slips on to the next" {
  set_time_limit(2m)
  tab = open_page()
  tab.press("space")
  clear_first_bite(tab)
  expect result(tab) == ("3 of 3 pearls", "You tied 2 knots, and kept to par.")

  // A stray click on the water doesn't take the focus from the button.
  click_from(tab, "canvas", 20.0, 250.0)
  tab.press("space")
  expect tab.count(css(".result")) == 0
  tab.press("space")
  wait(1500ms)
  expect text_of(tab, "#knots") == "0 par 5"
}

test "Space starts the game after the sound has been turned off with the mouse" {
  tab = open_page()
  tab.click("Sound")
  tab.press("space")
  expect tab.attribute("Sound", "aria-pressed") == "false"
  expect tab.count(css(".title")) == 0
}

test "Space slips on after a click on the result's words" {
  set_time_limit(2m)
  tab = open_page()
  tab.click("Start hunting")
  clear_first_bite(tab)
  tab.click(css(".result h2"))
  tab.press("space")
  expect tab.count(css(".result")) == 0
}

test "on every card, Space stays with the main button whatever else is clicked" {
  set_time_limit(3m)
  card = each(Card.title, Card.cleared, Card.spent)
  tab = open_card(card)
  main_button = css(":is(.title, .result) .primary")
  expect tab.is_focused(main_button)

  // These buttons leave the card where it is, once any dialog has been closed.
  for button in ["Sound", "Reef map", "How to play", "See the map"] {
    if button == "See the map" and card != :spent { continue }
    tab.click(button)
    if button != "Sound" { tab.click("Close") }
    expect tab.is_focused(main_button)

    // Every Close is in the same spot, so the next mustn't look like a double click.
    wait(600ms)
  }

  // So do the parts that aren't buttons. On the title, all but the toolbar start the game.
  click_from(tab, "nav", 1.0, 24.0)
  expect tab.is_focused(main_button)
  if card == :title { return }
  for part in [".result", ".result h2", ".result p"] {
    click_from(tab, part, 12.0, 12.0)
    expect tab.is_focused(main_button)
  }

  // A button that's disabled would take the focus away too, unless the click goes through it.
  tie = tab.bounding_box(css("#tie"))
  click_from(tab, "canvas", tie.x + 12.0, tie.y + 12.0)
  expect tab.is_focused(main_button)
}

test "spare knots cost pearls, and a worse try doesn't undo a better one" {
  set_time_limit(2m)
  tab = open_page()
  tab.click("Start hunting")
  clear_first_bite(tab, spare_knots: 1)
  expect result(tab) == ("2 of 3 pearls", "You tied 3 knots. Do it in 2 for the third pearl.")
  tab.click("Try again")
  clear_first_bite(tab, spare_knots: 3)
  expect result(tab) == ("1 of 3 pearls", "You tied 5 knots. Do it in 4 for a second pearl.")
  expect tab.stored(:local, "progress") == `{"pearls":[2],"most_meals":0}`

  tab.reload()
  tab.click("Keep hunting")
  expect text_of(tab, "#knots") == "0 par 5"
}

test "pearls go to the crevice that won them, and a late press doesn't dismiss its result" {
  set_time_limit(2m)
  tab = open_crevice("Two Ledges", progress: `{"pearls":[1]}`)

  // The three morsels come loose 4.2, 8.6 and 12.8 seconds from now.
  press_after(tab, [1800ms, 1300ms, 3100ms, 4200ms, 1300ms])
  expect tab.stored(:local, "progress") == `{"pearls":[1]}`
  wait(1800ms)
  expect tab.stored(:local, "progress") == `{"pearls":[1,3],"most_meals":0}`
  tab.press("space")
  wait(1s)
  expect result(tab) == ("3 of 3 pearls", "You tied 5 knots, and kept to par.")
}

test "the pilot behind the title wins nothing for the player" {
  set_time_limit(2m)
  tab = open_page()
  tab.set_frame_rate(4)
  wait(20s)
  expect tab.is_visible("Start hunting") and tab.stored(:local, "progress") is none
}

test "Keep hunting opens the first crevice that has no pearls, though a later one has some" {
  tab = open_page(progress: `{"pearls":[3,0,2]}`)
  tab.click("Keep hunting")
  expect text_of(tab, "h1") == "Two Ledges"
}

test "saved progress that makes no sense is ignored" {
  expect open_page(progress: `{"pearls":[7]}`).is_visible("Start hunting")
}

test "a run on the open reef ends when the knots are gone, and its best is kept" {
  set_time_limit(2m)
  tab = open_page(progress: cleared(level_count))
  tab.click("Keep hunting")
  expect text_of(tab, "#knots") == "8 (5 spare)"

  // The far ledge is between 2800 and 3050, and the first bite is 5.45 seconds from now.
  press_after(tab, [2800ms])
  wait(3s)
  expect text_of(tab, "header p") == "The Open Reef · 1 eaten"
  expect text_of(tab, "#knots") == "7 (5 spare)"

  // Six knots leave the jaws short, and the seventh is no use alone.
  press_after(tab, [500ms, 500ms, 500ms, 500ms, 500ms, 500ms, 3s])
  expect text_of(tab, "#knots") == "0 (0 spare)" and tab.is_disabled("Tie a knot")
  expect tab.count(css(".result")) == 0
  wait(6s)
  expect text_of(tab, ".result p") == "You ate 1 morsel on the open reef. Your best is 1."

  tab.press("space")
  expect text_of(tab, "#knots") == "8 (5 spare)"
    and text_of(tab, "header p") == "The Open Reef · 0 eaten"
  tab.press("m")
  expect text_of(tab, ".open-reef small")
    == "New crevices, until you run out of knots. Your best is 1 morsel."
}

test "a wasted knot on the open reef costs a spare, and a short run leaves the best alone" {
  set_time_limit(2m)
  tab = open_run(progress: `{"pearls":[],"most_meals":9}`)

  // The second press is wasted, and the last two are for the far ledge and the near one.
  press_after(tab, [2800ms, 3200ms, 1400ms, 2100ms])
  wait(3500ms)
  expect text_of(tab, "h1") == "Crevice 2" and text_of(tab, "header p") == "The Open Reef · 2 eaten"
  expect text_of(tab, "#knots") == "7 (4 spare)"
  expect tab.stored(:local, "progress") == `{"pearls":[],"most_meals":9}`
}

test "a longer run raises the best, and starting over goes back to the first crevice" {
  set_time_limit(2m)
  tab = open_run(progress: `{"pearls":[2],"most_meals":1}`)
  press_after(tab, [2800ms, 3200ms, 1400ms, 2100ms])
  wait(3500ms)
  expect text_of(tab, "h1") == "Crevice 2" and text_of(tab, "#knots") == "7 (4 spare)"
  tab.press("r")
  expect text_of(tab, "dialog p") == "You’ve eaten 2 morsels on this run."
  tab.click("End the run")
  expect text_of(tab, "h1") == "Crevice 1" and text_of(tab, "#knots") == "8 (5 spare)"
  expect tab.stored(:local, "progress") == `{"pearls":[2],"most_meals":2}`
}

test "a late Space doesn't skip the score of a run, and isn't kept for later" {
  set_time_limit(2m)
  tab = open_run()
  run_out_of_knots(tab)
  press_after(tab, [500ms])
  wait(10s)
  expect tab.is_visible("Out of knots")
  tab.press("space")
  expect text_of(tab, "#knots") == "8 (5 spare)" and tab.count(css("dialog")) == 0
}

// The key is pressed all through the card's first second on each of its buttons. Then it's held
// down from inside that second until well after it.
test "no Space or Enter that begins in the first second of Out of knots ever acts" {
  set_time_limit(2m)
  key = each("space", "enter")
  tab = open_run()
  run_out_of_knots(tab)
  for _ in 0..9 {
    for button in ["See the map", "Hunt again"] {
      tab.press_in(button, key)
      expect tab.is_visible("Out of knots") and tab.count(css("dialog")) == 0
    }

    wait(100ms)
  }

  tab.key_down(key)
  wait(200ms)
  tab.key_repeat(key)
  tab.key_up(key)
  expect tab.is_visible("Out of knots")
  tab.press(key)
  expect text_of(tab, "#knots") == "8 (5 spare)"
}

test "a click on Out of knots works at once, and the next run's card waits its own second" {
  set_time_limit(2m)
  tab = open_run()
  run_out_of_knots(tab)
  tab.click("See the map")
  tab.press("enter")
  expect tab.count(css("dialog")) == 0
  wait(2s)
  tab.click("Hunt again")
  run_out_of_knots(tab)
  tab.press("space")
  tab.click("Hunt again")
  expect text_of(tab, "#knots") == "8 (5 spare)"
}

test "once a run that has eaten is over, neither R nor the map asks about it" {
  set_time_limit(2m)
  uses_map = each(false, true)
  tab = open_run_with_a_meal()
  press_after(tab, [500ms, 500ms, 500ms, 500ms, 500ms, 500ms, 3s])
  wait(6s)
  expect text_of(tab, ".result p") == "You ate 1 morsel on the open reef. Your best is 1."
  tab.press(if uses_map { "m" } else { "r" })
  if uses_map { tab.click(css(".open-reef")) }
  expect text_of(tab, "#knots") == "8 (5 spare)" and tab.count(css("dialog")) == 0
}

test "what was saved before the Tide Race is kept, and the hunt goes on from there" {
  saved = `{"pearls":[3,3,3,3,3,3,3,3,3,3,3,3],"most_meals":9}`
  tab = open_page(progress: saved)
  tab.store(:local, "settings", `{"shows_glimmer":true,"has_sound":false}`)
  tab.reload()
  expect tab.attribute("Sound", "aria-pressed") == "false"
  tab.press("m")
  expect text_of(tab, "#total") == "You have 36 of 54 pearls. Dive in anywhere."
  expect tab.has_text(css(".open-reef"), "Your best is 9 morsels.")
  tab.press("escape")
  tab.click("Keep hunting")
  expect text_of(tab, "h1") == "Turn of the Tide" and tab.stored(:local, "progress") == saved
}

// These are the pilot's presses, with 0.2 seconds more for each meal.
test "the old lobster is still beaten, and the eel slips on to the Tide Race" {
  set_time_limit(2m)
  tab = open_crevice("The Old Lobster")
  press_after(tab, [1550ms, 550ms, 4650ms, 550ms, 550ms, 2600ms, 750ms, 550ms, 550ms, 1100ms])
  wait(3500ms)
  expect text_of(tab, ".result h2") == "The old lobster is beaten!"
  tab.click("Slip on")
  wait(1500ms)
  expect text_of(tab, "h1") == "Turn of the Tide"
    and text_of(tab, "header p") == "The Tide Race · 13 of 18"
}

// These are the pilot's presses, with 0.2 seconds more for each meal.
test "the last crevice leads to a new run with five spares" {
  set_time_limit(2m)
  tab = open_crevice("Mother of Pearl")
  press_after(tab, [3100ms, 1150ms, 3600ms, 700ms, 2150ms, 1350ms, 750ms, 2150ms, 3500ms])
  wait(2500ms)
  expect result(tab) == ("3 of 3 pearls", "You tied 9 knots, and kept to par.")
  expect text_of(tab, ".result h2") == "Picked clean!"
  tab.click("On to the open reef")
  wait(1500ms)
  expect text_of(tab, "h1") == "Crevice 1" and text_of(tab, "#knots") == "8 (5 spare)"
}
