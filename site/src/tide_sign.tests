import test_tabs { BrowserTab, css, wait }
import ./player { open_crevice, press_after, text_of }

with test_tabs

// The sign's word, and the hundredths of a second that its bar has left.
fn sign(tab: BrowserTab) -> (Text, Text) {
  (text_of(tab, "#tide"), tab.value(css("#tide progress")))
}

test "the sign follows the tide, which waits behind the map and starts over with a whole flood" {
  set_time_limit(2m)
  tab = open_crevice("Turn of the Tide")
  press_after(tab, [0s])
  seen = [1s, 950ms, 50ms, 1s, 2s, 1500ms].map(time => {
    wait(time)
    sign(tab)
  })

  expect seen == [
    ("flood", "100"), ("flood", "5"), ("ebb", "200"), ("ebb", "100"), ("flood", "100"),
    ("ebb", "150"),
  ]

  tab.press("m")
  wait(2500ms)
  tab.press("escape")
  expect sign(tab) == ("ebb", "150")
  tab.press("r")
  wait(1s)
  expect sign(tab) == ("flood", "200")
}

// After the meal, the page's clock is 0.2 seconds ahead of the hunt's.
test "the gauge allows for the turns of the tide, which a meal doesn't put off" {
  set_time_limit(2m)
  tab = open_crevice("Turn of the Tide")
  press_after(tab, [1300ms, 1200ms])
  expect text_of(tab, "#pull.good") == "2 of 2"
  wait(1750ms)
  expect text_of(tab, ".report") == "Crunch! The crab came loose."
  press_after(tab, [1450ms])
  wait(450ms)
  expect text_of(tab, "#tide") == "flood" and text_of(tab, "#pull.good") == "1 of 1"
  wait(100ms)
  expect text_of(tab, "#tide") == "ebb"
  wait(2400ms)
  expect text_of(tab, ".report") == "Snap! The shrimp came loose."
}

test "there's no sign where there's no tide" {
  expect open_crevice(each("Two Ledges", "The Clam Bed")).count(css("#tide")) == 0
}
