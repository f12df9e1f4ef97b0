import test_tabs { css, open_tab, wait }

with test_tabs

test "a press starts a knot, which slips off a few seconds later" {
  tab = open_tab("/")
  tab.set_frame_rate(10)
  tab.press("space")
  expect tab.name_of(css("canvas")) == "The eel in its crevice, with 1 knot in its body"
  wait(5s)
  expect tab.name_of(css("canvas")) == "The eel in its crevice, with 0 knots in its body"
}
