import test_tabs { css, wait }
import ./player { open_two_ledges }

with test_tabs

test "a press starts a knot, which slips off a few seconds later" {
  tab = open_two_ledges()
  tab.press("space")
  expect tab.name_of(css("canvas")) == "The eel in its crevice, with 1 knot in its body"
  wait(5s)
  expect tab.name_of(css("canvas")) == "The eel in its crevice, with 0 knots in its body"
}
