#!/usr/bin/env -S python3 -B
"""The sign's arrows point the way that the flood runs, which is upward in a tall window."""
from chromium import Chromium

# The icon is drawn pointing right, so this is the way that it points on the screen.
WAY = """(() => {
  const {a, b} = document.querySelector("#tide svg").getScreenCTM();
  return [a, b].map(it => Math.round(it / Math.hypot(a, b)) + 0);
})()"""

# The eel turns between the same two windows, as src/stage.tests sees.
for height, way in [(570, [1, 0]), (580, [0, -1])]:
    with Chromium() as tab:
        tab.open(500, height)
        tab.press("m")
        tab.click(".waters-tide_race .crevice")
        tab.wait(1.5)
        assert (tab.text("h1"), tab.text("#tide")) == ("Turn of the Tide", "flood")
        assert tab.run(WAY) == way, f"at 500 by {height}, the arrows point {tab.run(WAY)}"
