#!/usr/bin/env -S python3 -B
"""The whole picture comes back by itself after the browser has lost its graphics."""
from itertools import permutations

from chromium import Chromium, distance

# This keeps every canvas that the page draws on, and those that the browser has given back.
WATCH = """
window.canvases = new Set();
window.restored = new Set();
const getContext = HTMLCanvasElement.prototype.getContext;
HTMLCanvasElement.prototype.getContext = function (...options) {
  if (!canvases.has(this)) this.addEventListener("contextrestored", () => restored.add(this));
  canvases.add(this);
  return getContext.apply(this, options);
};
"""


def open_urchin_alley(tab):
    tab.before_load(WATCH)
    tab.open(800, 540)
    tab.press("m")
    tab.click(".waters-drop_off .crevice")
    tab.wait(1.5)
    tab.press(" ")
    tab.wait(0.5)
    assert (tab.text("h1"), tab.text("#knots")) == ("Urchin Alley", "1 par 5")


def picture(tab):
    """The screen after two more frames. They take no time, so nothing has moved."""
    tab.run("passFrames(2, 0)")
    return [color for row in tab.pixels() for color in row]


def expect_the_same(tab, before, when):
    # The browser may go on without its GPU, and then smooths the edges a little differently.
    changed = sum(distance(*pair) > 40 for pair in zip(before, picture(tab))) / len(before)
    assert changed < 0.002, f"{changed:.1%} of the picture is different {when}"
    assert tab.text("#knots") == "1 par 5"


def test_a_real_reset():
    with Chromium("--enable-gpu", "--use-angle=swiftshader", "--ignore-gpu-blocklist") as tab:
        open_urchin_alley(tab)
        before = picture(tab)
        tab.ask_browser("Browser.crashGpuProcess")

        # A canvas may learn of its loss only as it's drawn on.
        tab.until("(await passFrames(1, 0), restored.size == canvases.size)")
        expect_the_same(tab, before, "after the GPU's process has restarted")


def test_any_canvases_in_any_order():
    """A browser gives each canvas back on its own, blank, whatever was drawn while it was lost."""
    with Chromium() as tab:
        open_urchin_alley(tab)
        before = picture(tab)
        count = tab.run("canvases.size")
        for order in [*permutations(range(count), 1), *permutations(range(count))]:
            for index in order:
                tab.run(f"[...canvases][{index}].dispatchEvent(new Event('contextlost'))")
            for index in order:
                tab.run(f"""passFrames(1, 0).then(() => {{
                  const canvas = [...canvases][{index}];
                  canvas.getContext("2d").reset();
                  canvas.dispatchEvent(new Event("contextrestored"));
                }})""")
            expect_the_same(tab, before, f"after canvases {order} have come back")


test_a_real_reset()
test_any_canvases_in_any_order()
