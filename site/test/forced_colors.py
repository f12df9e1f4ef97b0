#!/usr/bin/env -S python3 -B
"""What the page shows can be seen in a high-contrast theme, whether that's light or dark."""
from chromium import Chromium, distance

# Two colors are easy to tell apart if their red, green or blue differs by this much.
CONTRAST = 110


def open_page(tab, theme):
    tab.before_load("""localStorage.setItem("progress", '{"pearls":[3,2,1]}')""")
    features = {"forced-colors": "active", "prefers-color-scheme": theme, "prefers-reduced-motion": "reduce"}
    tab.ask("Emulation.setEmulatedMedia", features=[{"name": k, "value": v} for k, v in features.items()])
    tab.open(800, 900)


def open_crevice(tab, number):
    tab.press("m")
    tab.run(f"document.querySelectorAll('.crevice')[{number - 1}].click()")
    tab.wait(1)


def screen(tab):
    tab.until("document.getAnimations().length == 0")
    return tab.pixels()


def colors_in(rows, box):
    (left, top, right, bottom) = (round(box[side]) for side in ["left", "top", "right", "bottom"])
    return [color for row in rows[top:bottom] for color in row[left:right]]


def pearls(tab, selector):
    """Reads pearls as a person would. One that's won is filled in, and one that isn't is a ring."""
    rows = screen(tab)
    seen = ""
    for box in tab.boxes(selector):
        colors = colors_in(rows, box)
        middle = rows[round(box["y"] + box["height"] / 2)][round(box["x"] + box["width"] / 2)]
        stands_out = [distance(color, colors[0]) > CONTRAST for color in [middle, *colors]]
        seen += "*" if stands_out[0] else "o" if sum(stands_out) > len(colors) / 10 else " "
    return seen


def test_pearls(tab):
    open_crevice(tab, 5)
    tab.press("m")
    seen = [pearls(tab, f".waters-lagoon .crevice:nth-child({n}) i") for n in [1, 2, 3, 4]]
    assert seen == ["***", "**o", "*oo", "ooo"], seen
    tab.click("[aria-label=Close]")

    # The first five knots are wasted.
    open_crevice(tab, 1)
    for seconds in [0, 0.5, 0.5, 3.5, 0.5, 0.8, 4.4]:
        tab.wait(seconds)
        tab.press(" ")
    tab.wait(3.5)
    assert tab.text(".result p").startswith("You tied 7 knots.")
    assert pearls(tab, ".result i") == "*oo"


def test_sound(tab):
    icons = []
    for is_on in ["true", "false"]:
        [box] = tab.boxes(f"[aria-label=Sound][aria-pressed={is_on}] svg")
        colors = colors_in(screen(tab), box)
        icons.append([distance(color, colors[0]) > CONTRAST for color in colors])
        assert sum(icons[-1]) > 30, f"Sound can't be seen when pressed is {is_on}"
        tab.press("v")
    assert icons[0] != icons[1]


def unseen_parts(tab, within):
    """Every icon, mark and field has to change the screen clearly, compared with when it's hidden."""
    parts = f"{within} :is(i, svg, progress, input)"
    shown = screen(tab)
    tab.run(f"document.querySelectorAll('{parts}').forEach(it => it.style.opacity = 0)")
    hidden = screen(tab)
    tab.run(f"document.querySelectorAll('{parts}').forEach(it => it.style.opacity = '')")
    names = tab.run(f"""[...document.querySelectorAll('{parts}')]
      .map(it => `${{it.tagName}} in ${{it.parentElement.closest("[aria-label], [class]").className}}`)""")
    assert names
    return {name for name, box in zip(names, tab.boxes(parts))
            if max(map(distance, colors_in(shown, box), colors_in(hidden, box))) <= CONTRAST}


def test_every_screen(tab):
    unseen = unseen_parts(tab, "main")
    open_crevice(tab, 13)
    tab.press(" ")
    tab.wait(1)
    unseen |= unseen_parts(tab, "main")
    for key in ["m", "?"]:
        tab.press(key)
        unseen |= unseen_parts(tab, "dialog")
        tab.click("[aria-label=Close]")
    assert not unseen, f"these can't be seen: {sorted(unseen)}"

    # The tide's bar has run half way down.
    [bar] = tab.boxes("progress")
    row = screen(tab)[round(bar["y"] + bar["height"] / 2)]
    assert distance(*(row[round(bar["x"] + bar["width"] * share)] for share in [0.25, 0.75])) > CONTRAST


for theme in ["light", "dark"]:
    with Chromium() as tab:
        open_page(tab, theme)
        test_every_screen(tab)
        test_pearls(tab)
        test_sound(tab)
