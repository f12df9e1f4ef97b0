import test_tabs { BrowserTab, becomes_true, css, wait }
import ./fit_checks { expect_a_tidy_small_screen, expect_nothing_covered }
import ./listener { SilentSpeaker, heard }
import ./player { open_run, press_after, text_of }
import ./rules/hunt { Hunt }
import ./rules/pilot { let_the_pilot_play }
import ./rules/playing { play_hunt }

// This run's eleventh crevice has a tide, and a clam that takes two knots.
const seed = 1

data FixedSeeds {}

FixedSeeds is Seeds {
  fn next(self) -> u32 { seed }
}

with test_tabs, Seeds = FixedSeeds {}, Speaker = SilentSpeaker {}

// The waits before each of the pilot's presses, to the nearest frame. A meal adds 0.2 seconds.
fn pilots_waits(hunt: Hunt) -> List<Duration> {
  played = let_the_pilot_play(hunt)
  frames =
    [0] + played.presses.map(now => (now + 5) / 10 + 2 * played.meals.count(meal => meal <= now))
  List.filled_by(played.presses.size, i => 100ms * (frames[i + 1] - frames[i]))
}

fn clear_crevice(tab: BrowserTab, depth: Size) {
  press_after(tab, pilots_waits(Hunt(Run { seed, depth }.level().crevice)))
  expect becomes_true(10s, () => text_of(tab, "h1") == "Crevice {depth + 2}")
  wait(1s)
}

test "a run whose last knot cracks a clam ends in silence, and the clam isn't in its count" {
  set_time_limit(10m)
  tab = open_run()
  tab.resize(320, 480)
  wait(1s)
  for depth in 0..10 { clear_crevice(tab, depth) }
  expect text_of(tab, "#knots") == "12 (5 spare)"

  // Ten knots are wasted, and have slipped off by the end of the second bite, at 9 seconds.
  crevice = Run { seed, depth: 10 }.level().crevice
  press_after(tab, List.filled(10, 500ms))
  wait(4s)
  press_after(tab, pilots_waits(play_hunt(crevice, [], 900).hunt)[..2])
  expect ["#pull", "#then", "#knots"].map(id => text_of(tab, id))
    == ["3 of 3 crack", "then 0 of 3", "0 (0 spare)"]

  // It takes ten crevices to reach these words, so their fit is checked here and not in fit.tests.
  expect tab.is_visible(css("#tide"))
  expect_a_tidy_small_screen(tab, crevice)
  tab.resize(480, 320)
  expect_nothing_covered(tab, crevice)

  expect becomes_true(10s, () => tab.is_visible("Out of knots"))
  before = heard()
  expect before.last_where(cue => cue is :jaws(_) | :clam_shut) == :jaws(:cracked)
  wait(5s)
  expect heard() == before
  expect text_of(tab, ".result p") == "You ate 20 morsels on the open reef. Your best is 20."
}
