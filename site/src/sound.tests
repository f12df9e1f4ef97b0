import test_tabs { css, wait }
import ./listener { SilentSpeaker, heard }
import ./player { open_crevice, open_page, open_run, press_after, run_out_of_knots, text_of }

with test_tabs, Speaker = SilentSpeaker {}

test "nothing is heard while the sound is off, and it comes back when it's turned on" {
  set_time_limit(2m)
  tab = open_crevice("Two Ledges")
  tab.press("v")
  press_after(tab, [1800ms, 1300ms])
  wait(1400ms)
  expect text_of(tab, ".report") == "Crunch! The crab came loose." and heard() == []
  tab.press("v")
  tab.press("space")
  expect heard() == [:tied]
}

test "the eel behind the title is silent" {
  set_time_limit(2m)
  tab = open_page()
  tab.set_frame_rate(4)
  wait(5s)
  expect tab.name_of(css("canvas")) == "The eel in its crevice, with 1 knot in its body"
  expect heard() == []
}

test "the eel isn't heard biting behind Out of knots" {
  set_time_limit(2m)
  tab = open_run()
  run_out_of_knots(tab)
  before = heard()
  wait(10s)
  expect tab.is_visible("Out of knots") and before.has(:jaws(:gripped))
  expect heard()[before.size..] == []
}

test "a clam is heard to crack and to shut, each with a sound of its own" {
  set_time_limit(2m)
  tab = open_crevice("The Clam Bed")
  press_after(tab, [1s])
  wait(4500ms)
  cues: List<Cue> = [:jaws(:cracked), :clam_shut]
  expect heard().filter(cue => cues.has(cue)) == cues
  sounds = (cues + [:jaws(:gripped), :jaws(:pried)]).map(cue => notes_for(cue, 1))
  expect sounds.all(notes => not notes.is_empty() and sounds.count(other => other == notes) == 1)
}

test "a flick has a sound of its own, which is silent while the sound is off" {
  tab = open_crevice("Two Ledges")
  for key in ["v", "space", "f", "v", "space", "f"] { tab.press(key) }
  expect heard() == [:tied, :flicked(200, 300)]
  others: List<Cue> = [:tied, :refused, :slipped, :braced(0, :on_ledge), :braced(0, :jammed)]
  notes = notes_for(:flicked(200, 300), 1)
  expect not notes.is_empty() and others.all(cue => notes_for(cue, 1) != notes)
}
