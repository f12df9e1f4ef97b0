// The state of the page, and the things that change it.
import json { Json }
import storage
import ./picture/scene { Scene }
import ./rules/open_reef { Run }
import ./rules/outing { Outing }
import ./rules/progress { Progress }
import ./rules/cue { Cue }
import ./sound { Speaker }

// Time slows to a third for a moment as a morsel comes loose, so that the heave can be seen.
const slow_motion_seconds = 0.3

// The result waits this long after the last meal, so that a late press doesn't dismiss it.
const result_delay_seconds = 0.95

// The end of a run shows at once, so there it's Space and Enter that wait.
const score_reading_time = 1s

pub data Settings { shows_glimmer: Bool = true, has_sound: Bool = true }
Settings is Json

// The question asks whether to end a run, for the outing that the player has chosen instead.
pub type Sheet = map | help | question(instead: Outing)

pub live progress = storage.slot("progress", Progress {})
pub live settings = storage.slot("settings", Settings {})
pub var sheet: Sheet? = none

pub var outing = Outing.title(3)
pub live level = @outing.level()
pub var round = @outing.new_round()

// The page opens with the eel already in its place, and not on the dark between two crevices.
pub var scene = Scene { ..Scene(@level, @outing.seed()), passage: :here }
var slow_motion_left = 0.0

live has_finished = @round.hunt.is_over()
  and @scene.seconds_since_meal > result_delay_seconds
  and @scene.passage == :here

pub live shows_result = @round.is_spent() or (@has_finished and @outing is :crevice(_))

var has_shown_score = false
pub live is_score_new = @round.is_spent() and not @has_shown_score

task show_score {
  run while @round.is_spent()

  await sleep(score_reading_time)
  @has_shown_score = true
}

pub live morsels_at_stake = @outing.morsels_at_stake(@round)
pub live is_asking = @sheet is some(:question(_))

// Goes where the player asks, but asks them first if that would end a run.
pub fn choose(outing: Outing) {
  if @morsels_at_stake > 0 { @sheet = :question(outing) } else { begin(outing) }
}

pub fn end_run() {
  if @sheet is some(:question(instead)) { begin(instead) }
}

fn begin(outing: Outing) {
  @sheet = none
  @outing = outing
  @round = outing.new_round()
  @scene = Scene(@level, outing.seed())
  @slow_motion_left = 0.0
  @has_shown_score = false
}

pub fn open(sheet: Sheet) { @sheet = sheet }
pub fn close_sheet() { @sheet = none }

pub fn show_glimmer(is_shown: Bool) { @settings.change(it => it.shows_glimmer = is_shown) }

pub fn toggle_sound() { @settings.change(it => it.has_sound = not it.has_sound) }

pub fn start_playing() {
  if @progress.value.first_uncleared() is some(index) {
    begin(:crevice(index))
  } else {
    start_run()
  }
}

pub fn start_run() { choose(:open_reef(Run { seed: Seeds.next() })) }

// Every run's seed comes through this, so that a test can know its crevices.
pub port Seeds {
  next() -> u32
}

pub data RandomSeeds {}

pub RandomSeeds is Seeds {
  fn next(self) -> u32 { u32(Random.below(1_000_000_000)) }
}

pub fn start_over() {
  if @outing is :open_reef(_) { start_run() } else { begin(@outing) }
}

pub fn demonstrate() {
  if @outing is :crevice(index) { begin(:demonstration(index)) }
}

pub fn slip_on() {
  if @has_finished { @scene.passage = :leaving(0.0) }
}

// The game's main button.
pub fn press() {
  match @outing {
    :title(_) => start_playing()
    :demonstration(index) => begin(:crevice(index))
    :crevice(_) | :open_reef(_) => if @scene.passage == :here { react(@round.press()) }
  }
}

pub live can_flick = @sheet is none and @round.can_flick()

pub fn flick() {
  if @can_flick { react(@round.flick()) }
}

pub fn advance(real_seconds: F64) {
  if @sheet is not none { return }
  slowed = min(real_seconds, @slow_motion_left)
  @slow_motion_left -= slowed
  seconds = real_seconds - slowed * 2.0 / 3.0

  cues: List<Cue> = if @scene.passage is :arriving(_) { [] } else { @round.advance(seconds) }
  @scene.advance(@round.hunt, seconds)
  react(cues)

  if @outing is not :crevice(_) { slip_on() }
  if @scene.passage == :gone {
    begin(@outing.next(@round.hunt.body.tied_count, Seeds.next()))
  }
}

fn react(cues: [Cue]) {
  for cue in cues {
    @scene.react(cue, @round.hunt)
    if @settings.value.has_sound and @outing is not :title(_) {
      Speaker.play(cue, @round.hunt.body.knots.size)
    }

    if cue == :jaws(:pried) {
      @slow_motion_left = slow_motion_seconds
      record_progress()
    }
  }
}

fn record_progress() {
  if @outing is :crevice(index) and @round.hunt.is_over() {
    pearls = @level.pearls_for(@round.hunt.body.tied_count)
    @progress.change(it => it.record(index, pearls))
  } else if @outing is :open_reef(run) {
    meals = run.meals(@round.hunt.eaten)
    @progress.change(it => it.record_run(meals))
  }
}
