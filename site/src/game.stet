// The state of the page, and the things that change it.
import ./picture/scene { Scene }
import ./rules/crevice { ticks_per_second }
import ./rules/hunt { Hunt }
import ./rules/reef { levels }

pub var hunt = Hunt(levels[11].crevice)
pub var scene = Scene(@hunt, :lagoon, 11)

// The part of a tick that has passed since the last whole one.
pub var tick_share = 0.0

pub fn press() { _ = @hunt.tie() }

pub fn advance(seconds: F64) {
  @tick_share += seconds * F64(ticks_per_second)
  while @tick_share >= 1.0 {
    @tick_share -= 1.0
    _ = @hunt.tick()
  }

  @scene.advance(@hunt, seconds)
}
