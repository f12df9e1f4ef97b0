// The state of the page, and the things that change it.
import ./picture/scene { Scene }
import ./rules/reef { levels }
import ./rules/round { Cue, Round }

pub live level = levels[1]
pub var round = Round(@level.crevice)
pub var scene = Scene(@round.hunt, @level.waters, 1)

pub fn press() {
  if @scene.passage == :here { react(@round.press()) }
}

pub fn advance(seconds: F64) {
  cues: List<Cue> = if @scene.passage is :arriving(_) { [] } else { @round.advance(seconds) }
  @scene.advance(@round.hunt, seconds)
  react(cues)
}

fn react(cues: [Cue]) {
  for cue in cues { @scene.react(cue, @round.hunt) }
}
