// A speaker for the page tests, which keeps its cues in place of playing them.
import ./rules/cue { Cue }
import ./sound { Speaker }

pub data SilentSpeaker {}

pub SilentSpeaker is Speaker {
  fn play(self, _cue: Cue, _knot_count: Int) {}
}

pub fn heard() -> List<Cue> { Speaker.play.calls.map(call => call.args.cue) }
