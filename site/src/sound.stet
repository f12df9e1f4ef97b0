// Short sounds for what the eel does, made up as they're needed.
import browser
import ./rules/hunt { Event }
import ./rules/cue { Cue }

// A tone that glides from one pitch to another as it dies away. The times are in seconds.
data Note {
  from: F64,
  to: F64,
  length: F64,
  volume: F64,
  delay: F64 = 0.0,
  wave: OscillatorType = :sine,
}

// Each knot in the body is a step higher on this scale.
const scale = [262.0, 330.0, 392.0, 440.0, 523.0, 659.0]

var audio: AudioContext? = none

// A browser allows sound only after a click or a key press, so call this from those.
pub action wake() {
  overlap if running

  if @audio is none and window.supports("AudioContext") { @audio = AudioContext() }
  context = @audio else return

  // If the browser still refuses, the game is silent until the next press.
  if context.state != :running {
    await context.resume() catch _ {}
  }
}

// Every sound goes through this, so that a test can listen.
pub port Speaker {
  play(cue: Cue, knot_count: Int)
}

pub data BrowserSpeaker {}

pub BrowserSpeaker is Speaker {
  fn play(self, cue: Cue, knot_count: Int) {
    context = sound.audio else return
    if context.state != :running { return }
    for note in notes_for(cue, knot_count) { play_note(context, note) }
  }
}

fn notes_for(cue: Cue, knot_count: Int) -> List<Note> {
  match cue {
    :tied => {
      pitch = scale[(knot_count - 1).clamp(0, scale.size - 1)]
      [Note { from: pitch * 0.75, to: pitch * 1.25, length: 0.22, volume: 0.25 }]
    }
    :refused => [Note { from: 120.0, to: 90.0, length: 0.1, volume: 0.2, wave: :triangle }]
    // The swish of the tail, and a crack like a whip's.
    :flicked(_, _) => [
      Note { from: 300.0, to: 1500.0, length: 0.12, volume: 0.18, wave: :triangle },
      Note { from: 2000.0, to: 1200.0, length: 0.04, volume: 0.06, delay: 0.08, wave: :square },
    ]
    :braced(_, :jammed) => [
      Note { from: 95.0, to: 150.0, length: 0.3, volume: 0.05, wave: :sawtooth },
    ]
    :braced(_, _) => [Note { from: 240.0, to: 150.0, length: 0.06, volume: 0.14, wave: :triangle }]
    :slipped => [Note { from: 500.0, to: 1100.0, length: 0.09, volume: 0.05 }]
    :jaws(event) => notes_for_jaws(event)
    // Two hollow knocks, which wait for the sound of the bite that failed.
    :clam_shut => [
      Note { from: 330.0, to: 200.0, length: 0.08, volume: 0.3, delay: 0.1, wave: :triangle },
      Note { from: 200.0, to: 70.0, length: 0.2, volume: 0.4, delay: 0.2, wave: :triangle },
    ]
  }
}

fn notes_for_jaws(event: Event) -> List<Note> {
  snap = Note { from: 900.0, to: 110.0, length: 0.07, volume: 0.12, wave: :square }
  match event {
    :gripped => [snap]
    :let_go => []
    :fell_short | :pulled_off => [
      snap,
      Note { from: 260.0, to: 130.0, length: 0.4, volume: 0.2, delay: 0.08, wave: :triangle },
    ]
    :flinched => [Note { from: 1300.0, to: 700.0, length: 0.25, volume: 0.08, wave: :sawtooth }]
    :cracked => [
      Note { from: 2400.0, to: 500.0, length: 0.05, volume: 0.12, delay: 0.03, wave: :square },
      Note { from: 1800.0, to: 300.0, length: 0.08, volume: 0.12, delay: 0.09, wave: :sawtooth },
      chime(523.0, 0.16),
    ]
    :pried => [
      Note { from: 150.0, to: 45.0, length: 0.35, volume: 0.5 },
      chime(523.0, 0.1),
      chime(659.0, 0.18),
      chime(784.0, 0.26),
      chime(1047.0, 0.34),
    ]
  }
}

fn chime(pitch: F64, delay: F64) -> Note {
  Note { from: pitch, to: pitch, length: 0.6, volume: 0.13, delay, wave: :triangle }
}

fn play_note(context: AudioContext, note: Note) {
  start = context.current_time + note.delay
  end = start + note.length
  tone = OscillatorNode(context, type: note.wave)
  tone.frequency.set_value_at_time(note.from, start)
  tone.frequency.exponential_ramp_to_value_at_time(note.to, end)

  // A sound that began at full volume would click.
  volume = GainNode(context, gain: 0.0)
  volume.gain.set_value_at_time(0.0, start)
  volume.gain.linear_ramp_to_value_at_time(note.volume, start + 0.008)
  volume.gain.exponential_ramp_to_value_at_time(0.001, end)

  tone.connect(volume)
  volume.connect(context.destination)
  tone.start(start)
  tone.stop(end)
}
