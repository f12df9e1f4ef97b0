// Bubbles, chips of rock and rings of light, which show what has just happened.
import browser
import math { tau }
import random { Rng }
import ./growth { between }
import ./shapes { Color, Pen, disc, ring, white }
import ./vector { Vector, heading, xy }

type Kind = bubble | chip | ripple

data Speck {
  kind: Kind,
  at: Vector,
  velocity: Vector,
  size: F64,
  color: Color,
  lifetime: F64,
  age: F64 = 0.0,
}

// `shake` is how far the whole picture is being jolted.
pub type Effects { specks: List<Speck> = [], rng: Rng, pub readonly shake: F64 = 0.0 }

pub fn Effects.new() -> Effects { Effects { rng: random.new(1) } }

pub fn Effects.add_bubbles(edit self, at: Vector, count: Int) {
  @burst(:bubble, at, count, 130.0, white.faded(0.7))
}

pub fn Effects.add_chips(edit self, at: Vector, count: Int, color: Color) {
  @burst(:chip, at, count, 380.0, color)
}

pub fn Effects.add_ripple(edit self, at: Vector, size: F64, color: Color) {
  @specks.push(Speck { kind: :ripple, at, velocity: Vector {}, size, color, lifetime: 0.5 })
}

pub fn Effects.jolt(edit self, distance: F64) { @shake = max(@shake, distance) }

fn Effects.burst(edit self, kind: Kind, at: Vector, count: Int, speed: F64, color: Color) {
  for _ in 0..count {
    velocity = heading(between(edit @rng, 0.0, tau)) * between(edit @rng, 0.3 * speed, speed)
    (size, lifetime) = (between(edit @rng, 2.0, 6.5), between(edit @rng, 0.6, 1.5))
    @specks.push(Speck { kind, at: at + velocity * 0.08, velocity, size, color, lifetime })
  }
}

pub fn Effects.advance(edit self, seconds: F64) {
  @shake *= (-seconds * 9.0).exp()
  for edit speck in @specks {
    drift = match speck.kind {
      :bubble => xy(-25.0, -90.0)
      :chip => xy(-25.0, 60.0)
      :ripple => Vector {}
    }

    speck.velocity = drift.toward(speck.velocity, (-seconds * 3.5).exp())
    speck.at += speck.velocity * seconds
    speck.age += seconds
  }

  @specks.retain(speck => speck.age < speck.lifetime)
}

pub fn Effects.draw(self, pen: Pen) {
  for speck in @specks {
    left = 1.0 - speck.age / speck.lifetime
    match speck.kind {
      :bubble => ring(pen, speck.at, speck.size, 1.5, speck.color.faded(left))
      :chip => disc(pen, speck.at, speck.size * left.sqrt(), speck.color)
      :ripple => ring(
        pen,
        speck.at,
        speck.size * (1.0 - 0.8 * left * left),
        8.0 * left,
        speck.color.faded(left),
      )
    }
  }
}
