// The eel's way into a crevice and out again, through the rock at either end.
import ./vector { ease }

const arriving_seconds = 1.0
const leaving_seconds = 1.3

// The eel swims this far, and the view follows it for a little of the way.
const swim_length = 1700.0
const pan_length = 420.0

// Each share runs from 0 to 1.
pub type Passage = arriving(share: F64) | here | leaving(share: F64) | gone

pub fn Passage.after(self, seconds: F64) -> Passage {
  match self {
    :arriving(share) => {
      next = share + seconds / arriving_seconds
      if next < 0.999 { :arriving(next) } else { :here }
    }
    :leaving(share) => {
      next = share + seconds / leaving_seconds
      if next < 0.999 { :leaving(next) } else { :gone }
    }
    :here | :gone => self
  }
}

// How far the eel is from its place in the crevice, from -1 before it comes to 1 once it has gone.
fn Passage.distance(self) -> F64 {
  match self {
    :arriving(share) => -(1.0 - share).powi(2)
    :here => 0.0
    :leaving(share) => ease(share, 0.15, 1.85) * 2.0
    :gone => 1.0
  }
}

pub fn Passage.slide(self) -> F64 { @distance() * swim_length }
pub fn Passage.pan(self) -> F64 { -@distance() * @distance().abs() * pan_length }
pub fn Passage.darkness(self) -> F64 { ease(@distance().abs(), 0.5, 1.0) }
