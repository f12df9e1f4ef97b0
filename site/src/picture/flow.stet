// How the tide is moving the water. The rules turn it at once, and this follows them smoothly.
import ../rules/tide { Tide }
import ./vector { mix }

const full_speed = 380.0

// `strength` runs from -1 in the ebb to 1 in the flood, which runs toward the head. `travel` is how
// far it has carried the water. Both stay at 0 where there's no tide.
pub data Flow { strength: F64 = 0.0, travel: F64 = 0.0 }

pub fn Flow.follow(edit self, tide: Tide?, seconds: F64) {
  wanted = match tide {
    some(:flood) => 1.0
    some(:ebb) => -1.0
    none => 0.0
  }

  @strength = mix(wanted, @strength, (-seconds * 7.0).exp())
  @travel += @strength * full_speed * seconds
}
