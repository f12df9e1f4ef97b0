// Clouds of octopus ink, which hide the glimmer as it crosses a rock.
import ./layout { Layout, units }
import ./shapes { Pen, glow, hsl }
import ./vector { ease, heading }

const ink = hsl(275.0, 60.0, 5.0)

// How much of the glimmer shows at a place, from 0 to 1.
pub fn clearness(clouds: [Int], place: Int) -> F64 {
  nearest = clouds.map(cloud => (cloud - place).abs()).min() else return 1.0
  ease(units(nearest), 70.0, 115.0)
}

pub fn draw_ink(pen: Pen, clouds: [Int], layout: Layout, time: F64) {
  for cloud in clouds {
    for i in 0..9 {
      swirl =
        heading(F64(i) * 0.7 + time * 0.35) * (52.0 + 16.0 * (time * 0.9 + F64(i) * 2.3).sin())
      glow(pen, layout.place(cloud) + swirl, 88.0, ink.faded(0.62))
    }
  }
}
