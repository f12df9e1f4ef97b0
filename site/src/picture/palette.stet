// The colors of each part of the reef.
import ../rules/reef { Waters }
import ./shapes { Color, hsl }

pub data Palette {
  shallows: Color,
  depths: Color,
  rock: Color,
  weed: Color,
  growth: [Color; 4],
  sunlight: F64,
}

pub fn palette_of(waters: Waters) -> Palette {
  match waters {
    :lagoon => Palette {
      shallows: hsl(178.0, 68.0, 47.0),
      depths: hsl(203.0, 78.0, 21.0),
      rock: hsl(208.0, 27.0, 37.0),
      weed: hsl(152.0, 52.0, 36.0),
      growth: [
        hsl(14.0, 88.0, 64.0), hsl(284.0, 52.0, 66.0), hsl(88.0, 55.0, 58.0),
        hsl(172.0, 62.0, 62.0),
      ],
      sunlight: 0.16,
    }
    :drop_off => Palette {
      shallows: hsl(203.0, 80.0, 45.0),
      depths: hsl(228.0, 70.0, 16.0),
      rock: hsl(232.0, 25.0, 38.0),
      weed: hsl(176.0, 55.0, 31.0),
      growth: [
        hsl(20.0, 86.0, 60.0), hsl(258.0, 66.0, 72.0), hsl(152.0, 52.0, 56.0),
        hsl(194.0, 78.0, 66.0),
      ],
      sunlight: 0.11,
    }
    :night => Palette {
      shallows: hsl(246.0, 48.0, 31.0),
      depths: hsl(250.0, 62.0, 9.0),
      rock: hsl(258.0, 23.0, 32.0),
      weed: hsl(200.0, 58.0, 29.0),
      growth: [
        hsl(168.0, 90.0, 55.0), hsl(276.0, 88.0, 70.0), hsl(102.0, 78.0, 62.0),
        hsl(204.0, 96.0, 64.0),
      ],
      sunlight: 0.06,
    }
    :tide_race => Palette {
      shallows: hsl(198.0, 26.0, 47.0),
      depths: hsl(204.0, 44.0, 13.0),
      rock: hsl(18.0, 17.0, 34.0),
      weed: hsl(62.0, 48.0, 33.0),
      growth: [
        hsl(24.0, 72.0, 56.0), hsl(218.0, 46.0, 64.0), hsl(70.0, 48.0, 52.0),
        hsl(186.0, 34.0, 72.0),
      ],
      sunlight: 0.09,
    }
  }
}
