// The crevices of the reef, in the order that the eel comes to them.
import ./crevice { Crevice, morsel }
import ./rocks { coral, gap, ledge, urchin }

pub table Waters | title: Str {
  lagoon         | "The Lagoon"
  drop_off       | "The Drop-off"
  night          | "The Night Reef"
  tide_race      | "The Tide Race"
}

// `par` is the number of knots that it takes to clear the crevice with none to spare.
// `ink` has the places where a cloud hides the glimmer, which makes no difference to the knots.
pub data Level {
  name: Text,
  hint: Text,
  waters: Waters,
  par: Int,
  crevice: Crevice,
  ink: List<Int> = [],
}

pub const level_count = 18
pub type LevelIndex = Int where 0 <= it < level_count

pub const levels: List<Level> = lagoon() + drop_off() + night_reef() + tide_race()
pub const the_old_lobster: LevelIndex = 11

fn lagoon() -> List<Level> {
  [
    Level {
      name: "First Bite",
      hint: "A glimmer slides down the eel. Press while it’s green, and the knot will meet the ledge at the bite.",
      waters: :lagoon,
      par: 2,
      crevice: Crevice {
        pace: 9,
        lull: 360,
        grip: 50,
        rocks: [ledge(2000, 600)],
        morsels: [morsel(:shrimp, 1, 3), morsel(:fish, 1, 3)],
      },
    },
    Level {
      name: "Two Ledges",
      hint: "A crab takes two knots at once. Press once for each ledge.",
      waters: :lagoon,
      par: 5,
      crevice: Crevice {
        pace: 10,
        lull: 360,
        grip: 45,
        rocks: [ledge(1400, 520), ledge(2700, 520)],
        morsels: [morsel(:crab, 2, 3), morsel(:shrimp, 1, 3), morsel(:crab, 2, 3)],
      },
    },
    Level {
      name: "The Squeeze",
      hint: "A knot jams in a narrow gap, and the ones that pile up behind it pull too.",
      waters: :lagoon,
      par: 6,
      crevice: Crevice {
        pace: 10,
        lull: 440,
        grip: 45,
        rocks: [gap(2200)],
        morsels: [morsel(:fish, 1, 4), morsel(:crab, 2, 4), morsel(:octopus, 3, 4)],
      },
    },
    Level {
      name: "Long Reach",
      hint: "These lie too deep for many knots. One knot on pink coral pulls as hard as two.",
      waters: :lagoon,
      par: 6,
      crevice: Crevice {
        pace: 10,
        lull: 380,
        grip: 40,
        rocks: [ledge(1100, 460), ledge(2000, 460), coral(2900, 440)],
        morsels: [morsel(:crab, 2, 2), morsel(:octopus, 3, 2), morsel(:lobster, 4, 3)],
      },
    },
  ]
}

fn drop_off() -> List<Level> {
  [
    Level {
      name: "Urchin Alley",
      hint: "If a knot is on an urchin, the jaws flinch open. Let the glimmer go past them.",
      waters: :drop_off,
      par: 5,
      crevice: Crevice {
        pace: 11,
        lull: 350,
        grip: 35,
        rocks: [ledge(1100, 420), urchin(1700, 300), ledge(2400, 420), urchin(3000, 300)],
        morsels: [morsel(:fish, 1, 3), morsel(:crab, 2, 3), morsel(:crab, 2, 2)],
      },
    },
    Level {
      name: "The Far Side",
      hint: "Only three knots fit between the gap and the urchin. One for the far ledge needs a head start.",
      waters: :drop_off,
      par: 9,
      crevice: Crevice {
        pace: 11,
        lull: 500,
        grip: 35,
        rocks: [urchin(600, 300), gap(1800), ledge(3000, 440)],
        morsels: [morsel(:crab, 2, 4), morsel(:octopus, 3, 4), morsel(:lobster, 4, 4)],
      },
    },
    Level {
      name: "The Staircase",
      hint: "Four ledges, evenly spaced. Find the beat.",
      waters: :drop_off,
      par: 11,
      crevice: Crevice {
        pace: 12,
        lull: 340,
        grip: 30,
        rocks: [ledge(950, 380), ledge(1650, 380), ledge(2350, 380), ledge(3050, 380)],
        morsels: [morsel(:octopus, 3, 4), morsel(:lobster, 4, 5), morsel(:lobster, 4, 4)],
      },
    },
    Level {
      name: "Thorny Queue",
      hint: "A third knot in this pile would sit on the urchin. Find it somewhere else to brace.",
      waters: :drop_off,
      par: 8,
      crevice: Crevice {
        pace: 12,
        lull: 440,
        grip: 30,
        rocks: [ledge(1100, 360), urchin(2000, 300), gap(2800)],
        morsels: [morsel(:crab, 2, 3), morsel(:octopus, 3, 4), morsel(:octopus, 3, 3)],
      },
    },
  ]
}

fn night_reef() -> List<Level> {
  [
    Level {
      name: "Octopus Ink",
      hint: "The glimmer keeps its pace inside the ink, so press where it ought to be.",
      ink: [2100],
      waters: :night,
      par: 6,
      crevice: Crevice {
        pace: 13,
        lull: 330,
        grip: 30,
        rocks: [ledge(1200, 420), coral(2100, 400), ledge(3000, 420)],
        morsels: [morsel(:crab, 2, 3), morsel(:octopus, 3, 3), morsel(:lobster, 4, 3)],
      },
    },
    Level {
      name: "Twin Gaps",
      hint: "Only four knots fit behind the near gap. For the lobster, send one on to the far gap.",
      waters: :night,
      par: 7,
      crevice: Crevice {
        pace: 13,
        lull: 580,
        grip: 30,
        rocks: [gap(1700), gap(3100)],
        morsels: [morsel(:crab, 2, 4), morsel(:lobster, 5, 5)],
      },
    },
    Level {
      name: "The Millrace",
      hint: "Fast water and a deep reach. There’s no knot to spare, so make for the coral.",
      ink: [1000],
      waters: :night,
      par: 7,
      crevice: Crevice {
        pace: 15,
        lull: 300,
        grip: 25,
        rocks: [coral(1000, 360), ledge(1750, 360), urchin(2350, 260), coral(3000, 360)],
        morsels: [morsel(:octopus, 3, 2), morsel(:lobster, 4, 2), morsel(:lobster, 5, 3)],
      },
    },
    Level {
      name: "The Old Lobster",
      hint: "Nobody has ever shifted him. It takes the coral, and a pile at the gap.",
      waters: :night,
      par: 10,
      crevice: Crevice {
        pace: 14,
        lull: 440,
        grip: 25,
        rocks: [ledge(750, 340), gap(1900), urchin(2500, 240), coral(3100, 360)],
        morsels: [morsel(:crab, 3, 3), morsel(:octopus, 4, 3), morsel(:lobster, 6, 5)],
      },
    },
  ]
}

fn tide_race() -> List<Level> {
  [
    Level {
      name: "Turn of the Tide",
      hint: "Knots race in the flood and crawl in the ebb. So does the glimmer, so watch for the turn.",
      waters: :tide_race,
      par: 5,
      crevice: Crevice { ..lagoon()[1].crevice, has_tide: true },
    },
    Level {
      name: "The Clam Bed",
      hint: "A clam takes two good bites in a row. A knot on the near ledge can brace for both.",
      waters: :tide_race,
      par: 4,
      crevice: Crevice {
        pace: 10,
        lull: 220,
        grip: 40,
        rocks: [ledge(900, 400), ledge(2000, 400), ledge(3100, 400)],
        morsels: [morsel(:clam, 1, 3), morsel(:clam, 2, 3)],
      },
    },
    Level {
      name: "The Waiting Room",
      hint: "Crack each clam from the ledges, and the same knots will wait in the gap for the next bite.",
      waters: :tide_race,
      par: 5,
      crevice: Crevice {
        pace: 13,
        has_tide: true,
        lull: 200,
        grip: 40,
        rocks: [ledge(700, 440), ledge(1750, 440), gap(2850)],
        morsels: [morsel(:clam, 1, 4), morsel(:clam, 2, 4), morsel(:clam, 2, 4)],
      },
    },
    Level {
      name: "Second Thoughts",
      hint: "A knot that cracks a clam from the near ledge rolls on to the urchin. Wait for the coral.",
      waters: :tide_race,
      par: 5,
      crevice: Crevice {
        pace: 8,
        lull: 210,
        grip: 35,
        rocks: [coral(750, 360), ledge(1450, 360), ledge(2500, 400), urchin(3250, 400)],
        morsels: [morsel(:clam, 1, 3), morsel(:octopus, 3, 3), morsel(:clam, 2, 3)],
      },
    },
    Level {
      name: "Ebb and Flow",
      hint: "One knot can free each clam. The more flood between its two bites, the further back it must start.",
      waters: :tide_race,
      par: 4,
      crevice: Crevice {
        pace: 11,
        has_tide: true,
        lull: 200,
        grip: 35,
        rocks: [ledge(750, 400), ledge(1400, 400), ledge(2250, 400), ledge(3250, 400)],
        morsels: [morsel(:clam, 1, 3), morsel(:clam, 1, 3), morsel(:crab, 2, 3)],
      },
    },
    Level {
      name: "Mother of Pearl",
      hint: "Waste nothing. A knot that leaves the coral can pass the gap, and pull again at the next bite.",
      waters: :tide_race,
      par: 9,
      crevice: Crevice {
        pace: 11,
        has_tide: true,
        lull: 340,
        grip: 30,
        rocks: [coral(800, 400), urchin(1450, 240), gap(2350), ledge(3000, 400)],
        morsels: [morsel(:clam, 2, 4), morsel(:lobster, 4, 4), morsel(:clam, 4, 4)],
      },
    },
  ]
}

// Clearing a crevice earns one pearl, and there are two more for being thrifty with knots.
pub type Pearls = Int where 0 <= it <= 3

pub fn Level.pearls_for(self, knots: Int) -> Pearls {
  claim (result == 3) == (knots <= @par)
  claim (result == 2) == (@par < knots <= 2 * @par)

  // A cleared crevice never looks uncleared, however many knots it took.
  claim result >= 1

  if knots <= @par { 3 } else if knots <= 2 * @par { 2 } else { 1 }
}
