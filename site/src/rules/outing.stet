// What the eel is out to do, and where it goes next.
import ./reef { Level, LevelIndex, level_count, levels }
import ./round { Round }

// The pilot plays behind the title, and in a demonstration.
pub type Outing = title(LevelIndex) | demonstration(LevelIndex) | crevice(LevelIndex)

pub fn Outing.level(self) -> Level { levels[@seed()] }

// The scenery grows from this, so a crevice looks the same at every visit.
pub fn Outing.seed(self) -> Int {
  match self {
    :title(index) | :demonstration(index) | :crevice(index) => index
  }
}

pub fn Outing.is_piloted(self) -> Bool { self is :title(_) | :demonstration(_) }

pub fn Outing.new_round(self) -> Round { Round(@level().crevice, is_piloted: @is_piloted()) }

// Where the eel slips on to, once it has eaten everything here.
pub fn Outing.next(self) -> Outing {
  match self {
    :title(index) => :title((index + 1) % level_count)
    :demonstration(index) => :crevice(index)
    :crevice(index) => :crevice((index + 1) % level_count)
  }
}
