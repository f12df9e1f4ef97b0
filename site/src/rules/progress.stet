// What a player has won, which is kept in the browser.
import json { Json }
import ./reef { LevelIndex, Pearls, level_count }

// The pearls are in the order of the crevices, and the list ends at the last that's been cleared.
// `most_meals` is the most morsels that have been eaten in one run on the open reef.
pub data Progress { pearls: List<Pearls> = [], most_meals: Int = 0 }
Progress is Json

pub fn Progress.pearls_at(self, index: LevelIndex) -> Pearls { @pearls.get(index) else 0 }

pub fn Progress.total(self) -> Int {
  claim result == range_list(0, level_count).sum(index => @pearls.get(index) else 0)

  var total = 0
  for index in 0..level_count { total += @pearls_at(index) }
  total
}

pub fn Progress.record(edit self, index: LevelIndex, pearls: Pearls) {
  claim @pearls_at(index) == max(pearls, old @pearls_at(index))

  // Clearing one crevice never changes what was won in another.
  claim every other: LevelIndex { other == index or @pearls_at(other) == old @pearls_at(other) }
  claim @most_meals == old @most_meals

  if @pearls.size <= index { @pearls.grow_by(index + 1 - @pearls.size, 0) }
  @pearls[index] = max(pearls, @pearls[index])
}

pub fn Progress.record_run(edit self, meals: Int) {
  // The best run never gets worse, and the open reef never touches the pearls.
  claim @most_meals >= old @most_meals and @pearls == old @pearls
  claim @most_meals == if meals > old @most_meals { meals } else { old @most_meals }

  @most_meals = max(@most_meals, meals)
}

// The first crevice that hasn't been cleared, if there is one.
pub fn Progress.first_uncleared(self) -> LevelIndex? {
  claim if result is some(first) { @pearls_at(first) == 0 }
  claim every index: LevelIndex { index >= (result else level_count) or @pearls_at(index) > 0 }

  for index in 0..level_count {
    if @pearls_at(index) == 0 { return index }
  }

  none
}
