// What several of the test files share.
import json { Json }
import thinned { Capacity, Count, History, PatchyHistory, Reading, Spacing }

pub type SmallCapacity = Int where 1 <= it <= 300

// Each item is its own position, so an item under the wrong position shows.
pub fn push_next(edit history: PatchyHistory<Int>, how_many: Count) {
  for _ in 0..how_many { history.push(history.count) }
}

pub fn pushed(spacing: Spacing, capacity: Capacity, how_many: Count) -> PatchyHistory<Int> {
  var history = PatchyHistory<Int>.new(spacing, capacity)
  push_next(edit history, how_many)
  history
}

// The History that got the same items, and missed none.
pub fn whole_history(spacing: Spacing, capacity: Capacity, count: Count) -> History<Int> {
  var whole = History<Int>.new(spacing, capacity)
  for position in 0..count { whole.push(position) }
  whole
}

pub fn at(positions: [Int]) -> List<Reading<Int>> {
  positions.map(position => Reading { position, item: position })
}

data Saved { count: Count, slots: List<Int?> }

Saved is Json

pub fn restarted(history: PatchyHistory<Int>) -> PatchyHistory<Int> {
  saved = json.decode<Saved>(json.encode(Saved { count: history.count, slots: history.slots }))
  PatchyHistory<Int>.restore(history.layout, saved.count, saved.slots)
}
