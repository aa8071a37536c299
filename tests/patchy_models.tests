// Any mix of steps in a PatchyHistory, against plain models.
import thinned { History, PatchyHistory, Reading, Spacing, TooFewItems }

import ./helpers { SmallCapacity, push_next, restarted, whole_history }

type Step = push(u8) | miss(u8) | take_back(u8) | restart
type Steps = List<Step> where it.size <= 20
type ForwardStep = Step where it is not :take_back(_)
type ForwardSteps = List<ForwardStep> where it.size <= 20

test "the readings are those of a history that got every item, less the missed ones" (
  spacing: Spacing,
  capacity: SmallCapacity,
  steps: ForwardSteps,
  target: Int,
  wanted: u8,
) {
  var history = PatchyHistory<Int>.new(spacing, capacity), missed = Set<Int>()
  for step in steps {
    match step {
      :push(how_many) => push_next(edit history, Int(how_many))
      :miss(how_many) => {
        for position in history.count..history.count + how_many { missed.add(position) }
        history.miss(Int(how_many))
      }
      :take_back(_) => panic("it isn't a forward step")
      :restart => history = restarted(history)
    }

    whole = whole_history(spacing, capacity, history.count)
    kept = whole.readings()
    expect history.readings() == kept.filter(reading => not missed.has(reading.position))
    expect history.missed() == kept.map(reading => reading.position).filter(p => missed.has(p))

    nearest = whole.nearest(target, capacity).filter(reading => not missed.has(reading.position))
    expect history.nearest(target, Int(wanted)) == nearest.first_items(Int(wanted))
  }
}

test "with take-backs, the readings are the kept items that were never missed or overwritten" (
  spacing: Spacing,
  capacity: SmallCapacity,
  steps: Steps,
  target: Int,
) {
  var history = PatchyHistory<Int>.new(spacing, capacity)

  // The model has every position's item, or none if it's gone. No two items are the same.
  var stream = List<Int?>(), next_item = 0
  for step in steps {
    match step {
      :push(how_many) => for _ in 0..Int(how_many) {
        history.push(next_item)
        stream.push(next_item)
        next_item += 1
      }
      :miss(how_many) => {
        history.miss(Int(how_many))
        stream.grow_by(Int(how_many), none)
      }
      :take_back(how_many) if how_many > stream.size => {
        expect history.take_back(Int(how_many)) fails TooFewItems { .. }
      }
      :take_back(how_many) => {
        history.take_back(Int(how_many))
        survivors = Set.of(positions(whole_history(spacing, capacity, stream.size)))
        stream.truncate(stream.size - how_many)
        for position in 0..stream.size {
          if not survivors.has(position) { stream[position] = none }
        }
      }
      :restart => history = restarted(history)
    }

    whole = whole_history(spacing, capacity, stream.size)
    expect history.count == stream.size
    expect history.readings() == found_in(stream, whole.readings())
    expect history.nearest(target, capacity) == found_in(stream, whole.nearest(target, capacity))
    expect history.missed() == positions(whole).filter(position => stream[position] is none)
  }
}

fn positions(history: History<Int>) -> List<Int> {
  history.readings().map(reading => reading.position)
}

// The stream's items at the positions of these readings, less those that are gone.
fn found_in(stream: [Int?], kept: [Reading<Int>]) -> List<Reading<Int>> {
  kept.filter_map(reading => {
    some(Reading<Int> { position: reading.position, item: try stream[reading.position] })
  })
}
