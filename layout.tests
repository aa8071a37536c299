import ./tests/helpers { SmallCapacity }

test "each slot's position is the last one that was written to it" {
  layout = Layout { spacing: each(Spacing.all), capacity: each(1, 2, 3, 4, 7, 8, 9, 16, 33) }
  var written = Map<Int, Int>()
  for position in 0..1500 {
    if layout.slot_for(position) is some(slot) { written[slot] = position }
    for slot in -1..=layout.capacity {
      expect layout.position_in(slot, position + 1) == written.get(slot)
    }
  }
}

// No test can get this far by adding one item at a time, so this one looks at a single step.
fn expect_one_step(layout: Layout, position: Position) {
  written = layout.slot_for(position)
  for slot in 0..layout.capacity {
    before = layout.position_in(slot, position)
    after = layout.position_in(slot, position + 1)
    expect after == if written == some(slot) { some(position) } else { before }
  }
}

test "an item changes only its own slot" (spacing: Spacing, capacity: SmallCapacity, at: Position) {
  expect_one_step(Layout { spacing, capacity }, at)
}

test "an item changes only its own slot at round positions, and at the last one" {
  layout = Layout { spacing: each(Spacing.all), capacity: each(1, 2, 5, 64, 100) }
  for shift in 0..=60 {
    for factor in [1, 3, 7] { expect_one_step(layout, factor << shift) }
  }

  expect_one_step(layout, Int.max_value() - 1)
}

test "the largest capacity and count don't overflow" {
  layout = Layout { spacing: each(Spacing.all), capacity: 1 << 48 }
  slot = each(1, 12_345, (1 << 48) - 1)
  position = layout.position_in(slot, Int.max_value()) else panic("the buffer is full")
  expect layout.slot_for(position) == slot
}

// Counts from a full buffer up to the largest Int. Gaps are widest just after a round count.
fn telling_counts(capacity: Capacity) -> List<Int> {
  var counts: List<Int> = [Int.max_value()]
  for count in capacity..4 * capacity by 1 + capacity / 16 { counts.push(count) }
  for shift in 0..(63 - (2 * capacity).bit_width()) {
    round = capacity << shift
    counts.extend([round, round + 1, round + round / 3, (1 << round.bit_width()) + 1])
  }

  counts
}

// The distance from each kept position to the next, and from the last to the end of the stream.
fn gaps(places: [Place], count: Count) -> List<Int> {
  List.filled_by(places.size, i => (places.get(i + 1)?.position else count) - places[i].position)
}

test "under even spacing, no gap reaches twice the count over the capacity" {
  layout = Layout { spacing: :even, capacity: each(1, 2, 3, 10, 64, 255, 300) }
  for count in telling_counts(layout.capacity) {
    places = layout.places(count)
    expect places[0].position == 0
    expect gaps(places, count)[..places.size - 1].is_sorted()
    expect gaps(places, count).all(gap => i128(gap) * layout.capacity < 2 * i128(count))
  }
}

// README.md's bound on the gap at some distance from the dense end of the stream.
fn gap_limit(capacity: Capacity, count: Count, distance: Int) -> F64 {
  doublings = (F64(count) / F64(capacity)).log2()
  4.0 * (doublings + 2.0) * max(1.0, F64(distance) / F64(capacity))
}

// The most of its limit that any gap takes up. The claims use whole numbers, and this uses
// README.md's own formula.
fn share_of_limit(layout: Layout, count: Count) -> F64 {
  places = layout.places(count)
  gaps_after = gaps(places, count)
  var share = 0.0, previous = -1
  for i, place in places {
    (gap, distance) = if layout.spacing == :recent {
      (place.position - previous, count - 1 - place.position)
    } else {
      (gaps_after[i], place.position)
    }

    share = max(share, F64(gap) / gap_limit(layout.capacity, count, distance))
    previous = place.position
  }

  share
}

test "under start spacing, gaps never shrink, and grow in proportion to the position" {
  layout = Layout { spacing: :start, capacity: each(64, 65, 100, 127, 256, 300) }
  for count in telling_counts(layout.capacity) {
    places = layout.places(count)
    expect places[0].position == 0

    // The last gap is still growing.
    expect gaps(places, count)[..places.size - 1].is_sorted()
    expect share_of_limit(layout, count) <= 1.0
  }
}

test "under recent spacing, the newest item is kept, and gaps grow in proportion to age" {
  layout = Layout { spacing: :recent, capacity: each(64, 65, 100, 127, 256, 300) }
  for count in telling_counts(layout.capacity) {
    expect layout.places(count).last()?.position == count - 1
    expect share_of_limit(layout, count) <= 1.0
  }
}

test "the gap limit holds where it has the least to spare" {
  (capacity, count) =
    each((64, 103_079_215_106), (108, 864_691_128_455_135_234), (114, (3 << 61) + 1))
  expect 0.98 < share_of_limit(Layout { spacing: :recent, capacity }, count) <= 1.0
}

// Recent spacing comes closest just after 3 or 5 times a power of two, with fewer than 116 slots.
test "the gap limit holds at each capacity up to 130, for as long as README.md says" {
  layout = Layout { spacing: each(:recent, :start), capacity: each(3..=130) }
  for shift in 0..=60 {
    for count in [4, 5, 6, 7].map(factor => (factor << shift) + 1) {
      is_covered = layout.capacity >= 64 or count >> (layout.capacity - 2) < layout.capacity
      if count >= layout.capacity and is_covered { expect share_of_limit(layout, count) <= 1.0 }
    }
  }
}

// How far each kept item is from the end of the stream that `favoring` favors, nearest first.
fn distances(layout: Layout, count: Count, favoring: Spacing) -> List<Int> {
  positions = layout.places(count).map(place => place.position)
  if favoring == :recent { positions.reversed().map(at => count - 1 - at) } else { positions }
}

test "a small buffer keeps at least half of its items near its favored end" {
  layout = Layout { spacing: each(:recent, :start), capacity: each(1..64) }
  for count in telling_counts(layout.capacity) {
    middle = distances(layout, count, layout.spacing)[(layout.capacity - 1) / 2]
    expect middle <= (count - 1) / 2
    if count >= 16 * layout.capacity { expect middle <= (count - 1) / 4 }
    if count >= 256 * layout.capacity { expect middle <= (count - 1) / 16 }
  }
}

// The gap limit says little about a short run. Even spacing keeps to it up to 16 × capacity, which
// for 256 slots is over an hour at one item a second.
test "a large buffer favors its end too, even early in the stream" {
  layout = Layout { spacing: each(:recent, :start), capacity: each(64..=300) }
  for count in layout.capacity..=17 * layout.capacity by 1 + layout.capacity / 4 {
    kept = distances(layout, count, layout.spacing)
    in_half = kept.count(distance => distance <= (count - 1) / 2)
    in_quarter = kept.count(distance => distance <= (count - 1) / 4)
    expect 2 * in_half >= layout.capacity
    if count >= 4 * layout.capacity { expect 4 * in_half >= 3 * layout.capacity }
    if count >= 16 * layout.capacity { expect 2 * in_quarter >= layout.capacity }
  }
}

test "no part of a small buffer is farther from its favored end than under even spacing" {
  layout = Layout { spacing: each(:recent, :start), capacity: each(1..64) }
  for count in telling_counts(layout.capacity) {
    evenly = distances(Layout { ..layout, spacing: :even }, count, layout.spacing)
    for i, distance in distances(layout, count, layout.spacing) { expect distance <= evenly[i] }
  }
}

test "in a small buffer too, even and start gaps never shrink" {
  layout = Layout { spacing: each(:even, :start), capacity: each(1..64) }
  for count in telling_counts(layout.capacity) {
    expect gaps(layout.places(count), count)[..layout.capacity - 1].is_sorted()
  }
}

test "after a decade at one item a second, 256 slots keep every 8th item at the dense end" {
  layout = Layout { spacing: each(:recent, :start), capacity: 256 }
  nearest = distances(layout, 315_360_001, layout.spacing)
  for distance in 0..256 by 8 { expect nearest.has(distance) }
}

// How many days from its favored end a buffer reaches, after a decade at one item a second.
fn days_reached(spacing: Spacing, capacity: Capacity) -> Int {
  distances(Layout { spacing, capacity }, 315_360_000, spacing)[capacity - 1] / 86_400 + 1
}

expect [2, 8, 16, 64].map(capacity => days_reached(:recent, capacity)) == [1, 155, 1320, 2874]
expect [2, 8, 16, 64].map(capacity => days_reached(:start, capacity)) == [1, 389, 3107, 3107]

test "on other days, 64 slots miss a larger share of the far end" {
  recent_places = Layout { spacing: :recent, capacity: 64 }.places(971 * 86_400)
  expect recent_places.first()?.position == 33_554_432  // That's after 388 days.

  start_places = Layout { spacing: :start, capacity: 64 }.places(1165 * 86_400)
  expect start_places.last()?.position == 67_108_864  // That's on day 777.
}

test "nearest gives each place with its slot, and just one unless more are asked for" {
  layout = Layout { spacing: :even, capacity: 5 }
  expect layout.nearest(11, 17) == [Place { position: 12, slot: 3 }]
  expect layout.nearest(6, 17, 2).map(place => (place.position, place.slot)) == [(4, 4), (8, 1)]
}

// This is why one blank mends storage whose slots used to be written before their count. Each item
// names its own position.
test "an item that's written ahead of the count is misread only in the next kept position's slot" {
  layout = Layout { spacing: each(Spacing.all), capacity: each(1, 5, 64) }
  var flash = Map<Int, Int>()
  for count in 0..1000 {
    places = layout.places(count)
    expect places.all(place => flash.get(place.slot) == place.position)

    next = layout.next_kept(count) else continue
    slot = layout.slot_for(next) else panic("it's kept")
    var ahead = copy flash
    ahead[slot] = next
    expect places.all(place => (ahead.get(place.slot) == place.position) == (place.slot != slot))
    if next == count { flash = ahead }
  }
}

fn next_kept(spacing: Spacing, capacity: Capacity, count: Count) -> Position? {
  Layout { spacing, capacity }.next_kept(count)
}

test next_kept {
  :even, 5, 3      => 3
  :even, 5, 5      => 6
  :even, 5, 16     => 16
  :even, 5, 17     => 24
  :even, 8, 1000   => 1024
  :start, 8, 1000  => 2048
  :recent, 8, 1000 => 1000
  :even, 1, 0      => 0
  :even, 1, 1      => none
  :start, 1, 1     => none
}

test "the next kept position is the first that has a slot" {
  layout = Layout { spacing: each(Spacing.all), capacity: each(1..=40) }
  var expected: Position? = none
  for count in reverse 0..5000 {
    if layout.slot_for(count) is not none { expected = count }
    if expected is not none { expect layout.next_kept(count) == expected }
  }
}

test "no slot changes before the next kept position, however far off it is" (
  spacing: Spacing,
  capacity: SmallCapacity,
  count: Count,
) {
  layout = Layout { spacing, capacity }
  next = layout.next_kept(count)
  if next is some(position) {
    expect position >= count and layout.slot_for(position) is not none
  }

  expect layout.places(next else Int.max_value()) == layout.places(count)
}

test "there's no next kept position past the last that can be counted" {
  layout = Layout { spacing: each(Spacing.all), capacity: each(1, 2, 5, 256, 1 << 48) }
  last = Int.max_value() - 1
  expect layout.next_kept(last + 1) is none
  expect layout.next_kept(last) == if layout.spacing == :recent { some(last) } else { none }
}

expect next_kept(:even, 2, (1 << 61) + 1) == 1 << 62
expect next_kept(:even, 2, (1 << 62) + 1) is none

test "an outage blanks each slot once, oldest position first" {
  layout = Layout { spacing: :recent, capacity: 8 }
  expect layout.places_between(990, 1000).map(place => (place.slot, place.position))
    == [(1, 992), (4, 996), (0, 999)]
}

test "an outage blanks the slots that its items would have been written to" {
  layout = Layout { spacing: each(Spacing.all), capacity: each(1, 2, 3, 5, 8, 17) }
  for before in 0..70 {
    var blanked = List<Place>()
    for position in before..before + 70 {
      if layout.slot_for(position) is some(slot) {
        blanked.retain(place => place.slot != slot)
        blanked.push(Place { position, slot })
      }

      expect layout.places_between(before, position + 1) == blanked
    }
  }
}

test "an outage at any count blanks the places that are new since it began" (
  spacing: Spacing,
  capacity: SmallCapacity,
  after: Count,
  any_count: Count,
  length: u8,
) {
  layout = Layout { spacing, capacity }
  for before in [min(any_count, after), max(after - length, 0)] {
    earlier = layout.places(before)
    expect layout.places_between(before, after)
      == layout.places(after).filter(place => not earlier.has(place))
  }
}

// Looking at each of these slots, or at each of these positions, would take days.
test "an outage's slots are found quickly if either it or the buffer is small" {
  spacing = each(Spacing.all)
  huge = Layout { spacing, capacity: 1 << 48 }
  expect huge.places_between(1 << 50, (1 << 50) + 3).first()?.position == 1 << 50
  expect Layout { spacing, capacity: 256 }.places_between(0, Int.max_value()).size == 256
}

// Each slot that's now blank, with the position that it stands for.
fn blanked(spacing: Spacing, capacity: Capacity, before: Count, after: Count) -> List<(Int, Int)> {
  places = Layout { spacing, capacity }.places_between(before, after)
  places.map(place => (place.slot, place.position))
}

test blanked {
  :even, 5, 7, 6                 => [(3, 3)]
  :even, 5, 9, 6                 => [(1, 1), (3, 3)]
  :even, 5, 17, 7                => [(1, 1), (2, 2), (3, 6)]
  :even, 5, 7, 3                 => []
  :even, 5, 20, 17               => []
  :even, 5, 17, 0                => []
  :even, 5, 7, 7                 => []
  :even, 5, 6, 7                 => [(3, 6)]
  :recent, 8, 1000, 990          => [(1, 928), (4, 988), (0, 989)]
  :recent, 8, 1000, 1000         => []
  :recent, 8, 1000, 0            => []
  :recent, 8, Int.max_value(), 0 => []
  :start, 8, 1000, 500           => [(2, 256)]
  :even, 256, 10.pow(18), 2      => [(1, 1)]
}

test "a take-back blanks the slots in use that its items were written to" {
  layout = Layout { spacing: each(Spacing.all), capacity: each(1, 2, 3, 5, 8, 17) }
  for after in 0..70 {
    var written = Set<Int>()
    for position in after..after + 70 {
      if layout.slot_for(position) is some(slot) { written.add(slot) }
      expect layout.places_between(position + 1, after)
        == layout.places(after).filter(place => written.has(place.slot))
    }
  }
}

test "a take-back's slots are found quickly if either it or the buffer is small" {
  spacing = each(Spacing.all)
  huge = Layout { spacing, capacity: 1 << 48 }
  expect huge.places_between((1 << 50) + 3, 1 << 50)
    .any(place => huge.slot_for(1 << 50) == place.slot)

  small = Layout { spacing, capacity: 256 }
  kept = small.places(Int.max_value())
  expect small.places_between(Int.max_value(), 256)
    == small.places(256).filter(place => not kept.has(place))
}
