import random

test "a hole is reused before the gap, and the smallest that fits is chosen" {
  var space = Space(0, 100)
  expect [30, 5, 10, 5].map(size => space.reserve(size, 0) else -1) == [70, 65, 55, 50]
  space.release(70, 30)
  space.release(55, 10)
  expect space.reserve(8, 0) == 57
}

test "a record isn't placed if the directory can't grow for it" {
  var space = Space(0, 20)
  expect space.reserve(10, 0) == 10 and space.reserve(8, 0) == 2
  space.release(10, 10)
  expect space.reserve(10, 3) is none
  expect space.reserve(10, 2) == 10
}

// The plain version marks each byte, and looks at them all to find room.
fn has_room(is_used: [Bool], directory_end: Size, size: Size, growth: Size) -> Bool {
  from = directory_end + growth
  if from > is_used.size or is_used[directory_end..from].has(true) { return false }
  for start in from..=is_used.size - size {
    if not is_used[start..start + size].has(true) { return true }
  }

  false
}

test "it never gives a byte twice, and only refuses when nothing would fit" (seed: u32) {
  var rng = random.new(seed), space = Space(0, 120)
  var is_used = List.filled(120, false), directory_end = 0, records = List<(Size, Size)>()
  for _ in 0..150 {
    if records.size > 0 and rng.chance(0.4) {
      (start, size) = records.swap_remove(rng.below(records.size))
      space.release(start, size)
      is_used[start..start + size].fill(false)
      continue
    }

    size = 1 + rng.below(16)
    growth = if rng.chance(0.2) { 2 } else { 0 }
    found = space.reserve(size, growth)
    expect (found is not none) == has_room(is_used, directory_end, size, growth)
    start = found else continue
    directory_end += growth
    expect start >= directory_end and not is_used[start..start + size].has(true)
    is_used[start..start + size].fill(true)
    records.push((start, size))
  }

  for (start, size) in records { space.release(start, size) }
  expect space.holes.is_empty() and space.size_from.is_empty() and space.size_until.is_empty()
  expect space.gap_start == directory_end and space.gap_end == 120
}

// The plain version releases the records from a copy, until there's room.
fn releases_by_trying(space: Space, size: Size, records: [(Size, Size)]) -> Size? {
  var trial = copy space
  for count in 0..=records.size {
    if count > 0 { trial.release(records[count - 1].0, records[count - 1].1) }
    if trial.reserve(size, 0) is not none { return count }
  }

  none
}

test "it foresees how many releases would make room" (seed: u32) {
  var rng = random.new(seed), space = Space(0, 120), records = List<(Size, Size)>()
  for _ in 0..20 {
    size = 1 + rng.below(12)
    if space.reserve(size, rng.below(2)) is some(start) { records.push((start, size)) }
  }

  rng.shuffle(edit records)
  for (start, size) in records.split_off(records.size - rng.below(5)) { space.release(start, size) }
  records.truncate(rng.below(records.size + 1))
  for size in 1..=121 {
    expect space.releases_needed(size, records.size, n => records[n])
      == releases_by_trying(space, size, records)
  }
}
