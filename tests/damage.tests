// Blocks that no publisher wrote. What that does to a slot's later groups is in later_groups.tests.
import statblock { Monitor, Number }
import ./helpers {
  counter_n, declare, ids_and_times, new_publisher, poll, poll_names, poll_until,
  publisher_with_two_kept, two_fields,
}
import ./offsets {
  block_size_at, cell_count_at, description_at, header_size, kept_mark, is_part_of, record_size_at,
  record_start, record_start_at, slot_at, slot_count_at, slot_size, state_at, with_flip, with_word,
}

fn sample_block(is_clearable: Bool = false) -> List<u8> {
  var stats = new_publisher(320)
  for name in ["a", "b"] { _ = stats.declare(name, two_fields, is_clearable) }
  stats.memory.bytes
}

test "a damaged slot doesn't hide the others" {
  var block = sample_block(), monitor = Monitor()
  block.store_le64(record_start_at(0), 8)
  expect poll_names(edit monitor, block) == ["damaged 0", "b"]
  expect poll_names(edit monitor, sample_block()) == ["a", "b"]
}

test "a vacant slot that looks occupied doesn't hide the group that has its room" {
  name = "x".repeat(500)
  var stats = new_publisher(1024), monitor = Monitor()
  gone = [stats.declare("y".repeat(600), []), stats.declare("small", [])]
  for group in gone { stats.retire(group) }
  _ = stats.declare(name, [])
  block = with_flip(stats.memory.bytes, state_at(0), 0)
  for _ in 0..2 {
    expect poll_names(edit monitor, block) == ["damaged 0", "{name}"]
  }
}

test "a name that's damaged into another group's doesn't retire that group" {
  var block = sample_block(), monitor = Monitor()
  block[block.find_bytes("b\0chits") else panic("the sample has b")] = 'a'
  for _ in 0..2 { expect poll_names(edit monitor, block) == ["a", "a"] }
}

test "no single wrong word makes the monitor panic, or hides a group that it's no part of" {
  good = sample_block(is_clearable: each(false, true))
  wrong_words = List.filled_by(330, n => u64(n)) + [1 << 55, 1 << 56, 1 << 63, u64.max_value()]
  at = 8 * each(0..good.size / 8)
  is_needed_for_b = at < header_size or is_part_of(at, 1, good)
  for word in wrong_words {
    var block = copy good, monitor = Monitor()
    block.store_le64(at, word)
    for bytes in [block, good, block] {
      events = poll_names(edit monitor, bytes) catch _ { List<Text>() }
      expect is_needed_for_b or events.has("b")
    }
  }
}

test "many wrong bytes and a missing end cause no panic" (edits: List<(u16, u8)>, missing: u8) {
  var block = sample_block(is_clearable: each(false, true)), monitor = Monitor()
  for (at, byte) in edits {
    block[Int(at) % block.size] = byte
    _ = poll_names(edit monitor, block) catch _ { continue }
    _ = poll_names(edit monitor, block[..block.size - missing]) catch _ { continue }
  }
}

test "a block that shrinks under a known record isn't read past its end" {
  var block = sample_block(), monitor = Monitor()
  expect poll_names(edit monitor, block) == ["a", "b"]
  block.store_le64(block_size_at, 256)
  expect poll_names(edit monitor, block[..256]) == ["retired a", "damaged 0", "b"]
}

test "a directory whose slots all lead to one large record doesn't multiply the work" {
  size = 1 << 16
  var stats = new_publisher(size), monitor = Monitor(), loads = 0
  _ = stats.declare("x".repeat(size / 2), [])
  var block = copy stats.memory.bytes
  for slot in 1..1000 { block.copy_items(slot_at(0), slot_at(slot), slot_size) }
  block.store_le64(slot_count_at, 1000)
  monitor.poll_live(
    size,
    at => {
      loads += 1
      block.load_le64(at)
    },
    Clock.monotonic(),
    _ => {},
  )

  expect loads < size / 8 + 30 * 1000
}

test "the records that a monitor already knows count against what a forged directory may add" {
  name = "x".repeat(600)
  var stats = new_publisher(1024), monitor = Monitor()
  _ = stats.declare(name, [])
  var block = copy stats.memory.bytes
  for slot in 1..4 { block.copy_items(slot_at(0), slot_at(slot), slot_size) }
  block.store_le64(slot_count_at, 4)
  for _ in 0..2 {
    expect poll_names(edit monitor, block) == ["{name}", "{name}", "{name}", "retry 3"]
  }
}

test "a damaged kept group is reported by each poll, until it's mended or dropped" {
  var stats = publisher_with_two_kept(), monitor = Monitor()
  block = with_word(stats.memory.bytes, record_start_at(0), 8)
  expect poll_names(edit monitor, block) == ["damaged 0", "final b", "retired b"]
  expect poll_names(edit monitor, block) == ["damaged 0"]
  if each(true, false) {
    expect poll_names(edit monitor, stats.memory.bytes) == ["final a", "retired a"]
  } else {
    stats.retire(stats.declare("c", two_fields))
    expect poll_names(edit monitor, stats.memory.bytes) == ["final c", "retired c", "missed 1"]
  }
}

test "wrong generations can't make the count of misses overflow" {
  var block = copy publisher_with_two_kept().memory.bytes, monitor = Monitor()
  for slot in 0..4 { block.store_le64(state_at(slot), (1 << 63) - 2) }
  block[slot_count_at] = 4
  expect poll_names(edit monitor, block) == ["missed {Int.max_value()}"]
}

test "no flipped bit makes a block that keeps nothing seem to keep something" {
  (good, at) = (sample_block(), each(0..320))
  for bit in 0..8 {
    var block = copy good, monitor = Monitor()
    block[at] ^= 1 << bit
    for bytes in [good, block, good] {
      events = poll_names(edit monitor, bytes) catch _ { continue }
      expect not events.any(event => ["final", "missed", "restarted"].has(event.cut(' ').0))
    }
  }
}

test "a known group that's damaged for a while keeps its difference and its one final reading" {
  var stats = new_publisher(512, keep: 1), monitor = Monitor()
  a = stats.declare("a", two_fields)
  _ = poll_names(edit monitor, stats.memory.bytes)
  stats.apply(a.counter("hits").add(3))
  is_retired = each(false, true)
  if is_retired { stats.retire(a) }
  var differences = List<Number?>()
  end_of_description = stats.memory.bytes.size - 1  // A block's first record is at its very end.
  at = each(record_start_at(0), record_size_at(0), end_of_description)
  expect poll_names(edit monitor, with_flip(stats.memory.bytes, at, 3)) == ["damaged 0"]
  if not is_retired { stats.retire(a) }
  monitor.poll(stats.memory.bytes, Clock.monotonic(), event => if event is :reading(group) {
    differences.push(group.difference(0))
  })

  expect differences == [:whole(3)]
  _ = poll_names(edit monitor, with_flip(stats.memory.bytes, at, 3))
  expect poll_names(edit monitor, stats.memory.bytes) == []
}

test "a false group that's known doesn't hide the group that takes its room" {
  var stats = new_publisher(1024), monitor = Monitor()
  gone = [stats.declare("y".repeat(800), []), stats.declare("small", [])]
  for group in gone { stats.retire(group) }
  _ = poll_names(edit monitor, with_flip(stats.memory.bytes, state_at(0), 0))
  name = "x".repeat(each(700, 800))
  _ = stats.declare(name, [])
  block = with_flip(stats.memory.bytes, state_at(0), 0)
  for _ in 0..2 { expect poll_names(edit monitor, block).last() == "{name}" }
}

test "a count of slots that's too low for a while repeats no final reading" {
  var monitor = Monitor()
  good = publisher_with_two_kept().memory.bytes
  _ = poll_names(edit monitor, good)
  for block in [with_flip(good, slot_count_at, 1), good] {
    expect poll_names(edit monitor, block) == []
  }
}

test "a known group is damaged while its count of cells is wrong, and then its differences go on" {
  var stats = new_publisher(keep: each(0, 1)), monitor = Monitor()
  a = declare(edit stats, "a", 5, field: counter_n)
  _ = poll(edit monitor, stats.memory.bytes)
  at = cell_count_at(record_start(stats.memory.bytes, 0))
  expect poll(edit monitor, with_word(stats.memory.bytes, at, 0)) == ["damaged 0"]
  stats.apply(a.counter("n").add(3))
  expect poll(edit monitor, stats.memory.bytes) == ["a: n=8 up 3"]
}

test "a wrong letter in a name makes a group look new, and so does mending it" {
  var stats = new_publisher(keep: each(0, 1)), monitor = Monitor()
  a = declare(edit stats, "a", 5, field: counter_n)
  _ = poll(edit monitor, stats.memory.bytes)
  var block = copy stats.memory.bytes
  block[description_at(record_start(block, 0), cell_count: 1)] = 'c'
  expect ids_and_times(monitor, block) == [(a.id, none)]
  expect poll(edit monitor, block) == ["retired a", "c: n=5"]
  expect poll(edit monitor, stats.memory.bytes) == ["retired c", "a: n=5"]
}

test "a live group that looked kept is read as new, and still gets its true final reading" {
  var stats = new_publisher(keep: 1), monitor = Monitor()
  a = declare(edit stats, "a", 5, field: counter_n)
  block = with_word(stats.memory.bytes, state_at(0), a.id.generation + kept_mark)
  expect poll(edit monitor, block) == ["final a: n=5", "retired a"]
  stats.apply(a.counter("n").add(3))
  is_taken = each(true, false)
  if is_taken {
    expect poll(edit monitor, stats.memory.bytes) == ["a: n=8"]
  } else {
    expect poll_until(edit monitor, stats.memory.bytes, failing_at: 0) == []
  }

  stats.retire(a)
  expect poll(edit monitor, stats.memory.bytes)
    == [if is_taken { "final a: n=8 up 0" } else { "final a: n=8" }, "retired a"]
}
