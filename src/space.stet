// Keeps track of which parts of the block are free. It never touches the block itself.
//
// The directory grows up from the front, and records grow down from the back, with a gap between
// them. A record that's released leaves a hole, which merges with its free neighbors.
import sorted { SortedMap }
import ./layout { are_apart, word_size }

pub type Space {
  pub readonly gap_start: Size,
  gap_end: Size,
  pub readonly end: Size,

  // The same holes three ways: to find the best fit, and the neighbor on each side.
  holes: SortedMap<(Size, Size), ()> = SortedMap(),  // Each key is a size and a start.
  size_from: Map<Size, Size> = Map(),
  size_until: Map<Size, Size> = Map(),
} where gap_start <= gap_end
  claim @gap_end <= @end and @holes.is_valid()
  claim every start, size in @size_from { size > 0 and @gap_end <= start and start + size <= @end }
  claim every start, size in @size_from {
    every other, other_size in @size_from {
      other == start or are_apart(start, size, other, other_size)
    }
  }
  claim every end, size in @size_until { @size_from.get(end - size) == size }
  claim every hole in @holes.entries() { @size_from.get(hole.key.1) == hole.key.0 }

// Whether some bytes are among the records, and none of them is free.
pub spec fn Space.is_taken(self, record: Int, size: Int) -> Bool {
  size > 0
    and @gap_end <= record
    and record + size <= @end
    and every start, hole_size in @size_from { are_apart(record, size, start, hole_size) }
}

// Whether all the free room is in whole words.
pub spec fn Space.is_aligned(self) -> Bool {
  @gap_end % word_size == 0
    and every start, size in @size_from { start % word_size == 0 and size % word_size == 0 }
}

pub fn Space.new(start: Size, end: Size) -> Space {
  require start <= end
  claim result.gap_start == start and result.end == end
  claim if end % word_size == 0 { result.is_aligned() }

  Space { gap_start: start, gap_end: end, end }
}

// Finds room for a record and returns its start, and also lengthens the directory by some bytes.
// If there isn't room for both, it changes nothing.
pub fn Space.reserve(edit self, size: Size, directory_growth: Size) -> Size? {
  require size > 0
  claim if result is none { identical(self, old self) }
  claim @end == old @end
  claim if result is some(record) {
    @is_taken(record, size) and @gap_start == old @gap_start + directory_growth
  }

  // No byte is given out twice.
  claim every other: Size, other_size: Size {
    if (old self).is_taken(other, other_size) and result is some(record) {
      @is_taken(other, other_size) and are_apart(record, size, other, other_size)
    }
  }

  claim if (old self).is_aligned() and size % word_size == 0 and result is some(record) {
    @is_aligned() and record % word_size == 0
  }

  spare = @gap_end - @gap_start - directory_growth
  if spare < 0 { return none }

  // Holes are used first, since the directory can only grow into the gap.
  if @smallest_hole(size) is some((hole_size, start)) {
    @remove_hole(start, hole_size)
    if hole_size > size { @add_hole(start, hole_size - size) }
    @gap_start += directory_growth
    return start + hole_size - size
  }

  if spare < size { return none }
  @gap_start += directory_growth
  @gap_end -= size
  @gap_end
}

// Frees a record that `reserve` found room for.
pub fn Space.release(edit self, record: Size, size: Size) {
  proved require @is_taken(record, size)
  claim @gap_start == old @gap_start and @end == old @end

  // No other record is freed with it.
  claim every other: Size, other_size: Size {
    if (old self).is_taken(other, other_size) and are_apart(record, size, other, other_size) {
      @is_taken(other, other_size)
    }
  }

  claim if (old self).is_aligned() and record % word_size == 0 and size % word_size == 0 {
    @is_aligned()
  }

  before = @size_until.get(record) else 0
  after = @size_from.get(record + size) else 0
  start = record - before
  end = record + size + after
  if before > 0 { @remove_hole(start, before) }
  if after > 0 { @remove_hole(record + size, after) }
  if start == @gap_end { @gap_end = end } else { @add_hole(start, end - start) }
}

// Works out how many of some records would have to be released, in order, before there's room for
// one of this size. It only asks `record_at` for the start and size of as many as it needs.
pub fn Space.releases_needed(
  self,
  size: Size,
  records: Size,
  record_at: fn(Size) -> (Size, Size),
) -> Size? {
  claim if result is some(count) { count <= records }

  if @gap_end - @gap_start >= size or @smallest_hole(size) is not none { return 0 }

  // The free stretches that those releases would make, each found by either of its ends.
  var start_by_end = Map<Int, Int>(), end_by_start = Map<Int, Int>()
  for n in 0..records {
    (record, record_size) = record_at(n)
    record_end = record + record_size
    free_before = if record == @gap_end {
      @gap_end - @gap_start
    } else {
      @size_until.get(record) else 0
    }

    start = start_by_end.get(record) else (record - free_before)
    end = end_by_start.get(record_end) else (record_end + (@size_from.get(record_end) else 0))
    if end - start >= size { return n + 1 }
    start_by_end[end] = start
    end_by_start[start] = end
  }

  none
}

fn Space.smallest_hole(self, size: Size) -> (Size, Size)? {
  claim if result is some((hole_size, start)) {
    hole_size >= size and @size_from.get(start) == hole_size
  }

  for hole in @holes.iter().at_least((size, 0)) { return hole.key }
  none
}

fn Space.add_hole(edit self, start: Size, size: Size) {
  proved require @is_taken(start, size)

  _ = @holes.put((size, start), ())
  @size_from[start] = size
  @size_until[start + size] = size
}

fn Space.remove_hole(edit self, start: Size, size: Size) {
  proved require @size_from.get(start) == size

  _ = @holes.remove((size, start))
  @size_from.swap_remove(start)
  @size_until.swap_remove(start + size)
}
