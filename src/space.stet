// Keeps track of which parts of the block are free. It never touches the block itself.
//
// The directory grows up from the front, and records grow down from the back, with a gap between
// them. A record that's released leaves a hole, which merges with its free neighbors.
import sorted { SortedSet }

pub type Space {
  gap_start: Size,
  gap_end: Size,

  // The same holes three ways: to find the best fit, and the neighbor on each side.
  holes: SortedSet<(Size, Size)> = SortedSet(),  // Each is a size and a start.
  size_from: Map<Size, Size> = Map(),
  size_until: Map<Size, Size> = Map(),
} where gap_start <= gap_end

pub fn Space.new(start: Size, end: Size) -> Space {
  require start <= end

  Space { gap_start: start, gap_end: end }
}

// Finds room for a record and returns its start, and also lengthens the directory by some bytes.
// If there isn't room for both, it changes nothing.
pub fn Space.reserve(edit self, size: Size, directory_growth: Size) -> Size? {
  require size > 0

  spare = @gap_end - @gap_start - directory_growth
  if spare < 0 { return none }

  // Holes are used first, since the directory can only grow into the gap.
  if @smallest_hole(size) is some((hole_size, start)) {
    @remove_hole(start, hole_size)
    if hole_size > size { @add_hole(start, hole_size - size) }
    @gap_start += directory_growth
    return start + hole_size - size
  }

  if spare < size { return none }
  @gap_start += directory_growth
  @gap_end -= size
  @gap_end
}

// Frees a record that `reserve` found room for.
pub fn Space.release(edit self, record: Size, size: Size) {
  before = @size_until.get(record) else 0
  after = @size_from.get(record + size) else 0
  start = record - before
  end = record + size + after
  if before > 0 { @remove_hole(start, before) }
  if after > 0 { @remove_hole(record + size, after) }
  if start == @gap_end { @gap_end = end } else { @add_hole(start, end - start) }
}

fn Space.smallest_hole(self, size: Size) -> (Size, Size)? {
  for hole in @holes.iter().at_least((size, 0)) { return hole }
  none
}

fn Space.add_hole(edit self, start: Size, size: Size) {
  _ = @holes.add((size, start))
  @size_from[start] = size
  @size_until[start + size] = size
}

fn Space.remove_hole(edit self, start: Size, size: Size) {
  _ = @holes.remove((size, start))
  @size_from.swap_remove(start)
  @size_until.swap_remove(start + size)
}
