// This file is only here for its proofs. The package's users can't import it.
import ./src/memory { Block }
import ./src/monitor { Monitor }
import ./src/publisher { Change, Publisher }
import ./src/reading { Number }

// A block about which nothing is known. Each load may return any word, so this covers a damaged
// block, a forged one, and one that changes in any way while it's read.
pub port AnyBlock {
  load(at: Int) -> u64
}

// Polls it, with a monitor that may have read anything before, and uses all that the poll offers.
pub fn poll_any_block(edit monitor: Monitor, size: Size, now: MonotonicTime) -> List<Number?> {
  claim never panics
  claim before AnyBlock.load(at) { 0 <= at <= size - 8 and at % 8 == 0 }

  var last: List<Number?> = []
  monitor.poll_live(size, at => AnyBlock.load(at), now, event => if event is :reading(group) {
    for field in 0..group.fields.size { last = [group.value(field), group.difference(field)] }
  })

  last
}

// This can't be claimed of the methods themselves, since another kind of memory may allocate.
pub fn update_a_block(edit stats: Publisher<Block>, single: Change, several: [Change]) {
  claim never allocates

  stats.apply(single)
  stats.apply_all(several)
}
