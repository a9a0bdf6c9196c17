// This file is only here for its proofs. The package's users can't import it.
import ./src/description { Field }
import ./src/memory { Block, Memory }
import ./src/monitor { Monitor }
import ./src/publisher { Change, Group, Publisher }
import ./src/watched { WatchedBlock }
import ./src/reader
import ./src/reading { Number }

// A block about which nothing is known. Each load may return any word, so this covers a damaged
// block, a forged one, and one that changes in any way while it's read.
pub port AnyBlock {
  load(at: Int) -> u64
}

// Polls it, with a monitor that may have read anything before, and uses all that the poll offers.
pub fn poll_any_block(edit monitor: Monitor, size: Size, now: MonotonicTime) -> List<Number?> {
  claim never panics
  claim before reader.will_load(at) { 0 <= at <= size - 8 and at % 8 == 0 }
  claim before AnyBlock.load(at) { reader.will_load(at) called }

  var last: List<Number?> = []
  monitor.poll_live(size, at => AnyBlock.load(at), now, event => if event is :reading(group) {
    for field in 0..group.fields.size {
      last = [group.value(field), group.since_cleared(field), group.difference(field)]
    }
  })

  last
}

// The same for a publisher. This memory needn't even keep what's stored in it.
pub port AnyWords {
  load(at: Int) -> u64
  store(at: Int, word: u64)
}

pub data AnyMemory { length: Size }

AnyMemory is Memory {
  fn size(self) -> Size { @length }
  fn load(self, at: Int) -> u64 { AnyWords.load(at) }
  fn store(edit self, at: Int, word: u64) { AnyWords.store(at, word) }
}

// A call of a publisher. Its handles may be live, retired or another publisher's.
pub type Call =
  | declare(Text, List<Field>, Bool)
  | retire(Group)
  | apply(Change)
  | apply_all(List<Change>)
  | clear(Group)

fn make_call<M: Memory + Owned>(edit stats: Publisher<M>, call: Call) {
  match call {
    :declare(name, fields, is_clearable) => _ = stats.declare(name, fields, is_clearable)
    :retire(group) => stats.retire(group)
    :apply(change) => stats.apply(change)
    :apply_all(changes) => stats.apply_all(changes)
    :clear(group) => stats.clear(group)
  }
}

// Whatever a publisher is asked to do, it only uses aligned words inside its memory.
pub fn publish_to_any_memory(size: Size, started: Moment, keep: Size, calls: [Call]) {
  claim before AnyWords.load(at) { 0 <= at <= size - 8 and at % 8 == 0 }
  claim before AnyWords.store(at, _) { 0 <= at <= size - 8 and at % 8 == 0 }

  var stats = Publisher.new(AnyMemory { length: size }, started, keep)
  for call in calls {
    invariant stats.size() <= size

    make_call(edit stats, call) catch _ {}
  }
}

// Another publisher may have started on the memory since the last call, with a run of its own. So
// no call stores anything until it has seen that the block still has this publisher's run.
pub fn call_on_shared_memory(take stats: Publisher<AnyMemory>, call: Call) {
  claim before AnyWords.store(_, _) { has_seen_own_run(stats) }
  claim (fails :replaced) == not has_seen_own_run(stats)
  claim AnyWords.load(16) called

  var publisher = take stats
  make_call(edit publisher, call)
}

spec fn has_seen_own_run(stats: Publisher<AnyMemory>) -> Bool {
  any AnyWords.load(at) returned word { at == 16 and stats.has_run(word) }
}

// Any calls keep to the protocol, on a block that holds anything, such as what an earlier server
// left when it stopped in the middle of a call. WatchedBlock's own claim says so.
pub fn publish_to_a_block(
  take block: WatchedBlock,
  started: Moment,
  keep: Size,
  calls: [Call],
) -> WatchedBlock {
  var stats = Publisher.new(block, started, keep)
  for call in calls {
    make_call(edit stats, call) catch _ {}
  }

  stats.memory
}

// This can't be claimed of the methods themselves, since another kind of memory may allocate.
pub fn update_a_block(
  edit stats: Publisher<Block>,
  single: Change,
  several: [Change],
  group: Group,
) {
  claim never allocates

  stats.apply(single)
  stats.apply_all(several)
  stats.clear(group)
}
