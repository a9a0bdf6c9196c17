// Damage stays with the slot that it's in, on blocks that are nearly full and have been reused.
import random { Rng }
import statblock { Block, Field, Group, GroupId, Monitor, Publisher }
import ./helpers { hits, new_publisher, summary }
import ./offsets { header_size, is_part_of, kept_mark, state_at }

const block_size = 640

// Groups come in a few sizes, so that what a vacant slot last led to often fits a live record.
// Returns the publisher, its live groups and its retired ones.
fn used_block(edit rng: Rng, keep: Size = 0) -> (Publisher<Block>, List<Group>, List<Group>) {
  var stats = new_publisher(block_size, keep)
  var live = List<Group>(), retired = List<Group>()
  for n in 0..20 {
    if live.size > 0 and rng.chance(0.4) {
      group = live.swap_remove(rng.below(live.size))
      stats.retire(group)
      retired.push(group)
      continue
    }

    field = Field { ..hits, unit: "x".repeat([0, 100, 340][rng.below(3)]) }
    group = stats.declare("site-{n.zero_pad(2)}", [field]) catch :full { continue }
    stats.apply(group.counter("hits").add(u64(1000 + group.id.slot)))
    live.push(group)
  }

  (stats, live, retired)
}

// What a poll says of each id.
fn poll_by_id(edit monitor: Monitor, block: [u8]) -> Map<GroupId, List<Text>> {
  var said = Map<GroupId, List<Text>>()
  monitor.poll(block, Clock.monotonic(), event => match event {
    :reading(group) => said.get_or_insert(group.id, []).push(summary(event))
    :retired(id, _) => said.get_or_insert(id, []).push(summary(event))
    :retry(_) | :damaged(_) | :missed(_) | :restarted => {}
  })

  said
}

test "one wrong word past the header changes nothing that's said of the other groups" (seed: u32) {
  var rng = random.new(seed)
  (stats, live, _) = used_block(edit rng, keep: each(0, 2))
  good = stats.memory.bytes
  words = List.filled_by(block_size / 8, i => good.load_le64(8 * i))
  for at in header_size..block_size by 8 {
    others = live.filter(group => not is_part_of(at, group.id.slot, good))
    for word in [words[at / 8] ^ 1, words[rng.below(words.size)], words[rng.below(words.size)]] {
      var block = copy good, monitor = Monitor(), has_read = rng.chance(0.5)
      if has_read { _ = poll_by_id(edit monitor, good) }
      block.store_le64(at, word)
      for _ in 0..2 {
        said = poll_by_id(edit monitor, block)
        growth = if has_read { " up 0" } else { "" }
        for group in others {
          expect said.get(group.id) == ["{group.name}: hits={1000 + group.id.slot}{growth}"]
        }

        has_read = true
      }
    }
  }
}

test "one wrong word past the header neither hides nor repeats another's final reading" (
  seed: u32,
) {
  var rng = random.new(seed), follower = Monitor()
  var (stats, live, retired) = used_block(edit rng, keep: 3)
  _ = poll_by_id(edit follower, stats.memory.bytes)
  leaving = live.first_items(2)
  for group in leaving { stats.retire(group) }

  good = stats.memory.bytes
  words = List.filled_by(block_size / 8, i => good.load_le64(8 * i))
  kept = (retired + leaving).filter(group => {
    good.load_le64(state_at(group.id.slot)) == group.id.generation + kept_mark
  })

  for at in header_size..block_size by 8 {
    for word in [words[at / 8] ^ 1, words[at / 8] ^ kept_mark, words[rng.below(words.size)]] {
      is_following = rng.chance(0.5)
      var block = copy good, monitor = if is_following { copy follower } else { Monitor() }
      block.store_le64(at, word)
      polls = [block, block, good].map(bytes => poll_by_id(edit monitor, bytes))
      for group in kept.filter(group => not is_part_of(at, group.id.slot, good)) {
        growth = if is_following { " up 0" } else { "" }
        is_due = not is_following or leaving.any(other => other.id == group.id)
        reading = "final {group.name}: hits={1000 + group.id.slot}{growth}"
        expect (polls[0].get(group.id) else [])
          == if is_due { [reading, "retired {group.name}"] } else { [] }
        expect not polls[1].has(group.id) and not polls[2].has(group.id)
      }
    }
  }
}
