// Finding a slot and room for a new group, and keeping or freeing those of a retired one.
part of publisher

// The publisher's own copy of a slot, which it checks each handle against. What an update reads
// comes first, so that it's more often in one cache line.
data Slot { state: u64, fingerprint: u64, record: Size, cell_count: Size, size: Size }
  where record % word_size == 0, size % word_size == 0, layout.description_at(cell_count) < size

// Reserves room for a record, and for a new slot unless one is vacant.
fn Publisher.find_room(edit self, size: Size) -> Size fails Refusal {
  proved require size > 0 and size % word_size == 0
  claim @has_only_dropped(old self)
  claim if fails { fails :full and identical(self, old self) }
  claim if succeeds {
    result % word_size == 0
      and @space.is_taken(result, size)
      and (@vacant_slots.size > 0 or layout.slot_at(@slots.size + 1) <= @space.gap_start)
      and every slot in @slots {
        not is_occupied(slot.state) or are_apart(result, size, slot.record, slot.size)
      }
  }

  directory_growth = if @vacant_slots.is_empty() { layout.slot_size } else { 0 }
  if @space.reserve(size, directory_growth) is some(record) { return record }
  if @kept_slots.is_empty() { fail :full }

  needed = @space.releases_needed(size, @kept_slots.size, n => {
    slot = @slots[@kept_slots[n]]
    (slot.record, slot.size)
  }) else fail :full

  // If there's room for the record already, it's a slot that's needed.
  for done in 0..max(needed, 1) {
    // No live group is touched.
    invariant @has_only_dropped(old self)

    // The directory stays inside the memory.
    invariant layout.slot_at(@slots.size) <= @size() and @size() == (old self).size()
    invariant @kept_slots.size == old @kept_slots.size - done and @vacant_slots.size >= done

    spec earlier = @memory.now()
    @drop_oldest()
    proof if M.is_watched {
      protocol.shows_same_adds_up((old @memory).now(), earlier, @memory.now(), 0)
    }
  }

  @space.reserve(size, 0) else panic("enough kept groups have been dropped")
}

fn Publisher.mark_kept(edit self, index: Size) {
  spec before = (old @memory).now()

  proved require @kept_slots.size < @keep and index < @slots.size
  proved require is_occupied(@slots[index].state) and @slots[index].state < layout.kept_mark
  claim @has_set_state(old self, index, old @slots[index].state + layout.kept_mark)
  claim @kept_slots.size == old @kept_slots.size + 1 and @kept_slots[@kept_slots.size - 1] == index
  claim every i in 0..old @kept_slots.size { @kept_slots[i] == (old @kept_slots)[i] }
  claim if M.is_watched {
    every field in 0..before.cell_count(index) {
      @memory.now().value(index, field) == before.value(index, field)
    }
  }

  spec job = @job_for(index)
  proof if M.is_watched { start_job(job, @run, @slots, @space.end) }

  edit slot = @slots[index]
  slot.state += layout.kept_mark
  @memory.store(layout.slot_at(index) + layout.state_at, slot.state)
  @kept_slots.push_back(index)
  proof if M.is_watched {
    end_job(job, @memory.now(), @run, old @slots, @slots, @space.end)
  }
}

fn Publisher.drop_oldest(edit self) {
  proved require @kept_slots.size > 0
  claim @has_only_dropped(old self)
  claim @kept_slots.size == old @kept_slots.size - 1 and @vacant_slots.size > old @vacant_slots.size

  oldest = @kept_slots[0]
  @kept_slots.pop_front()
  prove every i in 0..@kept_slots.size { @kept_slots[i] == (old @kept_slots)[i + 1] }
  @vacate(oldest)
}

// Frees a slot, and the room of the group that's in it.
fn Publisher.vacate(edit self, index: Size) {
  proved require index < @slots.size and is_occupied(@slots[index].state)
  proved require every i in 0..@kept_slots.size { @kept_slots[i] != index }
  claim @has_set_state(old self, index, layout.generation_in(old @slots[index].state) + 1)
  claim identical(@kept_slots, old @kept_slots) and @vacant_slots.size > old @vacant_slots.size
  claim if M.is_watched and layout.is_kept(old @slots[index].state) {
    @changes() == (old self).changes() and (old @memory).now().shows_same(@memory.now())
  }

  spec job = @job_for(index)
  proof if M.is_watched { start_job(job, @run, @slots, @space.end) }

  prove layout.slot_at(index + 1) <= @size()  // So the store is inside the memory.
  edit slot = @slots[index]
  slot.state = next_generation(slot.state)
  @memory.store(layout.slot_at(index) + layout.state_at, slot.state)
  @vacant_slots.push(index)
  @space.release(slot.record, slot.size)
  proof if M.is_watched {
    end_job(job, @memory.now(), @run, old @slots, @slots, @space.end)
  }
}

fn next_generation(state: u64) -> layout.Generation { layout.generation_in(state) + 1 }
