// What a monitor is given for a group: its values, and how they've changed since it last read them.
import ./description { Description, Field, Kind }
import ./layout { GroupId }
import ./view { View }

// Counters and gauges are whole numbers, and float gauges are real ones.
pub type Number = whole(i128) | real(F64)

Number is Shown {
  fn text(self) -> Text {
    match self {
      :whole(n) => "{n}"
      :real(x) => "{x}"
    }
  }
}

// A group's values, all from one completed update. It borrows from the monitor.
pub type Reading {
  pub readonly id: GroupId,
  pub readonly name: Str,
  pub readonly fields: [Field],
  is_clearable: Bool,

  // A word for each of the record's cells, so a clearable group's bases are here too.
  words: [u64],
  earlier_words: [u64],

  // The time since this monitor last read this group, or none if it never has.
  pub readonly elapsed: Duration?,

  // Whether the group has been retired, so that these are its last values.
  pub readonly is_final: Bool,

  // Whether the run keeps retired groups, so that its counters can be billed from.
  is_keeping: Bool,

  // For proofs, where the monitor was before and after it loaded the values.
  start: ProofOnly<View>,
  end: ProofOnly<View>,
} where words.size == layout.cells_for(fields.size, is_clearable), earlier_words.size == words.size
  // The name and fields are this group's, and not those of its slot's or its room's other owners.
  claim if @end.is_sound() {
    @end.history.has_declared(@id, @name, @fields, @is_clearable)
  }
  // The group had all of these values at one moment while they were being loaded.
  claim if @end.is_sound() { @end.history.has_shown(@id, @words, @start.time, @end.time) }
  // A difference is from values that the same group had before that.
  claim if @end.is_sound() and @elapsed is not none {
    @end.history.has_shown(@id, @earlier_words, 0, @start.time)
  }
  // A final reading has the values that the group was kept with, which are its last.
  claim if @end.is_sound() and @is_final { @end.history.has_kept(@id, @words) }

// The values that a monitor has just loaded. For proofs, it has where the monitor was before and
// after that.
internal data Latest { words: [u64], is_final: Bool, start: ProofOnly<View>, end: ProofOnly<View> }

// The group's last reading. If it has had none, `elapsed` is none and the words mean nothing.
internal data Earlier { words: [u64], elapsed: Duration? }

internal fn Reading.new(
  id: GroupId,
  description: Description,
  latest: Latest,
  earlier: Earlier,
  is_keeping: Bool,
) -> Reading {
  spec history = latest.end.history

  require latest.words.size == description.cell_count(), earlier.words.size == latest.words.size
  proved require if latest.end.is_sound() {
    history.has_declared(id, description.name, description.fields, description.is_clearable)
      and history.has_shown(id, latest.words, latest.start.time, latest.end.time)
      and (earlier.elapsed is none or history.has_shown(id, earlier.words, 0, latest.start.time))
      and (not latest.is_final or history.has_kept(id, latest.words))
  }

  Reading {
    id,
    name: description.name,
    fields: description.fields,
    is_clearable: description.is_clearable,
    words: latest.words,
    earlier_words: earlier.words,
    elapsed: earlier.elapsed,
    is_final: latest.is_final,
    is_keeping,
    start: latest.start,
    end: latest.end,
  }
}

// Returns the position of the field that has this name.
pub fn Reading.find(self, name: Str) -> Int? { @fields.find_where(field => field.name == name) }

// Returns a gauge's level, or what has been added to a counter since it was last cleared.
//
// But in a run that keeps retired groups, a counter's first value and its differences have to add
// up to all that it counted. So there, a monitor's first reading of a group leaves out no cleared
// count.
pub fn Reading.value(self, field: Size) -> Number {
  require field < @fields.size

  if @is_keeping and @elapsed is none { return value_of(@fields[field].kind, @words[field]) }
  @since_cleared(field)
}

// The same as `value`, but with no exception for a first reading.
pub fn Reading.since_cleared(self, field: Size) -> Number {
  require field < @fields.size

  base = if @is_clearable { @words[layout.base_cell(field, @fields.size)] } else { 0 }
  value_since(@fields[field].kind, base, @words[field])
}

// Returns how much a value has changed since this monitor last read this group. It's none the first
// time, since the monitor can't tell over how long the value built up. For a counter, it's all that
// was added in between, even if some of that has been cleared.
pub fn Reading.difference(self, field: Size) -> Number? {
  require field < @fields.size

  if @elapsed is none { return none }
  difference_of(@fields[field].kind, @earlier_words[field], @words[field])
}

fn value_of(kind: Kind, word: u64) -> Number {
  match kind {
    :counter => :whole(word)
    :gauge => :whole(Int.wrap(word))
    :float => :real(F64.from_bits(word))
  }
}

// Only a counter can be cleared.
fn value_since(kind: Kind, base: u64, word: u64) -> Number {
  value_of(kind, if kind is :counter { word -% base } else { word })
}

fn difference_of(kind: Kind, earlier: u64, later: u64) -> Number {
  match kind {
    :counter => :whole(later -% earlier)
    :gauge => :whole(i128(Int.wrap(later)) - Int.wrap(earlier))
    :float => :real(F64.from_bits(later) - F64.from_bits(earlier))
  }
}

// A counter's difference is what was added to it, even if it wrapped on the way.
pub proof fn counter_difference_is_exact(start: u64, added: u64) {
  claim difference_of(:counter, start, start +% added) is :whole(n) and n == added
}

// A gauge's difference is exact, even from one end of its range to the other.
pub proof fn gauge_difference_is_exact(from: Int, to: Int) {
  // A lemma's Ints have no limit, unlike those that a server can pass.
  require Int.min_value() <= from <= Int.max_value(), Int.min_value() <= to <= Int.max_value()

  claim value_of(:gauge, u64.wrap(to)) is :whole(n) and n == to
  claim difference_of(:gauge, u64.wrap(from), u64.wrap(to)) is :whole(n) and n == to - from
}

// After a clearing, a counter is what has been added to it since, even if its total wraps.
pub proof fn cleared_counter_is_exact(reading: Reading, field: Size, added: u64) {
  require reading.is_clearable, field < reading.fields.size, reading.fields[field].kind is :counter
  require reading.words[field] == reading.words[reading.fields.size + field] +% added
  claim reading.since_cleared(field) is :whole(n) and n == added
  claim if reading.elapsed is not none or not reading.is_keeping {
    reading.value(field) is :whole(n) and n == added
  }
}

// Whatever its base is, a gauge or a float gauge is at the level that it was given.
pub proof fn clearing_changes_no_gauge(reading: Reading, field: Size) {
  require field < reading.fields.size, reading.fields[field].kind is not :counter

  spec level = value_of(reading.fields[field].kind, reading.words[field])
  claim identical(reading.value(field), level) and identical(reading.since_cleared(field), level)
}

// No clearing takes anything off a bill. In a keeping run, what a reading is billed for brings the
// bill up to the counter's total, whatever its base is.
pub proof fn clearing_changes_no_bill(reading: Reading, field: Size) {
  require reading.is_keeping, field < reading.fields.size, reading.fields[field].kind is :counter

  spec billed = if reading.elapsed is none { 0 } else { reading.earlier_words[field] }
  claim (reading.difference(field) else reading.value(field)) is :whole(n)
    and 0 <= n < 1 << 64
    and (billed + n) % (1 << 64) == reading.words[field]
}
