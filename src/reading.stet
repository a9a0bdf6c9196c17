// What a monitor is given for a group: its values, as numbers of their declared kinds.
import ./description { Field, Kind }
import ./layout { GroupId }

// Counters and gauges are whole numbers, and float gauges are real ones.
pub type Number = whole(i128) | real(F64)

Number is Shown {
  fn text(self) -> Text {
    match self {
      :whole(n) => "{n}"
      :real(x) => "{x}"
    }
  }
}

// A group's values, all from one completed update. It borrows from the monitor.
pub type Reading {
  pub readonly id: GroupId,
  pub readonly name: Str,
  pub readonly fields: [Field],
  words: [u64],
} where words.size == fields.size

internal fn Reading.new(id: GroupId, name: Str, fields: [Field], words: [u64]) -> Reading {
  require words.size == fields.size

  Reading { id, name, fields, words }
}

// Returns the position of the field that has this name.
pub fn Reading.find(self, name: Str) -> Int? { @fields.find_where(field => field.name == name) }

pub fn Reading.value(self, field: Size) -> Number {
  require field < @fields.size

  value_of(@fields[field].kind, @words[field])
}

fn value_of(kind: Kind, word: u64) -> Number {
  match kind {
    :counter => :whole(word)
    :gauge => :whole(Int.wrap(word))
    :float => :real(F64.from_bits(word))
  }
}
