// README.md's way to bill.
import json { Json }
import statblock { Reading }

// What has been billed of one counter.
pub data Billed is Json { counter: Text }

// Call this with every reading, and add what it returns to that site's bill.
pub fn Billed.charge(edit self, site: Reading) -> u64 {
  field = site.fields.find_where(one => one.name == @counter and one.kind is :counter) else return 0
  number = site.difference(field) else site.value(field)
  :whole(count) = number else panic("a counter is a whole number")
  u64(count)
}
