// Bills from a counter, and survives the monitor's restarts. The publisher has to keep retired
// groups, or a first value would leave out what was cleared.
import json { Json }
import statblock { Field, GroupId, Reading }

// All that has to be saved: a mark for each slot, which that slot's next group replaces.
pub data Billed is Json { counter: Text, marks: Map<Size, Mark> = Map() }

// An id alone won't do, since damage can show a false group under a later one's id.
pub data Mark { id: GroupId, name: Text, fields: List<Field>, total: u64 }

// Call this with every reading, and add what it returns to that site's bill.
pub fn Billed.charge(edit self, site: Reading) -> u64 {
  field = site.fields.find_where(one => one.name == @counter and one.kind is :counter) else return 0
  number = site.difference(field) else site.value(field)
  :whole(count) = number else panic("a counter is a whole number")

  var billed = u64(0)
  if @marks.get(site.id.slot) is some(mark) and mark.id == site.id {
    if mark.name == site.name and mark.fields == site.fields { billed = mark.total }
  }

  // A monitor's first value is the whole total, some of which an earlier monitor may have billed.
  total = if site.elapsed is none { u64(count) } else { billed +% u64(count) }
  @marks[site.id.slot] = Mark { id: site.id, name: site.name, fields: site.fields, total }
  total -% billed
}
