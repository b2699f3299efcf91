// Finding things in the saved rows. The rules and the mutations both use these lookups, so each
// claims what it finds in terms of the rows themselves, with no index.
part of state

// ## Parts and their sizes

pub fn State.part(self, id: PartId) -> Part? {
  claim result == sound.part_at(@cabinets.contents(), id)

  cabinet = try @cabinets.get(id.cabinet_id)
  if cabinet.removed.has(id.number) { return none }
  if 1 <= id.number <= cabinet.parts.size { cabinet.parts[id.number - 1] } else { none }
}

// A part's size and sheet before any correction, which is all that an older entry can have had.
pub fn State.first_cut(self, id: PartId) -> Cut? {
  claim result == sound.first_cut(@cabinets.contents(), id)

  cabinet = try @cabinets.get(id.cabinet_id)
  if cabinet.corrections.first_where(it => it.number == id.number) is some(first) {
    return first.was
  }

  @part(id)?.cut()
}

// The present sizes and sheets of an entry's parts.
pub fn State.cuts_of(self, part_ids: [PartId]) -> List<Cut> {
  claim sound.are_cut_as(@cabinets.contents(), part_ids, result)

  part_ids.map(id => (@part(id) else panic("an entry's parts exist")).cut())
}

// The size and the sheet that an entry shows for the part at this position.
pub fn State.cut_in(self, entry: Entry, at: Int) -> Cut? {
  require 0 <= at < entry.part_ids.size
  claim result == sound.cut_in(@cabinets.contents(), entry, at)

  if entry.is_owed() { return @part(entry.part_ids[at])?.cut() }
  if at < entry.closed_with.size { entry.closed_with[at] } else { @first_cut(entry.part_ids[at]) }
}

// What that part was when the entry began.
pub fn State.began_as(self, entry: Entry, at: Int) -> Cut? {
  require 0 <= at < entry.part_ids.size
  claim result == sound.began_as(@cabinets.contents(), entry, at)

  if at < entry.began_with.size { entry.began_with[at] } else { @first_cut(entry.part_ids[at]) }
}

// ## Sets

pub fn State.set_of(self, id: PartId) -> GrainSet? {
  claim every _, set in @sets.contents() {
    if set.part_ids.has(id) { result == set }
  }

  claim if result is some(found) {
    found.part_ids.has(id) and any _, set in @sets.contents() { set == found }
  }

  @sets.find(it => it.part, id.as_key())?.1
}

// The parts to recut if this one is spoiled, in the order that they're cut.
pub fn State.called_back_with(self, id: PartId) -> List<PartId> {
  claim every _, set in @sets.contents() {
    if set.part_ids.has(id) { result == set.part_ids }
  }

  claim result == [id] or any _, set in @sets.contents() { set.part_ids.has(id) }

  @set_of(id)?.part_ids else [id]
}

// ## The log

pub spec fn State.owes(self, id: PartId) -> Bool {
  any _, entry in @entries.contents() { entry.is_owed() and entry.part_ids.has(id) }
}

pub fn State.owed_entry(self, id: PartId) -> (Int, Entry)? {
  claim (result is not none) == @owes(id)
  claim if result is some((number, entry)) {
    @entries.row(number) == entry and entry.is_owed() and entry.part_ids.has(id)
  }

  @entries.find(it => it.owed_part, id.as_key())
}

// Every entry that's owed, with the one that has waited longest first.
pub fn State.owed_entries(self) -> List<(Int, Entry)> {
  claim every (number, entry) in result { @entries.row(number) == entry and entry.is_owed() }
  claim every number, entry in @entries.contents() {
    if entry.is_owed() {
      any row in result { row.0 == number }
    }
  }

  claim every i in 0..result.size {
    every j in 0..i { result[j].0 < result[i].0 }
  }

  @entries.all_with_key(it => it.status, Status.owed.name).to_list()
}

pub fn State.owes_any(self, part_ids: [PartId]) -> Bool {
  claim result == any id in part_ids { @owes(id) }

  part_ids.any(id => @entries.count_by(it => it.owed_part, id.as_key()) > 0)
}

pub fn State.times_recut(self, id: PartId) -> Int {
  spec recuts =
    @entries.contents().filter((_, entry) => entry.recut is not none and entry.part_ids.has(id))
  claim result == min(recuts.size(), 1 << 50)  // The store counts no higher.

  @entries.count_by(it => it.recut_part, id.as_key())
}

pub spec fn State.was_last_recut_in(self, number: Int, id: PartId) -> Bool {
  @entries.row(number) is some(entry)
    and entry.recut is not none
    and entry.part_ids.has(id)
    and every other_number, other in @entries.contents() {
      other_number <= number or other.recut is none or not other.part_ids.has(id)
    }
}

pub fn State.last_recut(self, id: PartId) -> (Int, Entry)? {
  claim every number: Int { @was_last_recut_in(number, id) == (result?.0 == number) }
  claim if result is some((number, entry)) { @entries.row(number) == entry }

  @entries.all_with_key(it => it.recut_part, id.as_key()).reversed().limit(1).to_list().first()
}

pub fn State.is_in_log(self, cabinet_id: Str) -> Bool {
  claim result == any _, entry in @entries.contents() {
    any id in entry.part_ids { id.cabinet_id == cabinet_id }
  }

  @entries.count_by(it => it.cabinet, cabinet_id) > 0
}

pub fn State.is_in_an_entry(self, id: PartId) -> Bool {
  claim result == any _, entry in @entries.contents() { entry.part_ids.has(id) }

  @entries
    .all_with_key(it => it.cabinet, id.cabinet_id)
    .to_list()
    .any(((_, entry)) => entry.part_ids.has(id))
}
