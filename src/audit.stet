// Tests at run time what sound.stet defines. The proofs cover this build's changes, and this covers
// the rows that it starts with, if they were saved by a build that had other rules or tables.
import ../share/parts { PartId }
import ./entry { Entry }
import ./sound
import ./state { GrainSet, State }

// The first rule that the rows break, as the server's log should name it.
pub fn broken_rule(db: State) -> Literal? {
  claim (result is none) == sound.is_sound(db)

  if not cabinets_have_kitchens(db) { return "a cabinet's kitchen exists" }
  if not sets_fit_one_sheet(db) { return "a set's fronts exist, and can share a sheet" }
  if not sets_are_apart(db) { return "a front is in one set at most" }
  if not are_numbered(db) { return "the log's numbers have no gaps" }
  if not entries_are_well_formed(db) {
    return "an entry's parts are alike, and its reports are on them"
  }

  if not owes_whole_sets(db) { return "a set is owed whole" }
  if not owes_each_part_once(db) { return "a part is owed only once" }
  none
}

fn cabinets_have_kitchens(db: State) -> Bool {
  claim result == sound.cabinets_have_kitchens(db)

  db.cabinets.all().to_list().all(((_, cabinet)) => db.kitchens.has(cabinet.kitchen_id))
}

fn sets_fit_one_sheet(db: State) -> Bool {
  claim result == sound.sets_fit_one_sheet(db.cabinets.contents(), db.sets.contents())

  db.sets.all().to_list().all(((_, set)) => fits_one_sheet(db, set))
}

fn sets_are_apart(db: State) -> Bool {
  claim result == sound.sets_are_apart(db.sets.contents())

  rows = db.sets.all().to_list()

  // The walk misses no set. Saying so makes the proof quicker.
  prove every key, set in db.sets.contents() {
    any row in rows { row.0 == key and row.1 == set }
  }

  rows.all(((key, set)) => set.part_ids.all(id => is_only_in(db, id, key)))
}

fn is_only_in(db: State, id: PartId, set_id: Str) -> Bool {
  claim result == every key, set in db.sets.contents() { key == set_id or not set.part_ids.has(id) }

  db.sets.all_with_key(it => it.part, id.as_key()).keys().all(key => key == set_id)
}

fn fits_one_sheet(db: State, set: GrainSet) -> Bool {
  claim result == sound.fits_one_sheet(db.cabinets.contents(), set)

  if set.part_ids.size < 2 or Set.of(set.part_ids).size < set.part_ids.size { return false }
  first = db.part(set.part_ids[0]) else return false
  first.stock.material.has_grain and set.part_ids.all(id => {
    db.part(id) is some(part)
      and part.is_front()
      and part.stock == first.stock
      and db.cabinets.get(id.cabinet_id)?.kitchen_id == set.kitchen_id
  })
}

fn are_numbered(db: State) -> Bool {
  claim result == sound.are_numbered(db)

  count = db.entries.size()
  db.entries.all().to_list().all(((number, _)) => 1 <= number <= count)
}

fn entries_are_well_formed(db: State) -> Bool {
  claim result == sound.entries_are_well_formed(db.cabinets.contents(), db.entries.contents())

  rows = db.entries.all().to_list()

  // The walk misses no entry. Saying so makes the proof quicker.
  prove every _, entry in db.entries.contents() {
    any row in rows { row.1 == entry }
  }

  rows.all(
    ((_, entry)) => are_alike(db, entry.part_ids)
      and has_one_sheet(db, entry)
      and has_own_reports(entry)
  )
}

fn are_alike(db: State, ids: [PartId]) -> Bool {
  claim result == sound.are_alike(db.cabinets.contents(), ids)

  if ids.is_empty() or Set.of(ids).size < ids.size { return false }
  first = db.part(ids[0]) else return false
  kitchen_id = db.cabinets.get(ids[0].cabinet_id)?.kitchen_id
  ids.all(id => {
    db.part(id) is some(part)
      and part.is_front() == first.is_front()
      and db.cabinets.get(id.cabinet_id)?.kitchen_id == kitchen_id
  })
}

fn has_one_sheet(db: State, entry: Entry) -> Bool {
  claim result == sound.has_one_sheet(db.cabinets.contents(), entry)

  for at in 1..entry.part_ids.size {
    if db.cut_in(entry, at)?.stock != db.cut_in(entry, 0)?.stock { return false }
  }

  true
}

fn has_own_reports(entry: Entry) -> Bool {
  claim result == sound.has_own_reports(entry)

  not entry.reports.is_empty() and entry.reports.all(report => entry.part_ids.has(report.part_id))
}

fn owes_whole_sets(db: State) -> Bool {
  claim if sound.entries_are_well_formed(db.cabinets.contents(), db.entries.contents()) {
    result == sound.owes_whole_sets(db.sets.contents(), db.entries.contents())
  }

  db.entries.all()
    .to_list()
    .all(((_, entry)) => not entry.is_owed() or is_whole(db, entry.part_ids))
}

fn is_whole(db: State, ids: [PartId]) -> Bool {
  claim result == (ids.size >= 1 and sound.is_whole(db.sets.contents(), ids))

  first = ids.first() else return false
  db.called_back_with(first) == ids
}

fn owes_each_part_once(db: State) -> Bool {
  claim result == sound.owes_each_part_once(db.entries.contents())

  db.entries.all().to_list().all(((number, entry)) => {
    not entry.is_owed() or entry.part_ids.all(id => is_only_owed_in(db, id, number))
  })
}

fn is_only_owed_in(db: State, id: PartId, number: Int) -> Bool {
  claim result == every other_number, other in db.entries.contents() {
    other_number == number or not (other.is_owed() and other.part_ids.has(id))
  }

  db.entries.all_with_key(it => it.owed_part, id.as_key()).keys().all(other => other == number)
}
