// What it means for the shop's rows to agree with one another. `State.rules` proves that every
// mutation keeps `is_sound` true, so the screens' claims can rest on it. This reads the rows
// themselves, and none of the indexes or lookups that the mutations use.
import ../share/materials { Stock }
import ../share/parts { Cut, Part, PartId }
import ./entry { Entry }
import ./state { Cabinet, GrainSet, State }

pub spec fn is_sound(db: State) -> Bool {
  (cabinets, sets, entries) = (db.cabinets.contents(), db.sets.contents(), db.entries.contents())
  cabinets_have_kitchens(db)
    and sets_fit_one_sheet(cabinets, sets)
    and sets_are_apart(sets)
    and are_numbered(db)
    and entries_are_well_formed(cabinets, entries)
    and owes_whole_sets(sets, entries)
    and owes_each_part_once(entries)
}

pub proof fn a_new_shop_is_sound() { claim is_sound(State {}) }

pub spec fn part_at(cabinets: SpecMap<Text, Cabinet>, id: PartId) -> Part? {
  cabinet = try cabinets.get(id.cabinet_id)
  if cabinet.removed.has(id.number) { return none }
  if 1 <= id.number <= cabinet.parts.size { cabinet.parts[id.number - 1] } else { none }
}

// These are the parts' present sizes and sheets, in their order.
pub spec fn are_cut_as(cabinets: SpecMap<Text, Cabinet>, ids: [PartId], cuts: [Cut]) -> Bool {
  cuts.size == ids.size and every i in 0..ids.size { part_at(cabinets, ids[i])?.cut() == cuts[i] }
}

pub spec fn first_cut(cabinets: SpecMap<Text, Cabinet>, id: PartId) -> Cut? {
  cabinet = try cabinets.get(id.cabinet_id)
  if cabinet.corrections.first_where(it => it.number == id.number) is some(first) {
    return first.was
  }

  part_at(cabinets, id)?.cut()
}

// What an entry has to show for the part at this position. One that closed without saving its sizes
// did so before any part was corrected.
pub spec fn cut_in(cabinets: SpecMap<Text, Cabinet>, entry: Entry, at: Int) -> Cut? {
  id = try entry.part_ids.get(at)
  if entry.is_owed() { return part_at(cabinets, id)?.cut() }
  if at < entry.closed_with.size { entry.closed_with[at] } else { first_cut(cabinets, id) }
}

// What that part was when the entry began.
pub spec fn began_as(cabinets: SpecMap<Text, Cabinet>, entry: Entry, at: Int) -> Cut? {
  id = try entry.part_ids.get(at)
  if at < entry.began_with.size { entry.began_with[at] } else { first_cut(cabinets, id) }
}

spec fn are_different(ids: [PartId]) -> Bool {
  every i in 0..ids.size {
    every j in 0..i { ids[i] != ids[j] }
  }
}

// ## Cabinets and sets

pub spec fn cabinets_have_kitchens(db: State) -> Bool {
  every _, cabinet in db.cabinets.contents() { db.kitchens.row(cabinet.kitchen_id) is not none }
}

pub spec fn sets_fit_one_sheet(
  cabinets: SpecMap<Text, Cabinet>,
  sets: SpecMap<Text, GrainSet>,
) -> Bool {
  every _, set in sets { fits_one_sheet(cabinets, set) }
}

// A set is two or more different fronts, all from its kitchen and of one kind of sheet.
pub spec fn fits_one_sheet(cabinets: SpecMap<Text, Cabinet>, set: GrainSet) -> Bool {
  set.part_ids.size >= 2
    and are_different(set.part_ids)
    and part_at(cabinets, set.part_ids[0]) is some(first)
    and every id in set.part_ids { is_grained_front(cabinets, id, set.kitchen_id, first.stock) }
}

pub spec fn is_grained_front(
  cabinets: SpecMap<Text, Cabinet>,
  id: PartId,
  kitchen_id: Str,
  stock: Stock,
) -> Bool {
  part_at(cabinets, id) is some(part)
    and part.is_front()
    and part.stock == stock
    and stock.material.has_grain
    and cabinets.get(id.cabinet_id)?.kitchen_id == kitchen_id
}

// A front is in one set at most.
pub spec fn sets_are_apart(sets: SpecMap<Text, GrainSet>) -> Bool {
  every key, set in sets {
    every other_key, other in sets {
      key == other_key or every id in set.part_ids { not other.part_ids.has(id) }
    }
  }
}

// ## The log

// The numbers run from 1 with no gaps, so the next one is always free.
pub spec fn are_numbered(db: State) -> Bool {
  every number, _ in db.entries.contents() { 1 <= number <= db.entries.count_in(:all) }
}

pub spec fn entries_are_well_formed(
  cabinets: SpecMap<Text, Cabinet>,
  entries: SpecMap<Int, Entry>,
) -> Bool {
  every _, entry in entries {
    are_alike(cabinets, entry.part_ids)
      and has_one_sheet(cabinets, entry)
      and has_own_reports(entry)
  }
}

// The screens take an entry's kitchen and whether it's sprayed from its first part.
pub spec fn are_alike(cabinets: SpecMap<Text, Cabinet>, ids: [PartId]) -> Bool {
  ids.size >= 1 and are_different(ids) and every id in ids { is_like(cabinets, id, ids[0]) }
}

pub spec fn is_like(cabinets: SpecMap<Text, Cabinet>, id: PartId, first_id: PartId) -> Bool {
  part_at(cabinets, id) is some(part)
    and part_at(cabinets, first_id) is some(first)
    and part.is_front() == first.is_front()
    and cabinets.get(id.cabinet_id)?.kitchen_id == cabinets.get(first_id.cabinet_id)?.kitchen_id
}

// They take its sheet from that part too. Once it has closed, its parts may go their own ways.
pub spec fn has_one_sheet(cabinets: SpecMap<Text, Cabinet>, entry: Entry) -> Bool {
  every at in 0..entry.part_ids.size {
    cut_in(cabinets, entry, at)?.stock == cut_in(cabinets, entry, 0)?.stock
  }
}

// An entry has a report, and each one, even if it joined later, is on one of the entry's parts.
pub spec fn has_own_reports(entry: Entry) -> Bool {
  entry.reports.size >= 1 and every report in entry.reports { entry.part_ids.has(report.part_id) }
}

// A closed entry is left out, since its set may have been undone since.
pub spec fn owes_whole_sets(sets: SpecMap<Text, GrainSet>, entries: SpecMap<Int, Entry>) -> Bool {
  every _, entry in entries {
    if entry.is_owed() { is_whole(sets, entry.part_ids) }
  }
}

// These are one set's fronts in their order, or else a single part that's in no set.
pub spec fn is_whole(sets: SpecMap<Text, GrainSet>, ids: [PartId]) -> Bool {
  (any _, set in sets { set.part_ids == ids })
    or (ids.size == 1 and every _, set in sets { not set.part_ids.has(ids[0]) })
}

// No part is in two owed entries. `are_alike` says that none is twice in one.
pub spec fn owes_each_part_once(entries: SpecMap<Int, Entry>) -> Bool {
  every number, entry in entries {
    every other_number, other in entries {
      if number != other_number and entry.is_owed() and other.is_owed() {
        every id in entry.part_ids { not other.part_ids.has(id) }
      }
    }
  }
}

// ## In the brief's words

// They're the same part, or two fronts of one set.
pub spec fn are_cut_together(db: State, id: PartId, other: PartId) -> Bool {
  id == other
    or any _, set in db.sets.contents() { set.part_ids.has(id) and set.part_ids.has(other) }
}

// A report is open until it's withdrawn or its entry is recut.
pub spec fn is_needed(db: State, id: PartId) -> Bool {
  any _, entry in db.entries.contents() {
    entry.recut is none and any report in entry.reports {
      report.withdrawn is none and are_cut_together(db, report.part_id, id)
    }
  }
}

// So a withdrawal releases just the parts that no other open report needs, and no good part is
// recut without a report on its set.
pub proof fn owes_just_what_open_reports_need(db: State, id: PartId) {
  require is_sound(db)
  claim db.owes(id) == is_needed(db, id)
}

// Whether an entry had closed before this change or closes in it, it goes on showing the sizes and
// the sheet that it showed before.
pub spec fn keeps_closed_cuts(before: State, after: State) -> Bool {
  every number, was in before.entries.contents() {
    after.entries.row(number) is some(now)
      and (now.is_owed() or every at in 0..was.part_ids.size {
        cut_in(after.cabinets.contents(), now, at) == cut_in(before.cabinets.contents(), was, at)
      })
  }
}
