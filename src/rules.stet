// What `State.rules` asks of each row that changes. These are written apart from the mutations on
// purpose, so that one slip can't change both. `was` is the row before the change, or none if it's
// new, and `now` is the row after it, or none if it's been removed.
import unicode
import ../share/parts { Cut, Part, PartId }
import ./entry { Entry, Report, Signature }
import ./state { Cabinet, Kitchen, State }

// Older data may have two kitchens of one name, so only a name that's new to its kitchen is tested.
pub fn takes_no_others_name(db: State, id: Str, was: Kitchen?, now: Kitchen?) -> Bool {
  kitchen = now else return true
  key = unicode.name_key(kitchen.name)
  if was is some(earlier) and unicode.name_key(earlier.name) == key { return true }
  rows = db.kitchens.all().to_list()
  rows.all(((other_id, other)) => other_id == id or unicode.name_key(other.name) != key)
}

pub fn is_same_cabinet(was: Cabinet?, now: Cabinet?) -> Bool {
  earlier = was else return true
  later = now else return false
  later.kitchen_id == earlier.kitchen_id
    and later.code == earlier.code
    and later.plan == earlier.plan
}

// Every part stays in its place, and only its size and its sheet may change. A removal is for good.
pub fn keeps_numbers(was: Cabinet?, now: Cabinet?) -> Bool {
  (some(earlier), some(later)) = (was, now) else return true
  if later.parts.size < earlier.parts.size or not later.removed.starts_with(earlier.removed) {
    return false
  }

  for i, part in earlier.parts {
    if part != Part { ..later.parts[i], size: part.size, stock: part.stock } { return false }
  }

  true
}

pub fn removes_only_idle_extras(db: State, cabinet_id: Str, was: Cabinet?, now: Cabinet?) -> Bool {
  later = now else return true
  gone = Set.of(was?.removed else [])
  later.removed.all(number => {
    id = PartId { cabinet_id, number }
    gone.has(number)
      or (1 <= number <= later.parts.size
        and later.parts[number - 1].is_extra()
        and not db.is_in_an_entry(id)
        and db.set_of(id) is none)
  })
}

// A change adds one true record for each part that it corrects, after the cabinet's others.
pub fn records_corrections(was: Cabinet?, now: Cabinet?, signature: Signature) -> Bool {
  later = now else return true
  earlier = was else return later.corrections.is_empty()
  if not later.corrections.starts_with(earlier.corrections) { return false }
  added = later.corrections[earlier.corrections.size..]
  kept = min(earlier.parts.size, later.parts.size)
  for i in 0..kept {
    is_changed = earlier.parts[i].cut() != later.parts[i].cut()
    if added.count(it => it.number == i + 1) != (if is_changed { 1 } else { 0 }) { return false }
  }

  added.all(record => {
    1 <= record.number <= kept
      and record.was == earlier.parts[record.number - 1].cut()
      and record.now == later.parts[record.number - 1].cut()
      and record.made == signature
  })
}

pub fn starts_with_whole_set(db: State, was: Entry?, now: Entry?) -> Bool {
  added = now else return true
  was is not none
    or (added.reports is [first] and added.part_ids == db.called_back_with(first.part_id))
}

// No entry is removed or changes its parts, and one that's recut or released isn't touched at all.
pub fn keeps_history(was: Entry?, now: Entry?) -> Bool {
  earlier = was else return true
  earlier.is_owed() and now?.part_ids == earlier.part_ids
}

// An entry takes its parts' sizes and sheets when it begins, and again when it closes.
pub fn records_cuts(db: State, was: Entry?, now: Entry?) -> Bool {
  entry = now else return true
  began_truly = if was is some(earlier) {
    entry.began_with == earlier.began_with
  } else {
    are_cut_as(db, entry.part_ids, entry.began_with)
  }

  began_truly and (entry.is_owed() or are_cut_as(db, entry.part_ids, entry.closed_with))
}

fn are_cut_as(db: State, ids: [PartId], cuts: [Cut]) -> Bool {
  if cuts.size != ids.size { return false }
  for i, id in ids {
    if db.part(id)?.cut() != cuts[i] { return false }
  }

  true
}

// A report is made in its author's own name. After that, all that can happen to it is a withdrawal.
pub fn keeps_reports(was: Entry?, now: Entry?, signature: Signature) -> Bool {
  (earlier, later) = (reports_in(was), reports_in(now))
  if later.size < earlier.size { return false }
  for i, report in later {
    is_honest = if i < earlier.size {
      report == earlier[i]
        or (earlier[i].stands() and report == Report { ..earlier[i], withdrawn: signature })
    } else {
      report.made == signature and report.stands()
    }

    if not is_honest { return false }
  }

  true
}

pub fn withdraws_only_own(was: Entry?, now: Entry?, user_id: Str) -> Bool {
  (earlier, later) = (reports_in(was), reports_in(now))
  for i in 0..min(earlier.size, later.size) {
    if later[i].withdrawn != earlier[i].withdrawn and earlier[i].made.user_id != user_id {
      return false
    }
  }

  true
}

fn reports_in(entry: Entry?) -> List<Report> { entry?.reports else [] }
