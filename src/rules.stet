// The condition of each rule in `State.rules`, in the same order. These are written apart from the
// mutations on purpose, so that one slip can't change both. Most look at each row that has changed.
// `was` is that row before the change, or none if it's new, and `now` is the row after it, or none
// if it's been removed.
import unicode
import ../share/parts { Cut, Part, PartId }
import ./entry { Entry, Report, Signature }
import ./roles { Role }
import ./state { Cabinet, State }

// `rank` is the role of whoever made it.
pub data Change { before: read State, after: read State, rank: Int, made: Signature }

fn Change.is_by(self, role: Role) -> Bool { @rank == role.rank() }

pub fn Change.may_set_names(self) -> Bool {
  @is_by(:foreman) or @after.names.all_changes(@before.names, (id, _, _) => id == @made.user_id)
}

// ## Kitchens and sets

pub fn Change.may_set_up(self) -> Bool {
  @is_by(:foreman)
    or (@after.kitchens.all_changes(@before.kitchens, (_, _, _) => false)
      and @after.cabinets.all_changes(@before.cabinets, (_, _, _) => false)
      and @after.sets.all_changes(@before.sets, (_, _, _) => false))
}

pub fn Change.keeps_materials(self) -> Bool {
  @after.kitchens.all_changes(@before.kitchens, (_, was, now) => {
    was is none or now is none or now?.finish == was?.finish
  })
}

// Older data may have two kitchens of one name, so only a name that's new to its kitchen is tested.
pub fn Change.takes_no_others_name(self) -> Bool {
  @after.kitchens.all_changes(@before.kitchens, (id, was, now) => {
    kitchen = now else return true
    key = unicode.name_key(kitchen.name)
    if was is some(earlier) and unicode.name_key(earlier.name) == key { return true }
    rows = @after.kitchens.all().to_list()
    rows.all(((other_id, other)) => other_id == id or unicode.name_key(other.name) != key)
  })
}

pub fn Change.keeps_owed_sets(self) -> Bool {
  @after.sets.all_old_rows(@before.sets, set => not @before.owes_any(set.part_ids))
    and @after.sets.all_new_values(
      @before.sets,
      set => set.part_ids,
      ids => not @before.owes_any(ids),
    )
}

// ## Cabinets and their parts

pub fn Change.keeps_cabinets_in_log(self) -> Bool {
  @after.cabinets.all_changes(@before.cabinets, (id, was, now) => {
    is_same_cabinet(was, now) or not @after.is_in_log(id)
  })
}

fn is_same_cabinet(was: Cabinet?, now: Cabinet?) -> Bool {
  earlier = was else return true
  later = now else return false
  later.kitchen_id == earlier.kitchen_id
    and later.code == earlier.code
    and later.plan == earlier.plan
}

// Every part stays in its place, and only its size and its sheet may change. A removal is for good.
pub fn Change.keeps_numbers(self) -> Bool {
  @after.cabinets.all_changes(@before.cabinets, (_, was, now) => {
    (some(earlier), some(later)) = (was, now) else return true
    if later.parts.size < earlier.parts.size or not later.removed.starts_with(earlier.removed) {
      return false
    }

    for i, part in earlier.parts {
      if part != Part { ..later.parts[i], size: part.size, stock: part.stock } { return false }
    }

    true
  })
}

pub fn Change.removes_only_idle_extras(self) -> Bool {
  @after.cabinets.all_changes(@before.cabinets, (cabinet_id, was, now) => {
    later = now else return true
    gone = Set.of(was?.removed else [])
    later.removed.all(number => {
      id = PartId { cabinet_id, number }
      gone.has(number)
        or (1 <= number <= later.parts.size
          and later.parts[number - 1].is_extra()
          and not @after.is_in_an_entry(id)
          and @after.set_of(id) is none)
    })
  })
}

pub fn Change.records_each_correction(self) -> Bool {
  @after.cabinets.all_changes(
    @before.cabinets,
    (_, was, now) => records_corrections(was, now, @made),
  )
}

// A change adds one true record for each part that it corrects, after the cabinet's others.
pub fn records_corrections(was: Cabinet?, now: Cabinet?, signature: Signature) -> Bool {
  later = now else return true
  earlier = was else return later.corrections.is_empty()
  if not later.corrections.starts_with(earlier.corrections) { return false }
  added = later.corrections[earlier.corrections.size..]
  kept = min(earlier.parts.size, later.parts.size)
  for i in 0..kept {
    is_changed = earlier.parts[i].cut() != later.parts[i].cut()
    if added.count(it => it.number == i + 1) != (if is_changed { 1 } else { 0 }) { return false }
  }

  added.all(record => {
    1 <= record.number <= kept
      and record.was == earlier.parts[record.number - 1].cut()
      and record.now == later.parts[record.number - 1].cut()
      and record.made == signature
  })
}

// ## The log

pub fn Change.starts_whole_sets(self) -> Bool {
  @after.entries.all_changes(@before.entries, (_, was, now) => {
    added = now else return true
    was is not none
      or (added.reports is [first] and added.part_ids == @after.called_back_with(first.part_id))
  })
}

// No entry is removed or changes its parts, and one that's recut or released isn't touched at all.
pub fn Change.keeps_history(self) -> Bool {
  @after.entries.all_changes(@before.entries, (_, was, now) => {
    earlier = was else return true
    earlier.is_owed() and now?.part_ids == earlier.part_ids
  })
}

// An entry takes its parts' sizes and sheets when it begins, and again when it closes.
pub fn Change.records_cuts(self) -> Bool {
  @after.entries.all_changes(@before.entries, (_, was, now) => {
    entry = now else return true
    began_truly = if was is some(earlier) {
      entry.began_with == earlier.began_with
    } else {
      are_cut_as(@after, entry.part_ids, entry.began_with)
    }

    began_truly and (entry.is_owed() or are_cut_as(@after, entry.part_ids, entry.closed_with))
  })
}

fn are_cut_as(db: State, ids: [PartId], cuts: [Cut]) -> Bool {
  if cuts.size != ids.size { return false }
  for i, id in ids {
    if db.part(id)?.cut() != cuts[i] { return false }
  }

  true
}

// A report is made in its author's own name. After that, all that can happen to it is a withdrawal.
pub fn Change.keeps_reports(self) -> Bool {
  @after.entries.all_changes(@before.entries, (_, was, now) => {
    (earlier, later) = (reports_in(was), reports_in(now))
    if later.size < earlier.size { return false }
    for i, report in later {
      is_honest = if i < earlier.size {
        report == earlier[i]
          or (earlier[i].stands() and report == Report { ..earlier[i], withdrawn: @made })
      } else {
        report.made == @made and report.stands()
      }

      if not is_honest { return false }
    }

    true
  })
}

pub fn Change.may_withdraw(self) -> Bool {
  @is_by(:foreman) or @after.entries.all_changes(@before.entries, (_, was, now) => {
    (earlier, later) = (reports_in(was), reports_in(now))
    for i in 0..min(earlier.size, later.size) {
      if later[i].withdrawn != earlier[i].withdrawn and earlier[i].made.user_id != @made.user_id {
        return false
      }
    }

    true
  })
}

fn reports_in(entry: Entry?) -> List<Report> { entry?.reports else [] }

pub fn Change.may_recut(self) -> Bool {
  @after.entries.all_changes(@before.entries, (_, was, now) => {
    now?.recut == was?.recut or (@is_by(:sawyer) and was is not none and now?.recut == @made)
  })
}
