// What carries the saved rows' rules through a change of a cabinet's fronts.
part of fronts

// The fronts among the first `done` parts are on the chosen sheet, and the rest is as it was.
pub spec fn has_moved(was: Cabinet, now: Cabinet, chosen: Sheet, done: Int) -> Bool {
  now == Cabinet { ..was, parts: now.parts, corrections: now.corrections }
    and now.parts.size == was.parts.size
    and every i, part in was.parts {
      is_moved = i < done and was.has_front(i + 1)
      now.parts[i] == Part {
        ..part,
        stock: if is_moved { chosen.in_place_of(part.stock) } else { part.stock },
      }
    }
}

// An entry from before corrections shows these.
pub spec fn keeps_first_cuts(was: Cabinet, now: Cabinet) -> Bool {
  every number: Int { first_cut(now, number) == first_cut(was, number) }
}

spec fn first_cut(cabinet: Cabinet, number: Int) -> Cut? {
  if cabinet.corrections.first_where(it => it.number == number) is some(first) { return first.was }
  if cabinet.removed.has(number) { none } else { cabinet.parts.get(number - 1)?.cut() }
}

// A set's fronts all move or all stay, and an owed entry is one whole set or one part. A closed
// entry has sizes and a sheet of its own.
pub proof fn stays_sound(before: State, after: State, cabinet_id: Str, chosen: Sheet) {
  spec (was, now) = (before.cabinets.contents(), after.cabinets.contents())

  require sound.is_sound(before)
  require every id: PartId {
    if is_front_of(before, cabinet_id, id) {
      sound.part_at(was, id) is some(part)
        and sound.part_at(now, id) == Part { ..part, stock: chosen.in_place_of(part.stock) }
        and (is_on(part, chosen) or can_follow(before, id, chosen.material))
    } else {
      sound.part_at(now, id) == sound.part_at(was, id)
    }
  }

  require every id: PartId { sound.first_cut(now, id) == sound.first_cut(was, id) }
  require every id: Text { now.get(id)?.kitchen_id == was.get(id)?.kitchen_id }

  claim sound.sets_fit_one_sheet(now, before.sets.contents())
  claim sound.entries_are_well_formed(now, before.entries.contents())

  prove sound.sets_fit_one_sheet(now, before.sets.contents())
  prove every _, entry in before.entries.contents() { sound.are_alike(now, entry.part_ids) }
  prove every _, entry in before.entries.contents() { sound.has_one_sheet(now, entry) }
}
