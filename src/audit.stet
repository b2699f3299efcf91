// Tests at run time what sound.stet defines. The proofs cover this build's changes, and this covers
// the rows that it starts with, which another release or a backup may have supplied.
import ../share/parts { PartId }
import ./sound
import ./state { GrainSet, State }

pub fn is_sound(db: State) -> Bool {
  claim result == sound.is_sound(db)

  cabinets_have_kitchens(db) and sets_fit_one_sheet(db) and sets_are_apart(db)
}

fn cabinets_have_kitchens(db: State) -> Bool {
  claim result == sound.cabinets_have_kitchens(db)

  db.cabinets.all().to_list().all(((_, cabinet)) => db.kitchens.has(cabinet.kitchen_id))
}

fn sets_fit_one_sheet(db: State) -> Bool {
  claim result == sound.sets_fit_one_sheet(db)

  db.sets.all().to_list().all(((_, set)) => fits_one_sheet(db, set))
}

fn sets_are_apart(db: State) -> Bool {
  claim result == sound.sets_are_apart(db)

  db.sets.all().to_list().all(((key, set)) => set.part_ids.all(id => is_only_in(db, id, key)))
}

fn is_only_in(db: State, id: PartId, set_id: Str) -> Bool {
  claim result == every key, set in db.sets.contents() { key == set_id or not set.part_ids.has(id) }

  db.sets.all_with_key(it => it.part, id.as_key()).keys().all(key => key == set_id)
}

fn fits_one_sheet(db: State, set: GrainSet) -> Bool {
  claim result == sound.fits_one_sheet(db, set)

  if set.part_ids.size < 2 or Set.of(set.part_ids).size < set.part_ids.size { return false }
  first = db.part(set.part_ids[0]) else return false
  first.stock.material.has_grain and set.part_ids.all(id => {
    db.part(id) is some(part)
      and part.is_front()
      and part.stock == first.stock
      and db.cabinets.get(id.cabinet_id)?.kitchen_id == set.kitchen_id
  })
}
