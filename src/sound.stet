// What it means for the shop's rows to agree with one another. `State.rules` proves that every
// mutation keeps `is_sound` true, so the screens' claims can rest on it.
import ../share/materials { Stock }
import ../share/parts { PartId }
import ./state { GrainSet, State }

pub spec fn is_sound(db: State) -> Bool {
  cabinets_have_kitchens(db) and sets_fit_one_sheet(db) and sets_are_apart(db)
}

pub proof fn a_new_shop_is_sound() { claim is_sound(State {}) }

// ## Cabinets and sets

pub spec fn cabinets_have_kitchens(db: State) -> Bool {
  every _, cabinet in db.cabinets.contents() { db.kitchens.row(cabinet.kitchen_id) is not none }
}

pub spec fn sets_fit_one_sheet(db: State) -> Bool {
  every _, set in db.sets.contents() { fits_one_sheet(db, set) }
}

// A set is two or more different fronts, all from its kitchen and of one kind of sheet.
pub spec fn fits_one_sheet(db: State, set: GrainSet) -> Bool {
  set.part_ids.size >= 2
    and are_different(set.part_ids)
    and db.part(set.part_ids[0]) is some(first)
    and every id in set.part_ids { is_grained_front(db, id, set.kitchen_id, first.stock) }
}

pub spec fn is_grained_front(db: State, id: PartId, kitchen_id: Str, stock: Stock) -> Bool {
  db.part(id) is some(part)
    and part.is_front()
    and part.stock == stock
    and stock.material.has_grain
    and db.cabinets.row(id.cabinet_id)?.kitchen_id == kitchen_id
}

// A front is in one set at most.
pub spec fn sets_are_apart(db: State) -> Bool {
  every key, set in db.sets.contents() {
    every other_key, other in db.sets.contents() {
      key == other_key or every id in set.part_ids { not other.part_ids.has(id) }
    }
  }
}

spec fn are_different(ids: [PartId]) -> Bool {
  every i in 0..ids.size {
    every j in 0..i { ids[i] != ids[j] }
  }
}
