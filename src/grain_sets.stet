// How the foreman says which fronts are cut in sequence from one sheet.
import calls
import server/backend { Tx }
import ../share/materials { Stock }
import ../share/parts { PartId }
import ./access
import ./sound
import ./state { GrainSet, State }

// The fronts are given in the order that they're cut.
export mutation add(edit db: State, edit tx: Tx, part_ids: List<PartId>) {
  // The set is saved as it was tapped, and the others are kept.
  claim if succeeds {
    (any _, set in db.sets.contents() { set.part_ids == part_ids })
      and (every key, set in (old db).sets.contents() { db.sets.row(key) == set })
      and every key, set in db.sets.contents() {
        set.part_ids == part_ids or (old db).sets.row(key) == set
      }
  }

  claim if succeeds {
    every id in part_ids { not (old db).owes(id) }
  }

  claim if succeeds and sound.is_sound(old db) { sound.is_sound(db) }

  access.permit(tx.role, :set_up_kitchens)
  if part_ids.size < 2 or Set.of(part_ids).size < part_ids.size {
    fail calls.invalid("Choose two or more different fronts.")
  }

  kitchen_id = access.cabinet(db, part_ids[0].cabinet_id).kitchen_id
  stock = access.part(db, part_ids[0]).stock
  for done, id in part_ids {
    invariant every front in part_ids[..done] {
      sound.is_grained_front(db.cabinets.contents(), front, kitchen_id, stock)
    }

    invariant every front in part_ids[..done] {
      every _, set in db.sets.contents() { not set.part_ids.has(front) }
    }

    check_can_match(db, kitchen_id, stock, id)
  }

  prove every i in 0..part_ids.size {
    every j in 0..i { part_ids[i] != part_ids[j] }
  }

  check_none_owed(db, part_ids)
  db.sets.insert(tx.new_id(), GrainSet { kitchen_id, part_ids })
}

// A kitchen's fronts start out on one kind of sheet, but any may have been corrected to another.
fn check_can_match(db: State, kitchen_id: Str, stock: Stock, id: PartId) {
  claim succeeds
    == (sound.is_grained_front(db.cabinets.contents(), id, kitchen_id, stock)
      and db.set_of(id) is none)

  (cabinet, part) = (access.cabinet(db, id.cabinet_id), access.part(db, id))
  obstacle = if cabinet.kitchen_id != kitchen_id {
    "is in another kitchen"
  } else if not part.is_front() {
    "isn't a door or a drawer front"
  } else if not part.stock.material.has_grain {
    "has no grain to match"
  } else if part.stock != stock {
    "is cut from another kind of sheet"
  } else if db.set_of(id) is not none {
    "is already in a set"
  } else {
    return
  }

  fail calls.invalid("{access.part_label(db, id)} {obstacle}.")
}

// Otherwise the sawyer would have an entry for something other than the whole set.
fn check_none_owed(db: State, part_ids: [PartId]) {
  claim if succeeds {
    every _, entry in db.entries.contents() {
      if entry.is_owed() {
        every id in entry.part_ids { not part_ids.has(id) }
      }
    }
  }

  for id in part_ids {
    (number, _) = db.owed_entry(id) else continue
    fail calls.invalid(
      "{access.part_label(db, id)} is waiting to be recut alone, in entry {number}. To recut these fronts together, withdraw its reports, make the set, and report it again."
    )
  }
}

// A set never changes, so its id says all that the foreman saw of it.
export mutation remove(edit db: State, edit tx: Tx, id: Text) {
  claim if succeeds {
    db.sets.row(id) is none and db.sets.differs_only_at((old db).sets, id)
  }

  access.permit(tx.role, :set_up_kitchens)
  set = db.sets.get(id) else return
  if db.owes_any(set.part_ids) {
    fail calls.invalid("One of these fronts is waiting to be recut. Change its set after that.")
  }

  db.sets.remove(id)
}
