// How the foreman moves all of a cabinet's fronts to another sheet at once.
part proofs/fronts

import calls
import server/backend { Tx }
import ../share/materials { Material, Stock }
import ../share/measures { Thickness }
import ../share/parts { Cut, Part, PartId }
import ./access
import ./entry { Signature }
import ./roles { Role }
import ./rules
import ./sound
import ./state { Cabinet, State }

// With no thickness, each front keeps its own.
pub data Sheet { material: Material, thickness: Thickness? }

fn Sheet.in_place_of(self, stock: Stock) -> Stock {
  Stock { material: @material, thickness: @thickness else stock.thickness }
}

// `corrections_seen` is how many corrections the cabinet had when the form was opened. Returns
// whether anything changed.
export mutation change(
  edit db: State,
  edit tx: Tx,
  cabinet_id: Text,
  corrections_seen: Int,
  chosen: Sheet,
) -> Bool {
  // The foreman always may, unless the form is out of date or a set couldn't follow.
  claim succeeds
    == (tx.role == Role.foreman.rank()
      and (old db).cabinets.row(cabinet_id) is some(saved)
      and is_current(saved, corrections_seen)
      and every id: PartId {
        if is_front_of(old db, cabinet_id, id) and not is_on((old db).part(id), chosen) {
          can_follow(old db, id, chosen.material)
        }
      })

  // Every front ends up on that sheet, at the size that it had. No other part changes.
  claim if succeeds {
    every id: PartId {
      if is_front_of(old db, cabinet_id, id) {
        (old db).part(id) is some(before)
          and db.part(id) is some(now)
          and now.size == before.size
          and now.stock.material == chosen.material
          and now.stock.thickness == (chosen.thickness else before.stock.thickness)
      } else {
        db.part(id) == (old db).part(id)
      }
    }
  }

  claim if succeeds {
    result == any id: PartId {
      is_front_of(old db, cabinet_id, id) and not is_on((old db).part(id), chosen)
    }
  }

  // Sets, reports and kitchens stay as they are, so nothing becomes owed.
  claim identical(db, State { ..old db, cabinets: db.cabinets })
  claim if fails or not result { identical(db, old db) }

  // No set is left on two sheets, or on one with no grain.
  claim if succeeds and sound.is_sound(old db) { sound.is_sound(db) }

  access.permit(tx.role, :set_up_kitchens)
  was = access.cabinet(db, cabinet_id)
  check_form_is_current(db, cabinet_id, was, corrections_seen)

  for number in 1..=was.parts.size {
    invariant every earlier in 1..number {
      if moves(was, earlier, chosen) {
        can_follow(db, PartId { cabinet_id, number: earlier }, chosen.material)
      }
    }

    if moves(was, number, chosen) {
      check_set_can_follow(db, PartId { cabinet_id, number }, chosen.material)
    }
  }

  changed = with_fronts_on(was, chosen, Signature { user_id: tx.user_id, at: tx.now })
  if changed.parts == was.parts { return false }
  db.cabinets.put(cabinet_id, changed)
  proof if sound.is_sound(old db) { stays_sound(old db, db, cabinet_id, chosen) }
  true
}

// Whether this part is a front that isn't on the chosen sheet yet.
fn moves(cabinet: Cabinet, number: Int, chosen: Sheet) -> Bool {
  if not cabinet.has_front(number) { return false }
  stock = cabinet.parts[number - 1].stock
  chosen.in_place_of(stock) != stock
}

fn with_fronts_on(was: Cabinet, chosen: Sheet, made: Signature) -> Cabinet {
  claim has_moved(was, result, chosen, was.parts.size)
  claim rules.records_corrections(was, result, made)
  claim keeps_first_cuts(was, result)

  var cabinet = copy was
  for i, part in was.parts {
    invariant has_moved(was, cabinet, chosen, i)
    invariant rules.records_corrections(was, cabinet, made)
    invariant keeps_first_cuts(was, cabinet)

    if moves(was, i + 1, chosen) {
      cabinet.correct(i + 1, Cut { size: part.size, stock: chosen.in_place_of(part.stock) }, made)
    }
  }

  cabinet
}

fn check_form_is_current(db: State, cabinet_id: Str, cabinet: Cabinet, corrections_seen: Int) {
  claim succeeds == is_current(cabinet, corrections_seen)

  if not 0 <= corrections_seen <= cabinet.corrections.size {
    fail calls.invalid("This form is out of date, so nothing was saved. Cancel, and open it again.")
  }

  for missed in cabinet.corrections[corrections_seen..] {
    if not cabinet.has_front(missed.number) { continue }
    label = access.part_label(db, PartId { cabinet_id, number: missed.number })
    fail calls.invalid(
      "{label} has been corrected since you opened this form, so nothing was saved. Cancel, check the fronts, and open the form again."
    )
  }
}

// A set is cut from one sheet that has grain, so a matched front only moves if its whole set does.
fn check_set_can_follow(db: State, id: PartId, material: Material) {
  claim if db.part(id) is not none { succeeds == can_follow(db, id, material) }

  set = db.set_of(id) else return
  obstacle = if set.part_ids.any(other => other.cabinet_id != id.cabinet_id) {
    "is grain-matched with a front of another cabinet"
  } else if not material.has_grain {
    "is in a grain-matched set, and {material.label} has no grain"
  } else {
    return
  }

  advice = if db.owed_entry(id) is some((number, owed)) {
    spoiled = owed.part_ids.filter(it => owed.has_spoiled(it)).map(it => access.part_label(db, it))
    "Withdraw the reports in entry {number}, undo the set, and change the fronts. Then rematch any that still belong together, and after that report {in_words(spoiled)} again."
  } else {
    "Undo the set first."
  }

  fail calls.invalid("{access.part_label(db, id)} {obstacle}, so nothing was saved. {advice}")
}

fn in_words(labels: [Text]) -> Text {
  if labels.size <= 2 { return labels.join(" and ") }
  "{labels[..labels.size - 1].join(", ")}, and {labels[labels.size - 1]}"
}

expect in_words(["a", "b", "c"]) == "a, b, and c"

// ## For the claims

spec fn is_front_of(db: State, cabinet_id: Str, id: PartId) -> Bool {
  id.cabinet_id == cabinet_id and sound.part_at(db.cabinets.contents(), id)?.is_front() == true
}

spec fn is_on(part: Part?, sheet: Sheet) -> Bool {
  part?.stock.material == sheet.material
    and (sheet.thickness is none or part?.stock.thickness == sheet.thickness)
}

// No correction that the form missed is of a front that the cabinet still has.
spec fn is_current(cabinet: Cabinet, seen: Int) -> Bool {
  0 <= seen <= cabinet.corrections.size
    and every missed in cabinet.corrections[seen..] { not cabinet.has_front(missed.number) }
}

spec fn can_follow(db: State, id: PartId, material: Material) -> Bool {
  every _, set in db.sets.contents() {
    if set.part_ids.has(id) {
      material.has_grain and every other in set.part_ids { other.cabinet_id == id.cabinet_id }
    }
  }
}
