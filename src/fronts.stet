// How the foreman moves all of a cabinet's fronts to another sheet at once.
import calls
import server/backend { Tx }
import ../share/materials { Material, Stock }
import ../share/measures { Thickness }
import ../share/parts { Cut, PartId }
import ./access
import ./entry { Signature }
import ./state { Cabinet, State }

// With no thickness, each front keeps its own.
pub data Sheet { material: Material, thickness: Thickness? }

fn Sheet.in_place_of(self, stock: Stock) -> Stock {
  Stock { material: @material, thickness: @thickness else stock.thickness }
}

// `corrections_seen` is how many corrections the cabinet had when the form was opened. Returns
// whether anything changed.
export mutation change(
  edit db: State,
  edit tx: Tx,
  cabinet_id: Text,
  corrections_seen: Int,
  chosen: Sheet,
) -> Bool {
  access.permit(tx.role, :set_up_kitchens)
  was = access.cabinet(db, cabinet_id)
  check_form_is_current(was, corrections_seen)

  var cabinet = copy was
  for i, part in was.parts {
    (number, stock) = (i + 1, chosen.in_place_of(part.stock))
    if not was.has_front(number) or stock == part.stock { continue }
    check_set_can_follow(db, PartId { cabinet_id, number }, chosen.material)
    cabinet.correct(
      number,
      Cut { size: part.size, stock },
      Signature { user_id: tx.user_id, at: tx.now },
    )
  }

  if cabinet.corrections.size == was.corrections.size { return false }
  db.cabinets.put(cabinet_id, cabinet)
  true
}

fn check_form_is_current(cabinet: Cabinet, corrections_seen: Int) {
  if not 0 <= corrections_seen <= cabinet.corrections.size {
    fail calls.invalid("This form is out of date, so nothing was saved. Cancel, and open it again.")
  }

  for missed in cabinet.corrections[corrections_seen..] {
    if not cabinet.has_front(missed.number) { continue }
    label = parts.label(cabinet.code, cabinet.parts[missed.number - 1].name)
    fail calls.invalid(
      "{label} has been corrected since you opened this form, so nothing was saved. Cancel, check the fronts, and open the form again."
    )
  }
}

// A set is cut from one sheet that has grain, so a matched front only moves if its whole set does.
fn check_set_can_follow(db: State, id: PartId, material: Material) {
  set = db.set_of(id) else return
  obstacle = if set.part_ids.any(other => other.cabinet_id != id.cabinet_id) {
    "is grain-matched with a front of another cabinet"
  } else if not material.has_grain {
    "is in a grain-matched set, and {material.label} has no grain"
  } else {
    return
  }

  advice = if db.owed_entry(id) is some((number, _)) {
    "Withdraw the reports in entry {number} and undo the set first, and then report it again."
  } else {
    "Undo the set first."
  }

  label = parts.label(access.cabinet(db, id.cabinet_id).code, access.part(db, id).name)
  fail calls.invalid("{label} {obstacle}, so nothing was saved. {advice}")
}
