// How the foreman corrects a part's size or its sheet.
import calls
import server/backend { Tx }
import ../share/measures { Measures }
import ../share/parts { PartId }
import ./access
import ./entry { Signature }
import ./roles { Role }
import ./sound
import ./state { State }

// `times_corrected` is how many corrections the part had when the form was opened. Its old size
// wouldn't do, since that may have been changed and put back. Returns whether anything changed.
export mutation add(
  edit db: State,
  edit tx: Tx,
  id: PartId,
  times_corrected: Int,
  entered: Measures,
) -> Bool {
  // The foreman always may, unless the form is out of date or it would split a set between sheets.
  claim succeeds
    == (tx.role == Role.foreman.rank()
      and (old db).part(id) is some(was)
      and (old db).cabinets.row(id.cabinet_id)?.times_corrected(id.number) == times_corrected
      and ((old db).set_of(id) is none
        or (was.stock.material == entered.material and was.stock.thickness == entered.thickness)))

  claim if succeeds {
    db.part(id) is some(now)
      and now.size.length == entered.length
      and now.size.width == entered.width
      and now.stock.material == entered.material
      and now.stock.thickness == entered.thickness
  }

  // It makes nothing owed, and changes no other part.
  claim identical(db, State { ..old db, cabinets: db.cabinets })
  claim every other: PartId { other == id or db.part(other) == (old db).part(other) }

  claim if succeeds and sound.is_sound(old db) { sound.is_sound(db) }

  access.permit(tx.role, :set_up_kitchens)
  var cabinet = access.cabinet(db, id.cabinet_id)
  (part, cut) = (access.part(db, id), entered.cut())
  if times_corrected != cabinet.times_corrected(id.number) {
    fail calls.invalid(
      "{access.part_label(db, id)} has been corrected since you opened this form, so nothing was saved. Cancel, check its size, and open the form again."
    )
  }

  if cut == part.cut() { return false }
  if cut.stock != part.stock and db.set_of(id) is not none {
    fail calls.invalid(
      "{access.part_label(db, id)} is in a grain-matched set, so its sheet can't change. Undo the set first."
    )
  }

  cabinet.correct(id.number, cut, Signature { user_id: tx.user_id, at: tx.now })
  db.cabinets.put(id.cabinet_id, cabinet)
  true
}
